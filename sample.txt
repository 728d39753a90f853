FADE IN:

INT. LIGHTHOUSE KITCHEN - NIGHT

Rain on the glass. MARGIT (70) lays the table for two. Her nephew, TEO, drips in the doorway with a clipboard.

TEO
The boat goes at six. They're switching it off whether you're on it or not.

MARGIT
(not looking up)
Forty-one years I've climbed those stairs. A hundred and twelve up and a hundred and twelve down, twice a night, and three times in fog. I climbed them the night you were born, and I climbed them the night your uncle didn't come home.
(she sets down a fork)
So you can tell your people that I'll leave when the sea does.

THE LAMP GOES OUT.

@McCready (V.O.)
(over the radio)
Skerry light, this is the Marigold. We've lost you. Skerry light?

CUT TO:

.THE STAIRS

!ONE HUNDRED AND TWELVE STEPS
wind up into the dark. Margit is already on the tenth.

TEO (O.S.)
...I'll bring the matches.

EXT. LIGHTHOUSE - NIGHT

A small flame appears at the top.

FADE OUT.
