// Scripts that several tests of the command share.

// BOB's speech runs over a page, in a scene between two of ANN's.
pub const farm = """
  FADE IN:

  INT. BARN - DAY

  ANN
  Who left the gate open?

  CUT TO:

  EXT. YARD - DAY

  BOB
  One.
  Two.
  Three.
  Four.
  Five.
  Six.
  Seven.
  Eight.
  Nine.
  Ten.
  Eleven.
  Twelve.
  Thirteen.
  Fourteen.
  Fifteen.

  INT. BARN - NIGHT

  ANN (O.S.)
  Red.
  Orange.
  Yellow.
  Green.
  Blue.
  Violet.

  BOB
  Go to sleep.

  """

// Speakers whose names are nearly the same.
pub const castle = """
  EXT. GATE - NIGHT

  GUARD (1)
  Halt.

  INT. TOWER - NIGHT

  GUARD (2)
  Who is it?

  INT. KITCHEN - NIGHT

  COOK
  Soup.

  GUARD (V.O.) (1)
  Later.

  INT. CELL - NIGHT

  GUARD
  Quiet.

  INT. PANTRY - NIGHT

  COOK & GUARD
  Mice!

  EXT. GARDEN - DAWN

  @Cook
  No leeks.

  """

// Three scenes, with a break between each and the next.
pub const acts = """
  INT. BARN - DAY

  ANN
  Who left the gate open?

  END OF ACT ONE

  ===

  EXT. ROAD - DAY

  Sheep, as far as the bend.

  BOB
  Not me.

  ===

  INT. KITCHEN - NIGHT

  ANN
  Forty-one. We had forty.

  """
