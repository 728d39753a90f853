# Reviews

## 2027-01-07, after page breaks were added
**No bug found.**

### What I tried
- 6,000 generated scripts with breaks, at 6 to 55 lines, with and without `--numbered` and `--sides`. A separate checker read back the words and their speakers, page lengths, page numbers, page endings, `(MORE)` and the list. All were right.
- A break at each place between paragraphs where a page ended anyway, in 15,000 scripts. It never added a page. In 28, all at 8 lines or fewer, it changed the pages above it without adding one.
- Breaks at either end, in a run, with CR line endings, below a heading or a name, and inside a speech.
- 4,000 scripts of odd Unicode (joiners, emoji, marks, unusual spaces) gave no crash. In 300 more with wide and accented letters, no row passed column 60.
- Bad options, a folder, a link, bytes that aren't UTF-8, a full disk, closed input and output, and the program's own output as its input.
- A 46 MB script with 50,000 breaks takes 1.5 s for numbered sides.

### For the owner to decide
Each of these does what README.md or NOTES.md says, but could hurt a writer, and comes with no warning. The worst is first, and ` / ` stands for a new line.

1. **An actor's sides can miss a scene.** `--sides ANN` leaves out a scene in which she only speaks under `ANN & BOB`. It also leaves out one in which her name is read as action: directly below action (`The door opens. / ANN / Hi.`), or over nothing but a direction (`ANN / (nods)`). An unmarked `McCOY / Hi.` is action too.
2. **Spoken words can become a heading.** In `ANN / Stop. / EXT. 204, please.`, the last line starts a scene, as does `INT is my dump stat.` or `.NET is down`. Later scenes are numbered one higher, and ANN's sides lose that line and BOB's answer below it. If it's her first line, her name becomes action too.
3. **Spoken characters can be taken for marks, and dropped.** In a speech, `~5 dollars` prints `5 dollars`, `!?` prints `?` as action, and `@bob is my handle` lists a speaker called `bob is my handle`.
4. **Some numbered speakers are listed as one person.** `GUARD (1, V.O.)` and `GUARD (2, V.O.)` are both `GUARD`. So are pairs with `(NO. 1)`, `(1A)`, `( 1 )` or full-width digits. That follows README.md, but rule 8 in NOTES.md makes no such exception.
5. **A missing blank line gives a speech to the wrong person.** In `BOB / Yo / CY / Hey`, BOB says all three lines, and CY isn't listed.
6. **A missed heading joins two scenes.** `int. barn` is action, and `12 INT. BARN / Rain falls.` lists a speaker called `12 INT. BARN`. The other way round, a paragraph that's just `.38 SPECIAL` starts a scene called `38 SPECIAL`.
7. **An act's title belongs to the last scene of the act before.** With `=== / ACT TWO` above the next heading, a scene that ends on page 1 is listed as `pages 1-2`, and its sides get a page with just `ACT TWO`.
8. **A break right below a heading leaves it at the foot of the page,** over `(CONTINUED)`. SPEC.md says that no page ends on a heading, so the owner may prefer it to move to the new page.
9. **Smaller things.** A direction that's typed over two lines is printed as dialogue. `@Aydın` and `AYDIN` are two people. `ANN (CONT'D, V.O.)` gets a second `(CONT'D)` when her speech runs over.

### What's called proved
README.md said it was proved that a heading or a transition is one whatever the lines around it (rule 7). Only part of that is. In a scratch copy, I made `INT. BARN` stop being a heading directly below other text, and `stet prove` still passed. The program as it's committed keeps the rule.

## 2027-01-07, a second look, where the review above didn't go
**One small bug.** As above, ` / ` stands for a new line.

### Bug: low curled quotes make one speaker two, and sides lose a scene
German and Polish editors curl an opening quote to `„` or `‚`. Take this script, in which one cue wasn't curled:

    INT. A

    HANS "BUD" MEIER
    Ja.

    HANS „BUD“ MEIER
    Hallo.

    INT. B

    HANS „BUD“ MEIER
    Nein.

- **Right answer:** scene 1 lists him once, and `--sides 'HANS "BUD" MEIER'` prints both scenes. NOTES.md says that the list has each speaker once per scene, whatever their curled quotes. With `“BUD”`, that's what happens.
- **What the program did:** scene 1 lists him twice. The sides leave out scene 2 and `Nein.`, with exit code 0 and no warning. If all his cues are curled, the same command is refused with `speaks in no scene`.
- `„BUD”` is kept apart from `"BUD"` too, and `‚BUD‘` from `'BUD'`.

### What I tried
- A break where a page ended anyway, now inside speeches and paragraphs too: 77,000 places in 12,000 scripts, one at a time and all at once. It never added a page. It changed the pages in 447, all at 12 lines or fewer.
- The same scripts with a break and a second script below. The second's pages were always those that it has alone, apart from their numbers.
- Six million transitions that end near column 60, with emoji, joiners and marks on both sides of a space, and every Unicode character in a transition and in a name. No crash.
- About 30 ways to retype a name, and text from other tools: Fountain's marks, double spacing, form feeds, no-break spaces and UTF-16.
- Names with commas, dashes, `=` and decomposed accents for `--sides`, repeated options, the largest `--lines`, odd file names, a slow named pipe, non-blocking input and output, and a terminal.
- Runs of 400,000 headings, transitions or speakers, and 500,000 directions. Each takes under a second. The most memory was 400 MB, for ten million blank lines.

### For the owner to decide
These add to the nine above. None comes with a warning, and the worst is first.

1. **More ways for sides to miss a scene.** Each of these is a second person, so the first one's sides leave out a scene that has only that cue:
   - `ANN:`, `ANN V.O.`, `ANN [V.O.]`, `ANN (V.O.) *`, and Fountain's `ANN ^`, beside `ANN`.
   - `DR.LEE` beside `DR. LEE`, and `GUARD#1` beside `GUARD #1`. NOTES.md says "whatever their spacing", but the tests keep `JO ANN` and `JOANN` apart on purpose, so it may mean only how many spaces there are.
   - `@太郎（声）` beside `@太郎`, `@Νίκος` beside `ΝΙΚΟΣ`, and a name with a no-break hyphen or the apostrophe `ʼ` (U+02BC).
   - `ANN (30)` beside `ANN`, where the number is her age.
2. **A break in a speech can take its speaker away.** In `ANN / Hi. / === / Bye.`, the last line is action, with no `(MORE)`. In `ANN / (nods) / === / ~Yes.`, even the `~` doesn't help: her name is action, `Yes.` has no name, and the list says `(nobody speaks)`.
3. **Some speakers aren't listed at all.** `007 / Bond.` and `#2 / Yes.` are action, since those names have no capital. A double-spaced script has no speakers, and nor does one whose lines end in CR CR LF.
4. **Common transitions and sounds are listed as speakers,** if action follows with no blank line: `SMASH CUT:`, `FADE IN ON:`, `FADE OUT...`, `DISSOLVE TO` and `BANG!`. So are the headings `INT: BARN`, `INT-BARN` and `EST. CITY`.
5. **Lettered parts are one person.** `GUARD (A)` and `GUARD (B)` are both `GUARD`, and `ANN (YOUNG)` and `ANN (OLD)` are both `ANN`.
6. **Ordinary words can be cut in two.** A sentence that's pasted with no-break or em spaces is one long word, so it prints as `to happe / n, Robert.` The same goes for words joined by `—`.
7. **Smaller things.** `ANN (CONT‘D)` gets a second `(CONT'D)`, though `ANN (CONT’D)` doesn't. `FADE IN:` above 30 bare headings gets a page to itself. UTF-16 with no byte order mark, and only ASCII letters, is accepted and printed with `�` between them.
