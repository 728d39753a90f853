# Reviews

## 2027-01-07, after page breaks were added
**No bug found.**

### What I tried
- 6,000 generated scripts with breaks, at 6 to 55 lines, with and without `--numbered` and `--sides`. A separate checker read back the words and their speakers, page lengths, page numbers, page endings, `(MORE)` and the list. All were right.
- A break at each place between paragraphs where a page ended anyway, in 15,000 scripts. It never added a page. In 28, all at 8 lines or fewer, it changed the pages above it without adding one.
- Breaks at either end, in a run, with CR line endings, below a heading or a name, and inside a speech.
- 4,000 scripts of odd Unicode (joiners, emoji, marks, unusual spaces) gave no crash. In 300 more with wide and accented letters, no row passed column 60.
- Bad options, a folder, a link, bytes that aren't UTF-8, a full disk, closed input and output, and the program's own output as its input.
- A 46 MB script with 50,000 breaks takes 1.5 s for numbered sides.

### For the owner to decide
Each of these does what README.md or NOTES.md says, but could hurt a writer, and comes with no warning. The worst is first, and ` / ` stands for a new line.

1. **An actor's sides can miss a scene.** `--sides ANN` leaves out a scene in which she only speaks under `ANN & BOB`. It also leaves out one in which her name is read as action: directly below action (`The door opens. / ANN / Hi.`), or over nothing but a direction (`ANN / (nods)`). An unmarked `McCOY / Hi.` is action too.
2. **Spoken words can become a heading.** In `ANN / Stop. / EXT. 204, please.`, the last line starts a scene, as does `INT is my dump stat.` or `.NET is down`. Later scenes are numbered one higher, and ANN's sides lose that line and BOB's answer below it. If it's her first line, her name becomes action too.
3. **Spoken characters can be taken for marks, and dropped.** In a speech, `~5 dollars` prints `5 dollars`, `!?` prints `?` as action, and `@bob is my handle` lists a speaker called `bob is my handle`.
4. **Some numbered speakers are listed as one person.** `GUARD (1, V.O.)` and `GUARD (2, V.O.)` are both `GUARD`. So are pairs with `(NO. 1)`, `(1A)`, `( 1 )` or full-width digits. That follows README.md, but rule 8 in NOTES.md makes no such exception.
5. **A missing blank line gives a speech to the wrong person.** In `BOB / Yo / CY / Hey`, BOB says all three lines, and CY isn't listed.
6. **A missed heading joins two scenes.** `int. barn` is action, and `12 INT. BARN / Rain falls.` lists a speaker called `12 INT. BARN`. The other way round, a paragraph that's just `.38 SPECIAL` starts a scene called `38 SPECIAL`.
7. **An act's title belongs to the last scene of the act before.** With `=== / ACT TWO` above the next heading, a scene that ends on page 1 is listed as `pages 1-2`, and its sides get a page with just `ACT TWO`.
8. **A break right below a heading leaves it at the foot of the page,** over `(CONTINUED)`. SPEC.md says that no page ends on a heading, so the owner may prefer it to move to the new page.
9. **Smaller things.** A direction that's typed over two lines is printed as dialogue. `@Aydın` and `AYDIN` are two people. `ANN (CONT'D, V.O.)` gets a second `(CONT'D)` when her speech runs over.

### What's called proved
README.md said it was proved that a heading or a transition is one whatever the lines around it (rule 7). Only part of that is. In a scratch copy, I made `INT. BARN` stop being a heading directly below other text, and `stet prove` still passed. The program as it's committed keeps the rule.
