# Notes

## Open questions
- Does rule 14 cover a repeated name that's cut short with `...`? I took it not to, since that isn't a run being cut into rows, and the name is printed whole above its speech. So it may still stop inside a word.

## Rules that must always hold
1. Every word that my characters speak is printed once, in the order I typed it. In sides, that's every word of the scenes that are kept.
2. A line in capitals is a speaker only when dialogue follows it directly, unless I force it.
3. When I mark a line, it's what I said it is.
4. No page ends on a scene heading or a speaker's name, in numbered pages and in sides too.
5. When a speech runs over, the page says `(MORE)`, and the next one repeats the speaker's name.
6. Nothing runs off the bottom or the side of a page, in numbered pages and in sides too.
7. An unmarked line that's a heading or a transition in one place is one in every place.
8. Speakers with different numbers, as README.md defines them, are never listed as one person.
9. My sides have every row of every scene that I speak in, once, in order, and no row of any other scene.
10. Each row in my sides has the same page number as in the whole script printed with the same other options.
11. What I type after a break (`===`) is never on the same page as what I typed before it.
12. A break never gives me an empty page or a skipped page number in the whole script.
13. Retyping a name with other quotes or hyphens from the same group, or other spacing round a dot or `#`, never changes which scenes are in my sides. But spacing still decides which parentheses are numbers, so `GUARD (# 1)` is `GUARD`, and what a line is, so an unmarked `INT #1` is a heading (rule 7).
14. A word is only cut between two letters if its row has no space or dash that serves as an end.

## Other rules
- Text is printed as it's typed: nothing is put in capitals, and each typed line starts a new row. Several blank lines count as one.
- A speech lasts until a blank line, a break, a heading, a transition, or a mark other than `~` and `^`. Inside it, other capitals are dialogue.
- A speaker needs no blank line after a heading or a transition. Capitals directly below action are action.
- A name in an alphabet without capitals needs `@`, even if it has a Latin capital too. `º`, `ª` and `ß` don't count as small letters, in a name or in a heading such as `.1º ANDAR`.
- Invisible characters around words, and the kind or number of spaces between them, don't change what a line is.
- A mark that's alone or doubled is just text (`!`, `!!!`, `...and`), and so is the dot in `. . .`.
- Where the dot in `.45 CUT TO:` isn't a mark, the line is a transition, even in a speech (rule 7).
- Forced dialogue that doesn't follow a speech is printed with no name, and so gets no `(MORE)`.
- In cutting a long run, a space of another kind is any that Unicode calls white space, so not a zero-width one, and the hyphens U+2010 and U+2011 aren't dashes. Letters and digits of any alphabet count, but not a heading's scene number. An accent on a space or a dash stays with it.
- Where it can, a page ends early so as not to part a direction from its dialogue, leave one row of a paragraph alone, or start the next page with a transition.
- A repeated name that has `CONT'D` anywhere in it, in any case and with any of README.md's apostrophes, doesn't get another.
- A repeated name that would take over half the page is cut short, to 26 columns and `...`. It then gets `(CONT'D)` unless the part that's kept has one.
- Transitions go on the right, apart from those that begin with the words `FADE IN`.
- The list has each speaker once per scene, in order of first speech, whatever their case, the kind or number of spaces between their words, or extensions other than numbers. A long name's later rows are indented. The list isn't a script page, so it has no page number of its own, and no page breaks.
- A name keeps all of its numbers, in order, and they're compared as they're written, so `(1)`, `(01)` and `(#1)` are three people. Invisible characters in a number are left out.
- Tabs and form feeds become spaces. Other control characters, apart from line breaks, become U+FFFD.
- A screenplay with no text, or with nothing but breaks, prints nothing.
- Invisible characters in a break don't count, as in a heading, so a line that looks like `===` is one.
- A break right below a heading or a name still ends the page, which gets a closing line (rule 4). If there's no room for that line, the heading or name goes on the next page, and the break ends that one.
- A speech that goes on after a break, with `~` or `^`, has run over, so it gets `(MORE)` and its name again (rule 5).
- A break ends the page even where that parts a direction from its dialogue, leaves one row alone, or starts the next page with a transition.
- With `--numbered`, a heading wraps in what its number leaves of the 60 columns, and its later rows line up under its own first character. Pages then break by the usual rules.
- What comes before the first heading has no number. It has an entry in the list only if someone speaks there, or there's no heading at all.
- In sides, what's left of a page moves up, with no blank line above its first row and one between two scenes. A page with nothing left isn't printed, and gets no form feed.
- In sides, a repeated name stays just when the speech below it does, and a footer just when the row above it does. So `(CONTINUED)` may close the last page.
- If several names that are given to `--sides` speak nowhere, each gets a line on standard error, as it was typed.
