# Notes

## Rules that must always hold
1. Every word that my characters speak is printed once, in the order I typed it. In sides, that's every word of the scenes that are kept.
2. A line in capitals is a speaker only when dialogue follows it directly, unless I force it.
3. When I mark a line, it's what I said it is.
4. No page ends on a scene heading or a speaker's name, in numbered pages and in sides too.
5. When a speech runs over, the page says `(MORE)`, and the next one repeats the speaker's name.
6. Nothing runs off the bottom or the side of a page, in numbered pages and in sides too.
7. An unmarked line that's a heading or a transition in one place is one in every place.
8. Speakers with different numbers, as README.md defines them, are never listed as one person.
9. My sides have every row of every scene that I speak in, once, in order, and no row of any other scene. Each row has the same page number as in the whole script printed with the same other options.
10. What I type after a break (`===`) is never on the same page as what I typed before it, and a break never gives me an empty page or a skipped page number in the whole script.
11. Retyping a name with other quotes or hyphens from the same group, or other spacing round a dot or `#`, never changes which scenes are in my sides. The exceptions are spacing that decides which parentheses are numbers (`GUARD (# 1)` is `GUARD`) or what a line is (an unmarked `INT #1` is a heading).
12. A word is only cut between two letters if its row has no space or dash that serves as an end. A repeated name that's cut short with `...` may stop inside a word.

## Other rules
### Reading
- A speaker needs no blank line after a heading or a transition. Capitals directly below action are action.
- A name in an alphabet without capitals needs `@`, even if it has a Latin capital too. `º`, `ª` and `ß` don't count as small letters, in a name or in a heading such as `.1º ANDAR`.
- Invisible characters around words or in a break, and the kind or number of spaces between words, don't change what a line is.
- Where the dot in `.45 CUT TO:` isn't a mark, the line is a transition, even in a speech (rule 7).
- Any editor's line endings will do, and byte order marks are dropped. Tabs and form feeds become spaces, and other control characters become U+FFFD.
- A screenplay with no text, or with nothing but breaks, prints nothing.

### Rows and pages
- Transitions go on the right, apart from those that begin with the words `FADE IN`.
- In cutting a long run, a space of another kind is any that Unicode calls white space, so not a zero-width one, and the hyphens U+2010 and U+2011 aren't dashes. Letters and digits of any alphabet count, but not a heading's scene number. An accent on a space or a dash stays with it.
- With `--numbered`, a heading wraps in what its number leaves of the 60 columns, and its later rows line up under its own first character.
- Where it can, a page ends early so as not to part a direction from its dialogue, leave one row of a paragraph alone, or start the next page with a transition. A break ends the page in spite of these. If there's no room for the closing line that a break needs, the heading, the name or the end of the speech above it goes on the next page, and the break ends that one.
- A repeated name that would take over half the page is cut short, to 26 columns and `...`. Whole or cut short, it gets `(CONT'D)` unless what's printed of it already has `CONT'D` anywhere, in any case and with any of README.md's apostrophes.
- Forced dialogue that doesn't follow a speech is printed with no name, and so gets no `(MORE)`.

### The list of speakers
- The kind or number of spaces between a name's words doesn't make another person.
- A name keeps all of its numbers, in order, and they're compared as they're written, so `(1)`, `(01)` and `(#1)` are three people. Invisible characters in a number are left out.
- What comes before the first heading has no number. It has an entry only if someone speaks there, or there's no heading at all.
- The list has no page number of its own, and isn't divided into pages. A long name's later rows are indented.

### Sides
- What's left of a page moves up, with no blank line above its first row and one between two scenes. A page with nothing left isn't printed, and gets no form feed.
- A repeated name stays just when the speech below it does, and a closing line just when the row above it does. So `(CONTINUED)` may close the last page.
- If several names speak nowhere, each gets a line on standard error, as it was typed.
