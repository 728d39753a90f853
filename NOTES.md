# Notes

## Open questions
- **May an acting direction stand between a name and its dialogue?** SPEC.md says that dialogue follows a speaker "directly". Scripts put `(softly)` there all the time, so directions are allowed in between. A line in capitals with only directions below it is action.
- **What if a page can't avoid ending on a heading or a name?** A draft may stop at one, and an outline may have a whole page of them. Nothing is dropped or refused: the page is closed by `(END OF SCRIPT)`, by `(CONTINUED)`, or within a speech by `(MORE)`.
- **Does a forced speaker who says nothing speak in the scene?** They're listed, since the writer said that they're a speaker.

## Rules that must always hold
1. Every word that my characters speak is printed once, in the order I typed it.
2. A line in capitals is a speaker only when dialogue follows it directly, unless I force it.
3. When I mark a line, it's what I said it is.
4. No page ends on a scene heading or a speaker's name.
5. When a speech runs over, the page says `(MORE)`, and the next one repeats the speaker's name.
6. Nothing runs off the bottom or the side of a page.
