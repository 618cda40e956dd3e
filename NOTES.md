# Notes

## Open questions about the spec
None.

## Rules that must always hold
1. Every keyword has a slot of its own, which is its length plus the numbers of its characters at the chosen positions.
2. Every keyword is accepted, and no other word ever is.
3. A lookup makes at most one full string comparison.
4. If the search runs out of effort, it names the keywords that it couldn't separate, and writes no table.
5. A saved table answers just as the one that was built did. A damaged file is refused, and so is one whose tokens are damaged or lost.
6. A build never harms the keyword list, and never leaves half a table.
7. For every word, the emitted lookup accepts just what the table accepts, and reads nothing outside the word.
8. A keyword always gets the token that the list gave it, in `classify` and in the emitted code, whatever else is in the list.
9. `emit` never harms the table, and never leaves half a file.
10. With `--case-variants`, a table's keywords are just the listed ones and three spellings of each: its ASCII letters all small, all capitals, or the first a capital and the rest small. With `--tokens`, each spelling has the token of the keyword that it came from.
11. Each line of `classify` has the label and the token of the word that it shows, even while the text changes.
12. Adding to a file never loses what it held.

## Other rules
- A list is UTF-8. Blank lines, the space around a keyword and repeats are ignored, and there are no comments, since `#define` can be a keyword.
- A space in a list is any of Unicode's white space, a zero-width space, a word joiner or a byte-order mark. So lists that start with a mark can be joined.
- A list is refused if it has no keywords, or one with a space or a control character inside it.
- With `--tokens`, the first line that's at fault is the one that's named. For a keyword with two tokens, that's the first line that disagrees, along with the keyword's first line.
- With `--case-variants`, a line gives its token to all of its keyword's spellings. If it disagrees with an earlier line, the message names its keyword as it's written if an earlier line gave that spelling, and otherwise in small letters.
- `--case-variants` gives the same table and output as a list with every spelling written out.
- The same keywords, tokens and effort always give the same table, whatever the order of the lines or the number of cores.
- Tokens don't affect the positions, numbers or slots, or what `build` prints.
- The same table and NAME always give the same emitted file.
- If the table goes to standard output, as with `-o /dev/stdout`, the explanation goes to standard error.
- A build that runs out of effort leaves any older table as it was.
- `explain` lines up the sums of the keywords that are up to 40 columns wide. A wider one's sum just follows it. Tokens have a column between the two, with the same limit.
- A byte-order mark at the start of a text is skipped, even if that's partway through a file on standard input. A text doesn't have to be UTF-8.
- `--count` leaves out the keywords that don't occur, and lists the commonest first, with ties in byte order.
- What's added to a file on standard input during `classify` is left unread, for the script's next command.
- The labels come out while a text is still arriving.
