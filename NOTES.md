# Notes

## Rules that must always hold
1. Every keyword has a slot of its own, which is its length plus the numbers of its characters at the chosen positions.
2. Every keyword is accepted, with any token that the list gave it, whatever else is in the list, and no other word ever is. That holds for the emitted lookup, and for the word that each line of `classify` shows, even while the text changes.
3. A lookup makes at most one full string comparison, and the emitted one reads nothing outside the word.
4. If the search runs out of effort, it names the keywords that it couldn't separate, and writes no table, so any older one stays as it was.
5. A saved table answers just as the one that was built did. A damaged file is refused, and so is one whose tokens are damaged or lost.
6. `build` and `emit` never harm their input, never leave half a file, and never lose what a file held when they add to it.
7. With `--case-variants`, a table's keywords are just the listed ones and three spellings of each: its ASCII letters all small, all capitals, or the first a capital and the rest small. With `--tokens`, each spelling has the token of the keyword that it came from.

## Other rules
- A list has to be UTF-8, but a text doesn't. A list has no comments, since `#define` can be a keyword.
- A space in a list is any of Unicode's white space, a zero-width space, a word joiner or a byte-order mark. So lists that start with a mark can be joined.
- A list is refused if it has no keywords, or one with a space or a control character inside it.
- The first line of a list that's at fault is the one that's named. For a keyword with two tokens, that's the first line that disagrees, along with the keyword's first line.
- If two lines disagree under `--case-variants`, the message names the later one's keyword as it's written if an earlier line gave that spelling, and otherwise in small letters.
- The same keywords, tokens and effort always give the same table, and the same table and NAME always give the same emitted file.
- If the table goes to standard output, as with `-o /dev/stdout`, the explanation goes to standard error.
- `explain` lines up the sums of the keywords that are up to 40 columns wide. A wider one's sum just follows it. Tokens have a column between the two, with the same limit.
- A byte-order mark at the start of a text is skipped, even if that's partway through a file on standard input.
- What's added to a file on standard input during `classify` is left unread, for the script's next command.
- The labels come out while a text is still arriving.
