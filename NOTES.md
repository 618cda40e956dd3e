# Notes

## Open questions about the spec
- **Anagrams.** With one number for each character, no plain choice of positions separates `aa`, `ab` and `ba`. Here a position may count more than once in the sum. That's done wherever it tells as much as a new position would. The spec only speaks of adding the numbers. The alternative is to give up on such lists.
- **What a word is.** The spec doesn't say how a text is split. Here it depends on the keywords: see README.md. So if `(` is a keyword, the `if` in `if(x)` isn't found. Nor is one that's next to a curly quote or a no-break space, since those aren't ASCII. The alternative is a fixed rule, or an option.
- **What a character is.** Here it's a byte, so `é` is two characters, and doesn't match an `e` with a combining accent.
- **Invisible characters.** Those that aren't spaces, such as a soft hyphen or a joiner, stay in a keyword, which then doesn't match the word that it looks like. Refusing them would also refuse some Persian words and emoji.
- **How tiny.** A table of 20,000 words can have 250 slots for each, and a build still succeeds. The alternative is a limit, above which it fails.

## Rules that must always hold
1. Every keyword has a slot of its own, which is its length plus the numbers of its characters at the chosen positions.
2. Every keyword is accepted, and no other word ever is.
3. A lookup makes at most one full string comparison.
4. If the search runs out of effort, it names the keywords that it couldn't separate, and writes no table.
5. A saved table answers just as the one that was built did. A damaged file is refused.
6. A build never harms the keyword list, and never leaves half a table.

## Other rules
- A list is UTF-8. Blank lines, the space around a keyword and repeats are ignored, and there are no comments, since `#define` can be a keyword.
- A space in a list is any of Unicode's white space, a zero-width space, a word joiner or a byte-order mark. So lists that start with a mark can be joined.
- A list is refused if it has no keywords, or one with a space or a control character inside it.
- The same keywords and effort always give the same table, whatever the order of the lines or the number of cores.
- If the table goes to standard output, as with `-o /dev/stdout`, the explanation goes to standard error.
- A build that runs out of effort leaves any older table as it was.
- `explain` lines up the sums of the keywords that are up to 40 columns wide. A wider one's sum just follows it.
- A byte-order mark at the start of a text is skipped. A text doesn't have to be UTF-8.
- `--count` leaves out the keywords that don't occur, and lists the commonest first, with ties in byte order.
- A text file is read as far as it went when it was opened. If it becomes shorter meanwhile, that's an error.
- The labels come out while a text is still arriving.
