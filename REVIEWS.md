# Reviews

## 2027-01-07, of 0cc54fe
One bug was found, and it needs a text that changes while it's being classified.

### Bug: if a large text is rewritten during `classify`, other words are called keywords, and a keyword can get the wrong token
    printf 'if 1\ndo 2\n' > list
    ./kwtable build list --tokens -o table
    yes if | head -n 1000000 > text
    STET_CORES=4 ./kwtable classify table text |
      { sleep 1; yes do | head -n 1000000 > text; cat; } | uniq -c

The `sleep` stands for a slow reader, such as a pager, while an editor or a build writes the text again.

**The right answer** is an error, or else lines that each agree with the table, even if they mix the old text and the new. SPEC.md says that no other word is ever accepted, and rule 8 in NOTES.md says that a keyword always gets its own token. README.md only limits its proof to a file that doesn't change, and not those rules.

**What it did:** it exited with 0, gave no warning, and labeled `io` a keyword. That word is in neither the list nor either text.

     152917 keyword	if	1
          1 keyword	io	2
     847082 keyword	do	2

- With `STET_CORES=1`, the middle line is `keyword	if	2`, which gives `if` the token of `do`.
- It happens without tokens too. With samples/c.txt, and a million lines of `if x` rewritten as `while`, one line is `keyword	ife` on four cores, and `keyword	ifile` on one.
- It wasn't seen with a 450 KB file, or with the same text from a pipe. There, the word that was torn was rightly labeled `other`.

### For the owner to decide
Each of these was tried. None is counted as a bug, but each could hurt a user.
- **Should a text that changes during a run be an error?** One that's still shorter when it's read is, with the unhelpful message "it's busy". One that's emptied and written again is read as part old and part new, with exit code 0. One that's replaced by a rename is read as it was.
- **Should `classify` warn when the way it splits words hides keywords?** It misses the `if` in `“if”`, in `if(x)` when `(` is a keyword, and just after the second byte-order mark in two joined files. In a UTF-16 copy of samples/c.txt, it finds no keywords. All of these exit with 0.
- **Should `build` warn of an invisible character in a keyword?** `select` with a soft hyphen in it builds, and `select` is then another word.
- **Should a table's size have a limit?** 10,000 IP addresses took 3.7 million slots. 40,000 random words, with ten times the default effort, took 23 million slots, 26 s and 1.7 GB.
- **Should `classify`'s memory have a limit when tokens are long?** README.md gives about 400 MB for a token of 1 MB, but a long keyword multiplies that. On a file in which every word had that token, a 2,000-byte keyword in the list made it 4.8 GB. A 10 KB token and a 100 KB keyword took 2.9 GB. From a pipe, both took under 300 MB. No real list is likely to have these.
- **Should `emit` refuse the names of C's library?** With `--name strlen`, GCC only warns, so the file compiles and defines `strlen`.
- **Is it right to refuse `int 1` with `INT 2` under `--case-variants`?** It's refused, with both lines named. That's the open question in NOTES.md.

### What was tried, with no fault found
- About 4,200 generated lists, with and without `--tokens` and `--case-variants`, were compared with a model in Python: the keywords, slots, checksum, `explain`'s sums, refusals, and the same table from a shuffled list with the spellings written out. They had anagrams, punctuation, letters that aren't ASCII, keywords of up to 70,000 characters, and efforts from 1 up.
- Each table that was built classified and counted a text of up to 1.5 MB, from a file and from a pipe, on 1 to 9 cores. About 1,000 were emitted, compiled as C89, and called on keywords and near misses. The "look alike" lines were checked on 1,500 more lists.
- About 100 larger lists, such as HTML's entities, C macros, Unicode's names, UUIDs and binary strings. At the default effort, each built or gave up within 2 s. 1,000 random binary strings, or 10,000 strings of DNA, are enough to run out.
- A table cut at each byte, edited or doubled. Links to the list and the table, output appended to the input, the program piped into itself, named pipes, a full disk, closed streams, twelve builds of one file at once, and 40 builds with a kill timed at random. Texts that grow, shrink, are replaced or arrive slowly.

### What README.md called proved
- One comparison for each lookup isn't claimed where `classify` prints tokens, or for the emitted C.
- "A build only succeeds if its table was saved", and the same for `emit`, stop short of the exit code, which is only tested.
- No claim says that the emitted file uses the proved arrays, or that the prefix for its names is chosen against the table's tokens.

README.md now says so, and says once that the proofs about a text assume that it doesn't change.

## 2027-01-07, second review, of 62287f8
No new bug was found. The one above is still there: its five lines print `keyword	io	2` as before. This review looked where that one didn't.

### For the owner to decide
Each of these was tried. None is counted as a bug, but each could hurt a user.
- **Is standard input still "a text file" once a script has read its first line?** NOTES.md says that a text file is read as far as it went when it was opened, and that it's an error if it becomes shorter. Both hold for `classify table < text`, but neither does for `{ read header; kwtable classify table; } < text`. When a text of a million words was emptied meanwhile, that printed 6,827 lines and exited with 0. With `>> text`, it went on reading its own output until a limit of 50 MB stopped it. It isn't counted, since the notes may mean only a file that's read from its start.
- **Should a build with a high `--effort` keep the first table that works?** The numbers 0 to 49999 run out at the default, and the message says "Try a higher --effort", but not how much higher. At 5,000,000,000 they build in 4 s. At 1,000,000,000,000 the build was still silent after 150 s, and an interrupt then left no table. README.md does say that the remaining effort goes on making the table smaller.
- **Should `emit` refuse a token that C already gives a value?** A reserved token is left for the compiler to report, but for some it reports nothing, even with `-Wall -Wextra`. With the line `EOF EOF` and stdio.h, the lookup returns -1 for that keyword, as it does for any other word. With `__LINE__ __LINE__`, it returns a line number of the emitted file.
- **Should `-o` take a pipe or a descriptor other than standard output and error?** `-o >(gzip > t.gz)` is refused with exit code 3, though a list can come from `<(…)`. And `-o /dev/fd/3 3>> all.c` replaces what all.c had, with exit code 0, while `-o /dev/stdout >> all.c` adds to it.
- **Should the message for a failed search be shorter?** If the effort runs out early, it names nearly every keyword, a line for each length. A million random words gave 8 MB on standard error, in 12 lines, with the advice at the top.
- **On the question above of a limit to a table's size:** orderly lists are hit too. 100,000 dates in a row, at ten times the default effort, took 94 million slots, 6.9 GB of memory and a 940 MB file, which did load and answer rightly. 19,000 codes like `ORA-01234` took 9.9 million slots and 735 MB at the default.

### What was tried, with no fault found
- **The ticket's "byte for byte as today".** The program from before `--case-variants` (1f82323) gave the same tables, messages, `explain`, `emit` and `classify` output in 132 runs, with and without tokens, at three efforts. It took as long to build samples/sql.txt.
- **Every Unicode character inside a keyword,** through `build`, the checksum as README.md describes it, `explain` and `classify`, and those that aren't ASCII with `--tokens --case-variants` too. Only spaces, control characters, direction marks and the private-use U+10FE80 to U+10FEFF are refused.
- **1,200 tables made by another program,** with repeated positions, the largest offsets, weights and numbers, or no keywords. `classify` agreed with a model, and so did 300 emitted lookups under GCC's address and undefined-behavior sanitizers. A table still loads with CRLF, a byte-order mark or no whitespace. It's refused with sorted keys, or a repeated or unknown field.
- **About 80 orderly lists,** such as numbers, dates, codes, permutations and Hangul, with up to 100,000 keywords. None panicked, or took over 2 s at the default effort. On three lists, at 415 efforts each, more effort never gave a failure or a larger table.
- **Other machines.** With only AVX2, under valgrind, five lists gave the same tables, labels and counts. `classify` gave the same lines on 1 to 256 cores, also for texts that are mostly spaces.
- **Other streams.** A terminal with Ctrl-D, a socket, pipes that don't block, a stop and a resume, `-o /dev/stdout` among other output, a limit on a file's size, and a file name that isn't UTF-8.
- **Past 32 bits.** A 5 GB file with keywords across the 2 GB and 4 GB marks, a 5 GB word, and a count of 4.5 billion.
- **Compiling.** Five lookups gave no warning with `-O3`, `-m32`, `-Wconversion` or `-fanalyzer`. One with 19,000 tokens compiled in about 1 s, or 8 s if they were `extern const`.

What README.md calls proved wasn't checked again.
