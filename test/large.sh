#!/bin/sh
# Classifies millions of words against thousands of keywords, and compares the answers with awk's.
# With that much text, it also tries output that fails, and a text that's still arriving.
set -eu
export LC_ALL=C
. "$(dirname "$0")/helpers.sh"

random_words 20000 > words
head -n 5000 words > list
awk '{ words[NR - 1] = $0 } END {
  srand(2)
  for (i = 0; i < 3000000; i++) printf "%s%s", words[int(rand() * NR)], (i % 9 ? ", " : ";\n")
}' words > text

# One word is much longer than the pieces that the text is read in.
head -c 1000000 /dev/zero | tr '\0' x >> text

"$PROGRAM" build list -o table > summary
tr -cs 'a-z' '\n' < text \
  | awk 'NR == FNR { listed[$0]; next } { print ($0 in listed ? "keyword" : "other") "\t" $0 }' list - \
  > expected

"$PROGRAM" classify table text | cmp - expected
cat text | "$PROGRAM" classify table | cmp - expected
STET_CORES=1 "$PROGRAM" classify table < text | cmp - expected

"$PROGRAM" classify table text --count | sed '$d' | sort > counts
awk '$1 == "keyword" { n[$2]++ } END { for (word in n) print n[word] "\t" word }' expected | sort | cmp - counts

cat text | "$PROGRAM" classify table --count | sed '$d' | sort | cmp - counts

# With tokens, each keyword's line ends with its own.
awk '{ print $0, "T_" toupper($0) }' list > with_tokens
"$PROGRAM" build with_tokens -o token_table --tokens | cmp - summary
awk '{ print $0 ($1 == "keyword" ? "\tT_" toupper($2) : "") }' expected > expected_tokens
"$PROGRAM" classify token_table text | cmp - expected_tokens
cat text | "$PROGRAM" classify token_table | cmp - expected_tokens

# Every core stops if the output can't be written.
expect_exit 3 "$PROGRAM" classify table text > /dev/full

# The lines come out while a long text is still arriving.
mkfifo seen
{ cat text; echo ' last_word'; cat seen; } | "$PROGRAM" classify table \
  | { grep -q last_word; : > seen; }
