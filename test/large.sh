#!/bin/sh
# Classifies millions of words against thousands of keywords, and compares the answers with awk's.
set -eu
export LC_ALL=C

awk 'BEGIN {
  srand(1)
  for (i = 0; i < 20000; i++) {
    word = ""
    for (n = 2 + int(rand() * 9); n > 0; n--) word = word sprintf("%c", 97 + int(rand() * 26))
    words[i] = word
    if (i < 5000) print word > "list"
  }
  for (i = 0; i < 3000000; i++) printf "%s%s", words[int(rand() * 20000)], (i % 9 ? ", " : ";\n") > "text"
}'

# One word is much longer than the pieces that the text is read in.
head -c 1000000 /dev/zero | tr '\0' x >> text

"$PROGRAM" build list -o table > summary
tr -cs 'a-z' '\n' < text \
  | awk 'NR == FNR { listed[$0]; next } { print ($0 in listed ? "keyword" : "other") "\t" $0 }' list - \
  > expected

"$PROGRAM" classify table text | cmp - expected
cat text | "$PROGRAM" classify table | cmp - expected
STET_CORES=1 "$PROGRAM" classify table < text | cmp - expected

"$PROGRAM" classify table text --count | sed '$d' | sort > counts
awk '$1 == "keyword" { n[$2]++ } END { for (word in n) print n[word] "\t" word }' expected | sort | cmp - counts

cat text | "$PROGRAM" classify table --count | sed '$d' | sort | cmp - counts

# With tokens, each keyword's line ends with its own.
awk '{ print $0, "T_" toupper($0) }' list > with_tokens
"$PROGRAM" build with_tokens -o token_table --tokens | cmp - summary
awk '{ print $0 ($1 == "keyword" ? "\tT_" toupper($2) : "") }' expected > expected_tokens
"$PROGRAM" classify token_table text | cmp - expected_tokens
cat text | "$PROGRAM" classify token_table | cmp - expected_tokens

# Case variants give the table that writing out each spelling does, with or without tokens.
spell_out() {
  awk '{ word = $1; print; $1 = toupper(word); print; $1 = substr($1, 1, 1) substr(word, 2); print }' "$1"
}

spell_out list | "$PROGRAM" build /dev/stdin -o spelled_out > summary
"$PROGRAM" build list -o varied --case-variants | cmp - summary
cmp varied spelled_out
spell_out with_tokens | "$PROGRAM" build /dev/stdin -o spelled_out --tokens > summary
"$PROGRAM" build with_tokens -o varied --tokens --case-variants | cmp - summary
cmp varied spelled_out

# Every core stops if the output can't be written.
code=0
"$PROGRAM" classify table text > /dev/full 2> err || code=$?
test "$code" = 3

# The lines come out while a long text is still arriving.
mkfifo seen
{ cat text; echo ' last_word'; cat seen; } | "$PROGRAM" classify table \
  | { grep -q last_word; : > seen; }

# The search's cores only run in the built program. On any number of them, it has to find the table
# that the one-by-one search found, before it was tuned.
awk 'BEGIN { for (i = 1; i <= 500; i++) printf "%s_%x\n", substr("get set is", 1 + i % 3 * 4, 2), i * i * 7919 % 100003 }' > names
for cores in 1 4; do
  STET_CORES=$cores "$PROGRAM" build names -o known > summary
  grep -q '"checksum": 5659714$' known
done

# A list that's too much for the default effort is given up on, and not searched for ever.
code=0
awk 'BEGIN { for (i = 0; i < 500000; i++) print "k" i }' > huge
"$PROGRAM" build huge -o none 2> named || code=$?
test "$code" = 1
test ! -e none
grep -q '^  k[0-9]* k[0-9]' named
