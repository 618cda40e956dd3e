#!/bin/sh
# Builds tables from long lists: with case variants, on several cores, and with too little effort.
set -eu
export LC_ALL=C
. "$(dirname "$0")/helpers.sh"

random_words 5000 > list
awk '{ print $0, "T_" toupper($0) }' list > with_tokens

# Case variants give the table that writing out each spelling does, with or without tokens.
spell_out() {
  awk '{ word = $1; print; $1 = toupper(word); print; $1 = substr($1, 1, 1) substr(word, 2); print }' "$1"
}

spell_out list | "$PROGRAM" build /dev/stdin -o spelled_out > summary
"$PROGRAM" build list -o varied --case-variants | cmp - summary
cmp varied spelled_out
spell_out with_tokens | "$PROGRAM" build /dev/stdin -o spelled_out --tokens > summary
"$PROGRAM" build with_tokens -o varied --tokens --case-variants | cmp - summary
cmp varied spelled_out

# The search's cores only run in the built program. On any number of them, it has to find the table
# that the one-by-one search found, before it was tuned.
awk 'BEGIN { for (i = 1; i <= 500; i++) printf "%s_%x\n", substr("get set is", 1 + i % 3 * 4, 2), i * i * 7919 % 100003 }' > names
for cores in 1 4; do
  STET_CORES=$cores "$PROGRAM" build names -o known > summary
  grep -q '"checksum": 5659714$' known
done

# A list that's too much for the default effort is given up on, and not searched for ever.
awk 'BEGIN { for (i = 0; i < 500000; i++) print "k" i }' > huge
expect_exit 1 "$PROGRAM" build huge -o none
test ! -e none
grep -q '^  k[0-9]* k[0-9]' err
