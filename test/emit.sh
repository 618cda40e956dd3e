#!/bin/sh
# Compiles emitted lookups with strict warnings, and runs them against their lists.
set -eu
export LC_ALL=C
here=$(dirname "$0")

for tool in cc c++ size; do
  command -v $tool > /dev/null || { echo "there's no $tool" > "$SKIP_FILE"; exit 0; }
done

strict='-Werror -Wall -Wextra -pedantic -Wconversion -Wsign-conversion -Wshadow -Wcast-qual -Wundef
  -Wwrite-strings -Wswitch-default -Wmissing-declarations -Wunused-macros'
strict_c="$strict -Wmissing-prototypes -Wstrict-prototypes -Wc++-compat"
cc -O2 -c "$here/check_lookup.c"

# Emits `table` after the constants in `constants.h`, and checks it against `expected`.
check_table() {
  echo "checking $1"
  "$PROGRAM" emit table -o lookup.inc
  printf '#include "constants.h"\n#include "lookup.inc"\n' > lookup.c
  cc $strict_c -std=c89 -c lookup.c
  c++ $strict -x c++ -O2 -c lookup.c -o from_cpp.o
  cc $strict_c -std=c17 -O2 -c lookup.c
  for object in lookup.o from_cpp.o; do
    cc check_lookup.o $object -o check
    sort expected | ./check
  done
}

# A table without tokens gives the slots that explain shows.
check_slots() {
  : > constants.h
  "$PROGRAM" explain table | awk 'is_row { print $2, $1 } /^ *Slot / { is_row = 1 }' > expected
  check_table "$1"
}

# The keywords in the file `words` are tried without tokens, and then with names and numbers.
check_words() {
  "$PROGRAM" build words -o table > summary
  check_slots "$1"
  test "$(wc -l < expected)" = "$(wc -l < words)"

  awk '{ print $0, NR % 3 ? "T_" int(NR / 2) : 2147483650 - NR }' words > list
  awk '{ print $0, NR % 3 ? 7 * int(NR / 2) : 2147483650 - NR }' words > expected
  awk '{ print "enum { T_" NR - 1 " = " 7 * (NR - 1) " };" }' words > constants.h
  "$PROGRAM" build list -o table --tokens > summary
  check_table "$1, with tokens"
}

cp "$here/../samples/c.txt" words
check_words 'the 32-word sample'
test "$(size -A lookup.o | awk '/^\.(rodata|data|bss)/ { n += $2 } END { print n }')" -lt 1024

cp "$here/../samples/sql.txt" words
check_words 'the sample of SQL'

awk '{ print $0, NR }' words > list
awk '{ print $0, NR; print tolower($0), NR; print substr($0, 1, 1) tolower(substr($0, 2)), NR }' \
  words > expected
"$PROGRAM" build list -o table --tokens --case-variants > summary
grep -q '^441 keywords in' summary
check_table 'the sample of SQL, with case variants'

printf '%s\n' '"' "'" '\' '\\' 'a\' '\n' '\x41' '\0' '/*' '*/' '//' '??/' '??=' '???' '%s' '#if' \
  '$' '{' 'é' 'éa' 'aé' 'für' '日本' '😀' > words
check_words 'keywords that are awkward in C'

awk 'BEGIN { for (n = 0; n < 64; n++) { for (b = 1; b < 64; b *= 2) printf "%d", n / b % 2; print "" } }' > words
check_words 'anagrams, which need weights'

{ echo k; head -c 600 /dev/zero | tr '\0' k; echo; } > words
check_words 'a keyword that is too long for a string in C89, and no positions'

awk 'BEGIN { for (i = 1; i <= 3000; i++) printf "k%x\n", i * i * 7919 % 1000003 }' > words
check_words 'thousands of keywords'

echo '{"positions":[],"numbers":{},"slots":[],"checksum":1679980902}' > table
check_slots 'an empty table'

# Its offsets, weights and numbers are as large as they can be, so that some sums wrap around.
echo '{"positions":[{"offset":0,"weight":1},{"offset":-1,"weight":4294967295},{"offset":0,"weight":1},{"offset":-9223372036854775808,"weight":1},{"offset":9223372036854775807,"weight":1},{"offset":2,"weight":1}],"numbers":{"b":1,"z":4294967295,"y":2147483648},"slots":[null,"a","aa",null,"ba"],"checksum":2729226689}' > table
check_slots 'a table from elsewhere'

# A token may be called anything, including what the lookup or a header would call something.
names='word length slot entry start at text ends entries numbers size_t'
printf '%s\n' $names strtok offsetof NULL > names
for name in $names; do printf '%s\n' "kwt_$name" "kwt2_$name"; done >> names
awk '{ print "k" NR, $0 }' names > list
awk '{ print "k" NR, 100 + NR }' names > expected
"$PROGRAM" build list -o table --tokens > summary
for form in '#define %s %d' 'enum { %s = %d };' 'static const int %s = %d;'; do
  awk -v form="$form" '{ printf form "\n", $0, 100 + NR }' names > constants.h
  check_table "tokens that are defined as $form"
done

echo 'checking two lookups in one program, and a compiler that needs the header'
printf 'if 1\ndo 2\n' > list
"$PROGRAM" build list -o table --tokens > summary
"$PROGRAM" emit table -o first.c --name kwt_text
printf 'if 3\nfor 4\n' > list
"$PROGRAM" build list -o table --tokens > summary
"$PROGRAM" emit table -o second.c --name second
cat > main.c <<'END'
#include <stddef.h>
int kwt_text(const char *word, size_t length);
int second(const char *word, size_t length);
int main(void) { return kwt_text("iff", 2) != 1 || second("if", 2) != 3 || second("do", 2) != -1; }
END
cc $strict_c first.c second.c main.c -o apart
./apart
cat first.c second.c main.c > both.c
cc $strict_c both.c -o together
./together
sed 's/ifdef __SIZE_TYPE__/if 0/' both.c > with_header.c
cc $strict_c with_header.c -o with_header
./with_header

echo "checking README.md's tokenizer"
block() { sed -n "/^\`\`\`$1\$/,/^\`\`\`\$/p" "$here/../README.md" | sed '1d; $d'; }
block text > words.txt
block c > tokenizer.c
block output > expected
ln -s "$PROGRAM" kwtable
block sh | sh -e > printed
grep -q 'while 3' expected
tail -n "$(wc -l < expected)" printed | diff expected -
