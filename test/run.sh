#!/bin/sh
# Tests the commands' output and exit codes, and what -o does with links, devices and descriptors.
# It also runs README.md's first example.
set -eu
. "$(dirname "$0")/helpers.sh"

printf 'do\nfor\nif\nint\n' > words
expect_exit 1 "$PROGRAM" build words -o table --effort 1
expect_text err '  for int'
test ! -e table

expect_exit 0 "$PROGRAM" build words -o table > out
expect_text table '"int"'

printf 'if iff' | expect_exit 0 "$PROGRAM" classify table > out
printf 'keyword\tif\nother\tiff\n' | diff - out

expect_exit 3 "$PROGRAM" classify table words > /dev/full
expect_text err 'the output is incomplete'

ln -s words link
expect_exit 2 "$PROGRAM" build words -o link
expect_text err 'is the keyword list'

# A list can come from a pipe, and its order doesn't matter.
sort -r words | "$PROGRAM" build /dev/stdin -o again > out
cmp table again

# A table that's sent to standard output has nothing else mixed into it.
expect_exit 0 "$PROGRAM" build words -o /dev/stdout > out
cmp table out
expect_text err '4 keywords in'

# A lookup can go to standard output too, but never to its own table, by any name.
expect_exit 0 "$PROGRAM" emit table -o lookup.c
"$PROGRAM" emit table -o /dev/stdout | cmp - lookup.c
expect_exit 3 "$PROGRAM" emit table -o /dev/full
expect_exit 3 "$PROGRAM" emit table -o /dev/fd/777
expect_text err /dev/fd/777

ln -s table soft
ln table hard
expect_exit 2 "$PROGRAM" emit table -o soft
expect_exit 2 "$PROGRAM" emit table -o hard
expect_exit 2 "$PROGRAM" emit /dev/stdin -o table < table
expect_exit 2 sh -c '"$PROGRAM" emit table -o /dev/stdout >> table'
expect_text err 'is the table'
cmp table again

# A descriptor that's open on a file is refused, since writing to its name would empty the file.
echo older > older
cp older all.c
expect_exit 3 "$PROGRAM" emit table -o /dev/fd/3 3>> all.c
expect_text err "/dev/fd/3: it's a descriptor"
cmp older all.c

# However it's named or opened, its file keeps what it held. Only the standard streams are added to.
ln -s /dev/fd/3 to_descriptor
for command in 'build words' 'emit table'; do
  "$PROGRAM" $command -o plain > out
  for target in '/dev/fd/3 3>>' '/dev/fd/3 3<>' '/dev/fd/3 3<' '/dev/fd/9 9>>' '//dev/./fd/3 3>>' \
    '/proc/self/fd/3 3>>' 'to_descriptor 3>>' '/dev/stdin <' '/dev/fd/0 0>>'; do
    for held in older /dev/null; do
      cat $held > all.c
      expect_exit 3 sh -c "\"\$PROGRAM\" $command -o $target all.c"
      cmp $held all.c
    done
  done

  for target in '/dev/stdout >>' '/dev/fd/1 >>' '/dev/stderr 2>>' '/dev/fd/2 2>>'; do
    cp older all.c
    expect_exit 0 sh -c "\"\$PROGRAM\" $command -o $target all.c" > out
    cat older plain | cmp - all.c
  done

  # A device isn't a file, and an ordinary link still leads to one that's replaced.
  expect_exit 0 "$PROGRAM" $command -o /dev/fd/3 3> /dev/null > out
  ln -sf all.c to_file
  expect_exit 0 "$PROGRAM" $command -o to_file 3>> all.c > out
  cmp plain all.c
done

expect_exit 0 "$PROGRAM" --help > out
expect_text out usage

# README.md's first example runs as it's shown.
top=$(dirname "$0")/..
sed -n '/^```console$/,/^```$/p' "$top/README.md" | sed '1d; $d' > shown
ln -s "$PROGRAM" kwtable
mkdir samples
cp "$top/samples/c.txt" samples
sed -n 's/^\$ //p' shown | sh -e | grep . > out
grep -v '^\$ ' shown | grep . | diff - out
