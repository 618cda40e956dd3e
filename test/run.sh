#!/bin/sh
# Tests the output and exit codes of the built program, $PROGRAM. It runs in an empty folder.
set -eu

# Runs a command, saves what it prints in the files out and err, and checks its exit code.
expect_exit() {
  expected_code=$1
  shift
  code=0
  "$@" > out 2> err || code=$?
  if [ "$code" != "$expected_code" ]; then
    echo "$*: expected exit code $expected_code, but got $code: $(cat err)"
    exit 1
  fi
}

expect_text() {
  grep -qF -- "$2" "$1" || { echo "expected '$2' in $1, but got: $(cat "$1")"; exit 1; }
}

printf 'do\nfor\nif\nint\n' > words
expect_exit 1 "$PROGRAM" build words -o table --effort 1
expect_text err '  for int'
test ! -e table

expect_exit 0 "$PROGRAM" build words -o table
expect_text table '"int"'

printf 'if iff' | expect_exit 0 "$PROGRAM" classify table
printf 'keyword\tif\nother\tiff\n' | diff - out

code=0
"$PROGRAM" classify table words > /dev/full 2> err || code=$?
test "$code" = 3
expect_text err 'the output is incomplete'

ln -s words link
expect_exit 2 "$PROGRAM" build words -o link
expect_text err 'is the keyword list'

# A list can come from a pipe, and its order doesn't matter.
sort -r words | "$PROGRAM" build /dev/stdin -o again > out
cmp table again

# A table that's sent to standard output has nothing else mixed into it.
expect_exit 0 "$PROGRAM" build words -o /dev/stdout
cmp table out
expect_text err '4 keywords in'

expect_exit 0 "$PROGRAM" --help
expect_text out usage
