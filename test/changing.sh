#!/bin/sh
# Changes a text while classify waits for a slow reader or a slow table.
set -eu
export LC_ALL=C
. "$(dirname "$0")/helpers.sh"

repeat_line() { yes "$1" | head -n 1000000; }

# Runs the command $2, and then $3 once its output has begun. Checks that its exit code is $1, and
# saves its output in out and its messages in err.
mkfifo output
meanwhile() {
  { dd bs=1 count=1 2> /dev/null; sleep 0.1; eval "$3"; cat; } < output > out &
  reader=$!
  expect_exit "$1" eval "$2" > output
  wait $reader
}

# Each line of out has the label and the token that the list $1 gives its word.
expect_true_lines() {
  awk 'NR == FNR { line[$1] = "keyword\t" $1 (NF > 1 ? "\t" $2 : ""); next }
    $0 != ($2 in line ? line[$2] : "other\t" $2) { print "a false line: " $0; exit 1 }' "$1" out
}

# The text $1 was said to be shorter, and out ends with a whole line.
expect_shortened() {
  echo "kwtable: $1: it became shorter while it was read" | diff - err
  test "$(tail -c 1 out)" = '' || { echo "the last line is cut short: $(tail -n 1 out)"; exit 1; }
  expect_true_lines list
}

printf 'if 1\ndo 2\n' > list
"$PROGRAM" build list --tokens -o table > summary
printf 'if\nwhile\n' > plain_list
"$PROGRAM" build plain_list -o plain_table > summary

for cores in 1 4; do
  export STET_CORES=$cores

  repeat_line if > text
  meanwhile 0 '"$PROGRAM" classify table text' 'repeat_line do 1<> text'
  expect_true_lines list
  test "$(wc -l < out)" = 1000000

  repeat_line 'if x' > text
  meanwhile 0 '"$PROGRAM" classify plain_table text' 'repeat_line while 1<> text'
  expect_true_lines plain_list

  # The first is large enough for several cores, and the second is read in order.
  for size in 3000000 450000; do
    repeat_line if | head -c $size > text
    meanwhile 2 '"$PROGRAM" classify table text' ': > text'
    expect_shortened text

    repeat_line if | head -c $size > text
    meanwhile 2 '"$PROGRAM" classify table < text' ': > text'
    expect_shortened 'standard input'
  done
done

# A script has read a heading, so the text starts in the middle of its file.
{ echo heading; repeat_line if; } > text
meanwhile 2 '{ read heading; "$PROGRAM" classify table; } < text' ': > text'
expect_shortened 'standard input'

{ echo heading; repeat_line if; } > text
(ulimit -f 100000; { read heading; "$PROGRAM" classify table; } < text >> text)
{ echo heading; repeat_line if; repeat_line "$(printf 'keyword\tif\t1')"; } | cmp - text

# However a file comes to be on standard input, it's read from where it's at to where it ended.
for redirect in '<' '<>'; do
  for lines in 150000 1000000; do
    for skipped in 0 1 30000; do
      command="{ skip $skipped; \"\$PROGRAM\" classify table; } $redirect text"
      echo "$command, of $lines lines"
      repeat_line "$(printf 'keyword\tif\t1')" | head -n $((lines - skipped)) > expected

      for change in 'echo do >> text' 'rm text'; do
        repeat_line if | head -n $lines > text
        meanwhile 0 "$command" "$change"
        cmp out expected
      done

      for change in ': > text' 'truncate -s -1 text'; do
        repeat_line if | head -n $lines > text
        meanwhile 2 "$command" "$change"
        expect_shortened 'standard input'
      done
    done
  done
done

# What's added meanwhile is left for the next command.
repeat_line if > text
meanwhile 0 '{ skip 1; "$PROGRAM" classify table; cat > left; } < text' 'echo do >> text'
echo do | diff - left

# A text's end is where it was when classify began, even if the table is slow to load.
mkfifo slow_table
for command in '"$PROGRAM" classify slow_table text' \
  '{ skip 1; "$PROGRAM" classify slow_table; } < text'; do
  echo "$command"
  printf '  \nif\n' > text
  { echo do >> text; cat table; } > slow_table &
  eval "$command" > out
  printf 'keyword\tif\t1\n' | diff - out

  { : > text; cat table; } > slow_table &
  expect_exit 2 eval "$command" > out
  expect_text err 'became shorter'
done
