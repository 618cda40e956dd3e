#!/bin/sh
# Classifies a file that's on standard input, and doesn't change.
set -eu
export LC_ALL=C
. "$(dirname "$0")/helpers.sh"

printf 'if 1\ndo 2\n' > list
"$PROGRAM" build list --tokens -o table > summary

# However it comes to be there, it's read from where it's at.
for redirect in '<' '<>'; do
  for lines in 150000 1000000; do
    yes if | head -n $lines > text
    for skipped in 0 1 30000; do
      command="{ skip $skipped; \"\$PROGRAM\" classify table; } $redirect text"
      expect_exit 0 eval "$command" > out
      yes "$(printf 'keyword\tif\t1')" | head -n $((lines - skipped)) | cmp - out
    done
  done
done

# What's left may be nothing, or start with a byte-order mark, and it's all used up.
printf 'if\n\357\273\277do' > text
{ skip 1; "$PROGRAM" classify table --count; "$PROGRAM" classify table; cat; } < text > out
printf '1\tdo\n1 keyword and 0 other words\n' | diff - out

# These files don't have the sizes that they report.
for file in /proc/version /sys/devices/system/cpu/online; do
  test -r $file || continue
  tail -c +2 $file | "$PROGRAM" classify table > expected
  { dd bs=1 count=1 > /dev/null 2>&1; "$PROGRAM" classify table; } < $file > out
  cmp out expected
done
