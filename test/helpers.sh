# The scripts here share these. Each runs in an empty folder, with the built program in $PROGRAM.

# Runs a command, saves its messages in the file err, and checks that its exit code is $1.
expect_exit() {
  expected_code=$1
  shift
  code=0
  "$@" 2> err || code=$?
  if [ "$code" != "$expected_code" ]; then
    echo "$*: expected exit code $expected_code, but got $code: $(cat err)" >&2
    exit 1
  fi
}

expect_text() {
  grep -qF -- "$2" "$1" || { echo "expected '$2' in $1, but got: $(cat "$1")"; exit 1; }
}

# Moves standard input on by $1 lines of three bytes.
skip() { dd bs=3 skip="$1" count=0 2> /dev/null; }

# Prints $1 random words of 2 to 10 letters, which are the same each time.
random_words() {
  awk -v count="$1" 'BEGIN {
    srand(1)
    for (i = 0; i < count; i++) {
      word = ""
      for (n = 2 + int(rand() * 9); n > 0; n--) word = word sprintf("%c", 97 + int(rand() * 26))
      print word
    }
  }'
}
