# What the scripts in this folder share. It has no #! line, so it isn't run as a test.

# Prints a line so many times, with its number in place of every #.
repeat() {
  seq "$1" | sed "s|.*|$(printf '%s' "$2" | tr '#' '&')|"
}

# Checks how many lines of the file out have this text.
expect_count() {
  count=$(grep -cF -- "$2" out || true)
  [ "$count" = "$1" ] || { echo "expected $1 lines with '$2', but got $count"; exit 1; }
}

# Runs a command, saves what it prints in the files out and err, and checks its exit code.
expect_exit() {
  expected_code=$1
  shift
  code=0
  "$@" > out 2> err || code=$?
  if [ "$code" != "$expected_code" ]; then
    echo "$*: expected exit code $expected_code, but got $code: $(cat err)"
    exit 1
  fi
}

expect_text() {
  grep -qF -- "$2" "$1" || { echo "expected '$2' in $1, but got: $(cat "$1")"; exit 1; }
}
