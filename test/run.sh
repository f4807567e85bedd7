#!/bin/sh
# Tests the output and exit codes of the built program, $PROGRAM. It runs in an empty folder.
set -eu

# Runs a command, saves what it prints in the files out and err, and checks its exit code.
expect_exit() {
  expected_code=$1
  shift
  code=0
  "$@" > out 2> err || code=$?
  if [ "$code" != "$expected_code" ]; then
    echo "$*: expected exit code $expected_code, but got $code: $(cat err)"
    exit 1
  fi
}

expect_text() {
  grep -qF -- "$2" "$1" || { echo "expected '$2' in $1, but got: $(cat "$1")"; exit 1; }
}

cat > plan <<'END'
start: 2027-03-05
load-in: 2027-03-08 09:00
job: Weld staircase
  takes: 4h 8h 12h
END

# Python starts afresh each time, and a seed still gives the same forecast.
expect_exit 0 "$PROGRAM" plan
expect_text out 'of 10,000 builds'
mv out first
expect_exit 0 "$PROGRAM" plan
diff first out

expect_exit 0 "$PROGRAM" plan --seed 2
if [ "$(grep 'of 10,000' first)" = "$(grep 'of 10,000' out)" ]; then
  echo 'another seed gave the same count'
  exit 1
fi

# A forecast that couldn't be written isn't a success.
if [ -w /dev/full ]; then
  expect_exit 2 sh -c '"$PROGRAM" plan > /dev/full'
  expect_text err 'standard output'
fi

echo 'after: Weld staircase' >> plan
expect_exit 1 "$PROGRAM" plan
expect_text err '"Weld staircase" waits for "Weld staircase"'
test ! -s out

expect_exit 2 "$PROGRAM" missing
expect_text err 'no such file or folder'

expect_exit 0 "$PROGRAM" --help
expect_text out usage
