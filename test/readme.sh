#!/bin/sh
# Runs the examples in README.md, as they're written there, with the built program, $PROGRAM.
set -eu

project=$(dirname "$0")/..
readme=$project/README.md

# The commands expect to be at the top of the project.
mkdir tmp examples
cp "$project"/examples/*.plan examples
printf '#!/bin/sh\nexec "$PROGRAM" "$@"\n' > tmp/main
chmod +x tmp/main

# Runs the README's Nth command, and saves what it prints in the file out.
run_command() {
  sed -n 's/^    \(tmp\/main .*\)/\1/p' "$readme" | sed -n "$1p" > command
  test -s command || { echo "README.md has no command $1"; exit 1; }
  sh command > out
}

# Prints the README's Nth fenced block.
block() {
  awk -v wanted="$1" '/^```/ { fences++; next } fences == 2 * wanted - 1' "$readme"
}

# Checks that out is the README's Nth block, in which a line with only "…" stands for any lines.
expect_block() {
  block "$1" > shown
  python3 - <<'END' || { echo "README.md shows:"; cat shown; echo "but got:"; cat out; exit 1; }
import re, sys
shown, out = (open(name, encoding="utf-8").read() for name in ("shown", "out"))
pattern = "(.*\n)*".join(re.escape(part) for part in shown.split("…\n"))
sys.exit(0 if re.fullmatch(pattern, out) else 1)
END
}

# Checks that show.plan is refused with the README's Nth block.
expect_refusal() {
  code=0
  tmp/main show.plan 2> out || code=$?
  test "$code" = 1
  expect_block "$1"
}

block 1 > show.plan
run_command 1
expect_block 2

run_command 2
expect_block 3

block 4 > sample.plan
tmp/main sample.plan > out
grep -q 'load-in on Fri 2027-03-12 13:00' out

block 5 > people.plan
tmp/main people.plan > out
expect_block 6

awk '{ print } $0 == "job: Paint floor" { print "after: Paint flats" }' people.plan > overruled.plan
tmp/main overruled.plan > out
expect_block 7

block 8 > away.plan
tmp/main away.plan > out
expect_block 9

tmp/main examples/crew.plan > out
grep -q 'As planned   87.7% ' out

block 10 | cat - examples/crew.plan > called.plan
tmp/main called.plan > out
expect_block 11

block 1 | awk '{ print } $0 == "job: Paint floor" { print "after: Load truck" }' > show.plan
expect_refusal 12

block 13 > show.plan
expect_refusal 14

# An example that's added to the README has to be added here too.
test "$(grep -c '^    tmp/main ' "$readme")" = 2
test "$(grep -c '^```' "$readme")" = 28
