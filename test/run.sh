#!/bin/sh
# Runs the built program, $PROGRAM, through real files and pipes.
set -eu

printf 'time,foot,strength\n10.000,L,12\n10.251,R,100\n10.251,L,7\n' > log.csv
cat log.csv | "$PROGRAM" pack - book.tap --tolerance 0s
"$PROGRAM" restore book.tap | diff log.csv -

# A notebook that's cut short is refused before anything is printed.
code=0
head -c 20 book.tap | "$PROGRAM" restore - > out 2> err || code=$?
test "$code" = 1
test ! -s out
grep -q damaged err

# Runs a command whose output goes to a full disk. It has to say so, and exit with 2.
expect_lost_output() {
  code=0
  "$PROGRAM" "$@" > /dev/full 2> err || code=$?
  test "$code" = 2 || { echo "$* exited with $code"; exit 1; }
  test "$(cat err)" = 'tapnote: "standard output": the disk is full'
}

# The notebook stays when its summary is lost, so repeating the command succeeds.
expect_lost_output pack log.csv kept.tap --tolerance 0s
cmp book.tap kept.tap
"$PROGRAM" pack log.csv kept.tap --tolerance 0s > out
grep -q '^packed 3 strikes' out

# Everything else that prints does the same.
expect_lost_output restore book.tap
expect_lost_output grid book.tap
expect_lost_output days book.tap
expect_lost_output --help
expect_lost_output pack --help
