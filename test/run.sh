#!/bin/sh
# Runs the built program, $PROGRAM, through real files and pipes.
set -eu

printf 'time,foot,strength\n10.000,L,12\n10.251,R,100\n10.251,L,7\n' > log.csv
cat log.csv | "$PROGRAM" pack - book.tap --tolerance 0s
"$PROGRAM" restore book.tap | diff log.csv -

# A notebook that's cut short is refused before anything is printed.
code=0
head -c 20 book.tap | "$PROGRAM" restore - > out 2> err || code=$?
test "$code" = 1
test ! -s out
grep -q damaged err

# Runs a command whose output goes to a full disk. It has to say so, and exit with 2.
expect_lost_output() {
  code=0
  "$PROGRAM" "$@" > /dev/full 2> err || code=$?
  test "$code" = 2 || { echo "$* exited with $code"; exit 1; }
  test "$(cat err)" = 'tapnote: "standard output": the disk is full'
}

# The notebook stays when its summary is lost, so repeating the command succeeds.
expect_lost_output pack log.csv kept.tap --tolerance 0s
cmp book.tap kept.tap
"$PROGRAM" pack log.csv kept.tap --tolerance 0s > out
grep -q '^packed 3 strikes' out

# So does an addition.
printf '11.000,R,9\n' > more.csv
expect_lost_output add more.csv kept.tap
test "$("$PROGRAM" add more.csv kept.tap)" = 'added 0 strikes, skipped 1'

# With nothing to add, the file isn't even replaced.
ln kept.tap same.tap
"$PROGRAM" add more.csv kept.tap > out
test kept.tap -ef same.tap

# Adds of a growing log that race, some through a link, store each strike once and leave no other
# file. One whose log is shorter than the notebook by then is refused.
mkdir race
cp book.tap race/book.tap
ln -s book.tap race/link.tap
cp log.csv grown.csv
for second in 21 22 23 24 25 26 27 28; do
  echo "$second.000,L,3" >> grown.csv
  cp grown.csv "until$second.csv"
done
for second in 21 23 25 27; do
  "$PROGRAM" add "until$second.csv" race/book.tap >> summaries 2>> refusals &
  "$PROGRAM" add "until$((second + 1)).csv" race/link.tap >> summaries 2>> refusals &
done
wait
"$PROGRAM" restore race/book.tap | diff grown.csv -
test "$(awk '{ total += $2 } END { print total }' summaries)" = 8
test "$(grep -cv overlap refusals)" = 0
test "$(ls -A race | tr '\n' ' ')" = 'book.tap link.tap '
test -L race/link.tap

# Everything else that prints does the same.
expect_lost_output restore book.tap
expect_lost_output restore book.tap --local
expect_lost_output grid book.tap
expect_lost_output days book.tap
expect_lost_output --help
expect_lost_output pack --help
