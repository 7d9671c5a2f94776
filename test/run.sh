#!/bin/sh
# Runs the built program, $PROGRAM, through real files and pipes.
set -eu

printf 'time,foot,strength\n10.000,L,12\n10.251,R,100\n10.251,L,7\n' > log.csv
cat log.csv | "$PROGRAM" pack - book.tap --tolerance 0s
"$PROGRAM" restore book.tap | diff log.csv -

# A notebook that's cut short is refused before anything is printed.
code=0
head -c 20 book.tap | "$PROGRAM" restore - > out 2> err || code=$?
test "$code" = 1
test ! -s out
grep -q damaged err
