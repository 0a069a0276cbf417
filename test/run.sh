#!/bin/sh
# Tries the built program, $PROGRAM, on real files. It runs in an empty folder.
set -eu

mkdir scans
printf 'P5\n2 2\n255\n\377\377\377\377' > scans/back.pgm
printf 'P5\n2 2\n255\n\001\002\003\004' > scans/cover.pgm

"$PROGRAM" scans out > listed
grep -q '^back.pgm.*blank' listed
grep -q '^cover.pgm.*doubtful' listed
cmp scans/cover.pgm out/0002.pgm
test "$(ls -A out | tr '\n' ' ')" = '0002.pgm report.tsv '

code=0
"$PROGRAM" scans out 2> refusal || code=$?
test "$code" = 2

"$PROGRAM" --help | grep -q usage
"$PROGRAM" --help | grep -q -e '--page-size WxH'
