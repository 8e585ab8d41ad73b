#!/bin/sh
# Indexes a file with the built program, and cuts a hit out of the original by its offsets.
set -eu

printf '00E9;;;0;;0065 0301\n0301;;;230;;\n' > tables
printf 'caf\303\251 cafe\314\201 cafe' > original
printf '{"name":"menu","text":"%s","tokens":{"words":[[0,5],[6,12],[13,17]]}}\n' "$(cat original)" > corpus
"$PROGRAM" index corpus --tables tables --out saved

"$PROGRAM" search saved 'words["café"]' --context 0 > out
printf 'menu   0..5    [caf\303\251]\nmenu  6..12    [cafe\314\201]\n' | diff - out
test "$(head -c 12 original | tail -c +7)" = "$(printf 'cafe\314\201')"

code=0
"$PROGRAM" search saved 'words[' 2> err || code=$?
test "$code" = 1
grep -q 'expected a word in quotes' err
