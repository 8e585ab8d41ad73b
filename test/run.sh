#!/bin/sh
# Indexes a file with the built program, and cuts a hit out of the original by its offsets.
set -eu

printf '00E9;;;0;;0065 0301\n0301;;;230;;\n' > tables
printf 'caf\303\251 cafe\314\201 cafe' > original
printf '{"name":"menu","text":"%s","tokens":{"words":[[0,5],[6,12],[13,17]]}}\n' "$(cat original)" > corpus
"$PROGRAM" index corpus --tables tables --out saved

"$PROGRAM" search saved 'words["café"]' --context 0 > out
printf 'menu   0..5    [caf\303\251]\nmenu  6..12    [cafe\314\201]\n' | diff - out
test "$(head -c 12 original | tail -c +7)" = "$(printf 'cafe\314\201')"

code=0
"$PROGRAM" search saved 'words[' 2> err || code=$?
test "$code" = 1
grep -q 'expected a word in quotes' err

# Text that isn't UTF-8 is wrong input, in a query as in a file.
refuses() {
  message=$1
  shift
  code=0
  "$PROGRAM" "$@" > out 2> err || code=$?
  test "$code" = 1
  test ! -s out
  echo "concord: $message" | diff - err
}

refuses "query: this isn't UTF-8 text" search saved "$(printf 'words["caf\351"]')"
refuses "--context-in: this isn't UTF-8 text" search saved 'words[_]' --context-in "$(printf 'caf\351')"
printf '# caf\351\n' > latin1
refuses "latin1: this isn't UTF-8 text" index corpus --tables latin1 --out saved

# What counts is the file that --out leads to.
ln -s original to_original
ln -s saved to_saved
cp original kept
refuses "to_original: this isn't an index file, so it won't be replaced" \
  index corpus --tables tables --out to_original
cmp original kept
"$PROGRAM" index corpus --tables tables --out to_saved

# Stet spells the bad bytes of an argument with code points like U+10FEC3, which a text may have too.
private=$(printf '\364\217\273\203')
printf '{"name":"private","text":"%s","tokens":{"%s":[]}}\n' "$private" "$private" > corpus
"$PROGRAM" index corpus --tables tables --out saved
test "$("$PROGRAM" search saved "\"$private\"" --format count)" = 1
test "$("$PROGRAM" search saved "\"$private\"" --context-in "$private" --format count)" = 1
