#!/bin/sh
# Runs README.md's example with the built program, $PROGRAM, in an empty folder.
set -eu

project=$(dirname "$0")/..
cp -R "$project/example" .

"$PROGRAM" --words example/words.csv --sounds example/sounds.csv --recordings example \
  --lists 4 --size 25 --out lists > printed 2> warnings

# README.md shows what it prints.
sed -n '/^4 lists of 25 words/,/^4  /p' "$project/README.md" | diff - printed
grep -q '100 recordings are missing' warnings
test "$(ls lists | wc -l)" -eq 15

# Studies that were made before mixed cards counted have to be repeatable, down to their cards.
"$PROGRAM" --words example/words.csv --sounds example/sounds.csv --recordings example \
  --lists 4 --size 25 --mixed-weight 0 --out unweighted > /dev/null 2>&1
test "$(cksum < unweighted/items.csv)" = '2328176106 8046'

status=0
"$PROGRAM" --words example/words.csv --sounds example/sounds.csv --recordings example \
  --lists 7 --size 25 --out too-many 2> refusal || status=$?
test "$status" -eq 1
grep -qF 'Too few neighbors to fill a card: 7 (spik, duk, nav, stol, död, nöd, skör).' refusal

# A summary that can't be printed doesn't hide that the lists were saved, or what's missing.
status=0
"$PROGRAM" --words example/words.csv --sounds example/sounds.csv --recordings example \
  --lists 4 --size 25 --out unprinted > /dev/full 2> complaints || status=$?
test "$status" -eq 1
diff -r lists unprinted
grep -q 'the lists were saved in unprinted, .*standard output: the disk is full' complaints
grep -q '100 recordings are missing' complaints

# The current folder is accepted under its full name.
mkdir current
(cd current && "$PROGRAM" --words ../example/words.csv --sounds ../example/sounds.csv \
  --recordings ../example --lists 4 --size 25 --out "$PWD" > /dev/null 2>&1)
diff -r lists current

# README.md also shows what's to be reprinted after a recording is withdrawn and a list is added.
sed 's/gäst.wav//' example/words.csv > withdrawn.csv
"$PROGRAM" --words withdrawn.csv --sounds example/sounds.csv --recordings example \
  --lists 5 --size 25 --keep lists/items.csv --out more > printed 2> /dev/null
grep -E '^(Items kept|List [0-9]+):' "$project/README.md" > shown
grep -E '^(Items kept|List [0-9]+):' printed | diff shown -

# It shows the example's practice words too, and says how many can be had.
"$PROGRAM" --words example/words.csv --sounds example/sounds.csv --recordings example \
  --lists 4 --size 25 --practice 5 --out practiced > printed 2> /dev/null
test "$(grep '^Practice: ' printed)" = "$(grep '^Practice: ' "$project/README.md")"
diff -r -x 'practice*' -x summary.txt -x items.csv lists practiced
head -n -5 practiced/items.csv | diff lists/items.csv -

status=0
"$PROGRAM" --words example/words.csv --sounds example/sounds.csv --recordings example \
  --lists 4 --size 25 --practice 73 --out too-many 2> refusal || status=$?
test "$status" -eq 1
test ! -e too-many
grep -qF 'too few practice words: you asked for 73, but 68 of the 73 spare' refusal

# After a second take of each recording, 4 harder, a fifth list is within 0.1 of every kept one.
awk -F, -v OFS=, '{ print } NR > 1 && $5 != "" { $4 += 4; $5 = "2-" $5; print }' \
  example/words.csv > retaken.csv
"$PROGRAM" --words retaken.csv --sounds example/sounds.csv --recordings example \
  --lists 5 --size 25 --keep lists/items.csv --out retaken > printed 2> /dev/null
test "$(awk '/^[1-5]  / { mean[$1] = $2 }
  END { for (n = 1; n <= 4; n++) near += (mean[5] - mean[n]) ^ 2 <= 0.01; print near }' printed)" -eq 4

# Two more lists have none of the five practice words.
"$PROGRAM" --words example/words.csv --sounds example/sounds.csv --recordings example \
  --lists 6 --size 25 --keep practiced/items.csv --out six > /dev/null 2>&1
test "$(cat six/list-*.m3u8 | grep -cE '/(sur|tok|bås|syl|tall)\.wav$')" -eq 0

# Without the unrecorded word vid, one card is made anew, and no scoring sheet changes.
grep -v '^vid,' example/words.csv > no-vid.csv
"$PROGRAM" --words no-vid.csv --sounds example/sounds.csv --recordings example \
  --lists 4 --size 25 --keep lists/items.csv --out no-vid > printed 2> /dev/null
grep -qxF 'List 3: new cards at 7.' printed
for number in 1 2 3 4; do cmp "lists/list-$number-scoring.html" "no-vid/list-$number-scoring.html"; done
