#!/bin/sh
# Runs the built program, $PROGRAM, on the study in example/, in an empty folder. It runs the
# commands that README.md shows, and then checks what needs this study or a real disk.
set -eu

project=$(dirname "$0")/..
cp -R "$project/example" .
here=$PWD

# Makes lists of 25 from the file of words $1, with the options that follow it.
wordlists() {
  words=$1
  shift
  "$PROGRAM" --words "$words" --sounds "$here/example/sounds.csv" --recordings "$here/example" \
    --size 25 "$@"
}

# The same, with its output in the file `printed` and its messages in `messages`.
run() { wordlists "$@" > "$here/printed" 2> "$here/messages"; }

# Runs a command that has to exit with 1.
fails() {
  status=0
  "$@" || status=$?
  test "$status" -eq 1
}

# Runs README.md's block of commands number $1, as it's shown.
run_from_readme() {
  awk -v wanted="$1" '/^```/ { is_in = $0 == "```sh" && ++count == wanted; next } is_in' \
    "$project/README.md" | sed 's|^tmp/main|"$PROGRAM"|' | sh -e > printed 2> messages
}

# README.md shows what the example prints.
run_from_readme 1
sed -n '/^4 lists of 25 words/,/^4  /p' "$project/README.md" | diff - printed
grep -q '100 recordings are missing' messages
test "$(ls lists | wc -l)" -eq 15

# It also shows what's to be reprinted after a recording is withdrawn and a list is added.
run_from_readme 2
grep -E '^(Items kept|List [0-9]+):' "$project/README.md" > shown
grep -E '^(Items kept|List [0-9]+):' printed | diff shown -

# It shows the example's practice words too, and says how many can be had.
run_from_readme 3
test "$(grep '^Practice: ' printed)" = "$(grep '^Practice: ' "$project/README.md")"
diff -r -x 'practice*' -x summary.txt -x items.csv lists practiced
head -n -5 practiced/items.csv | diff lists/items.csv -

fails run example/words.csv --lists 4 --practice 73 --out too-many
test ! -e too-many
grep -qF 'too few practice words: you asked for 73, but 68 of the 73 spare' messages

# Studies that were made before mixed cards counted have to be repeatable, down to their cards.
run example/words.csv --lists 4 --mixed-weight 0 --out unweighted
test "$(cksum < unweighted/items.csv)" = '2328176106 8046'

# A shortage names the words that were left out.
fails run example/words.csv --lists 7 --out too-many
grep -qF 'Too few neighbors to fill a card: 7 (spik, duk, nav, stol, död, nöd, skör).' messages

# A summary that can't be printed doesn't hide that the lists were saved, or what's missing.
fails wordlists example/words.csv --lists 4 --out unprinted > /dev/full 2> messages
diff -r lists unprinted
grep -q 'the lists were saved in unprinted, .*standard output: the disk is full' messages
grep -q '100 recordings are missing' messages

# The current folder is accepted under its full name.
mkdir current
(cd current && run ../example/words.csv --lists 4 --out "$PWD")
diff -r lists current

# After a second take of each recording, 4 harder, a fifth list is within 0.1 of every kept one.
awk -F, -v OFS=, '{ print } NR > 1 && $5 != "" { $4 += 4; $5 = "2-" $5; print }' \
  example/words.csv > retaken.csv
run retaken.csv --lists 5 --keep lists/items.csv --out retaken
test "$(awk '/^[1-5]  / { mean[$1] = $2 }
  END { for (n = 1; n <= 4; n++) near += (mean[5] - mean[n]) ^ 2 <= 0.01; print near }' printed)" -eq 4

# Two more lists have none of the five practice words.
run example/words.csv --lists 6 --keep practiced/items.csv --out six
test "$(cat six/list-*.m3u8 | grep -cE '/(sur|tok|bås|syl|tall)\.wav$')" -eq 0

# Without the unrecorded word vid, one card is made anew, and no scoring sheet changes.
grep -v '^vid,' example/words.csv > no-vid.csv
run no-vid.csv --lists 4 --keep lists/items.csv --out no-vid
grep -qxF 'List 3: new cards at 7.' printed
for number in 1 2 3 4; do cmp "lists/list-$number-scoring.html" "no-vid/list-$number-scoring.html"; done
