# Notes

## Rules that must always hold
1. I get as many lists as I asked for, each with the number of words that I asked for.
2. No word is spoken twice, in one list, across lists or in the practice, and nor are two words that sound alike, such as *jul* and *hjul*, whether they're kept or new.
3. A swap is kept only if it lowers the balance score that README.md states, mixed cards included.
4. Every wrong choice on a card is exactly one sound from the spoken word, so a card has just one right answer.
5. A list's playlist, scoring sheet and cards have the same words in the same order, and the table of imbalance describes those words. The practice's playlist, sheet, cards and `P` rows have the words that the summary names, in that order.
6. A run never overwrites the lists of an earlier one, and never leaves half a set of files.
7. The number of mixed cards that's scored and shown for a list is the number on its printed cards, kept ones included.
8. A kept recording never moves, and its card is unchanged unless the summary calls it new. Even then its answer letter stays, if the items.csv is unedited and `--wrong-choices` is the same.
9. With the same words, sounds and options, keeping a run's own items.csv gives the same playlists, sheets, cards and tables, whatever the seed. That includes the practice's. But if that run aimed at kept lists, its targets, differences and scores may change, since nothing is open any more.
10. For the same files, seed and other options, `--practice` changes no list's playlist, sheet or cards, and nothing in the tables but the `P` rows at the end of items.csv.
11. An unrecorded word's familiarity or difficulty that isn't a number acts as a blank.
12. `--keep` never puts its file's practice words, or words that are spelled or pronounced like them, into open places.

## Other rules

### Reading the files
- The first mistake in an input stops the run, with its file and line. That includes a sound that the table of sounds lacks, an invisible character in a cell, and a number beyond ±1e15. Other columns and empty rows are ignored, but any other row needs as many cells as the header.
- A number is refused if it may have a thousands separator, as 12,400 may between tabs and 12.400 between semicolons. It's read as a decimal if every number in its column has that mark, or if one such as 2,5 shows what the mark is. Cells that aren't numbers, such as `NA` or 1.250.000, count for neither. Between tabs or commas, a point is always decimal.
- Spellings are compared without regard to case, and any run of spaces in one is read as a single plain space. Sounds are compared exactly, so `s` and `S` differ, and so do `a` and `aː`.
- A recording is a plain relative path with forward slashes, and no `.` or `..` as a name. Two rows of the words can't name the same file, and names that differ only in case or in how an accent was typed count as the same, as they do on a Mac. A link to another row's recording, or a copy of it, isn't noticed.
- The folder of recordings has to exist, but a missing recording only gets a warning. The audio itself is never read.

### Lists and cards
- The same files, options and seed give the same results.
- A word may have several recordings or pronunciations. Each of its recordings is as likely to be dealt, whoever speaks it.
- "Used twice" covers spoken words only. A wrong choice may be on several cards, and may be spoken elsewhere.
- Once a new card has avoided being mixed where it can, it has as few spoken words as it can, and then as many replaced sounds. Practice words count as spoken on practice cards only, because of rule 10.
- The order of the answers that no kept row gives, and of a new card's wrong choices, is random.

### Keeping lists
- In a `--keep` file, a row that isn't kept still needs a place of its own within `--lists` and `--size`. `2.0` is a whole number. A blank recording leaves its place open, but one that isn't a plain path is refused.
- A `P` row, or a `p` row, needs no place, but it too is refused if its recording isn't a plain path. It stands for the word that today's words give that recording, even if that can no longer fill a card. The "too few words" message counts a recording as like a practice word only if it repeats no kept word.
- A kept word and its card's choices are printed as today's words write them. A difference only in case, spacing or how an accent was typed doesn't make a card new.
- A kept card's choices are under `A`, `B` and so on, up to the first letter that the header lacks, and its answer may be in either case. A card with more or fewer choices than `--wrong-choices` calls for, or a blank among them, is made anew. A row's answer counts for its new card even if the file has no choices at all.
- Uneven answers are looked for once the rest of a `--keep` file has been accepted. The refusal has the line of the first card that its list has no room for.
- A recording that repeats a kept word still counts as a spare.
- A `--keep` file that keeps nothing, and has no practice words, gives the lists and cards that the seed gives without it.

### The practice
- A run has too few practice words only if no N spares can be played together. So besides the spares that repeat a word, a familiar one is passed over if taking it would leave too few: *kör* said as *tjör* shuts out both *tjör* and the other *kör*.
- The practice cards are drawn from the finished lists' recordings, and not from `--seed`, since they aren't read from items.csv and rule 9 has to hold. The summary doesn't say when the practice has changed.

### What's written
- summary.txt and the "too few words" message count the recordings that are left out, but name each spelling once, as its first left-out row has it, in the file's order. The message stops after 20 names, and says how many more names there are.
- A playlist's titles give only the list, or `Practice`, and the item, and never the word.
- The tables give difficulty or familiarity more decimals if its standard deviation is 0.1 or less.
- In the CSV files that are written, a cell that a spreadsheet would take for a formula, such as the sounds `@ n`, begins with `'`. `--keep` reads a cell with or without that mark.
- A run is refused if a folder on the way from `--out` to the recordings has a name that a playlist can't hold: one with a line break, a control character or a mark of text direction, or one that isn't UTF-8.
- An `--out` that's `.`, ends with `/.` or is a link of any kind is refused with that reason, and the advice to name a new folder. A link on the way to it is followed. The current folder is accepted under its full name, as in `--out "$PWD"`, if it's empty, and the shell then has to enter it again to see the lists.
- A run that fails after it has made its lists may leave `--out` empty. If only printing the summary fails, the run says where the lists were saved, and still warns of missing recordings.
