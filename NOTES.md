# Notes

## Open questions about the spec
- **Does "used twice" cover the cards?** It's taken to cover the words that are spoken. A wrong choice may be on several cards, and may be spoken elsewhere, since few vocabularies could fill the cards otherwise. Words that no list speaks are preferred.
- **Is an added or a dropped sound "one sound"?** It's taken to be, so *ris* may be a wrong choice for *gris*. A replaced sound is preferred.
- **What becomes of a word that has too few neighbors for a card?** It's left out of the lists, since a shorter card is easier to guess and would make its list easier.
- **Which balance score?** The spec gives none, so README.md states one.

## Rules that must always hold
1. I get as many lists as I asked for, each with the number of words that I asked for.
2. No word is spoken twice, in one list or across lists, and nor are two words that sound alike, such as *jul* and *hjul*.
3. A swap is kept only if it lowers the stated balance score.
4. Every wrong choice on a card is exactly one sound from the spoken word, so a card has just one right answer.
5. A list's playlist, scoring sheet and cards have the same words in the same order, and the table of imbalance describes those words.
6. A run never overwrites the lists of an earlier one, and never leaves half a set of files.

## Other rules
- Spellings are compared without regard to case, and any run of spaces in one is read as a single plain space. Sounds are compared exactly, so `s` and `S` differ, and so do `a` and `aː`.
- A word may have several recordings or pronunciations, and at most one of them is spoken. Two rows can't name the same file.
- A spelling that's listed with two pronunciations is never a wrong choice, since it could be read as the spoken word.
- Where it can, a card has choices that all differ at the same position, so that the answer can't be told by looking. That comes before the preferences for unspoken words and for replaced sounds.
- Within a list, each letter is the right answer equally often, to within one. The order of the answers, and of a card's wrong choices, is random.
- A playlist's titles give only the list and the item, and never the word.
- The same files, options and seed give the same results.
- The first mistake in an input stops the run, with its file and line. That includes a sound that the table of sounds lacks, an invisible character in a cell, and a number beyond ±1e15. Other columns and empty rows are ignored.
- A recording is a plain relative path with forward slashes, and no `.` or `..` as a name.
- The folder of recordings has to exist, but a missing recording only gets a warning. The audio itself is never read.
- A run is refused if a folder on the way from `--out` to the recordings has a name that a playlist can't hold: one with a line break, a control character or a mark of text direction, or one that isn't UTF-8.
- `--out` can't be `.` or a link, since the finished folder takes its place. A run that fails after it has made its lists may leave it empty.
