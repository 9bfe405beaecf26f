# Reviews

## 2027-01-09, of 5a94e0b

### What I tried
- A separate checker, written from README.md and NOTES.md, on 2,100 small studies, each changed and kept up to three times. They had odd spellings, sounds and file names, homophones, second readings, ties and both CSV dialects. In 5,805 sets of lists it found nothing wrong in the playlists, sheets, cards, score, practice, shortages or what's called new, and keeping each run's own items.csv gave the same files.
- By hand: numbers in several locales, files that were cut short, doubled or piped in, items.csv as the words, links, odd `--out` names, options at their limits, three runs into one folder, and kills during a run.
- Size: 2,000 items from 5,000 recordings take 7 s, and 1,000 from 20,000 with `--practice 10000` take 21 s. A lexicon of 900,000 unrecorded words takes about 50 s.

### Bugs
Both use this s.csv:

```
sound,frequency
b,1
p,1
s,1
m,1
iː,4
l,4
```

and `tmp/main --words w.csv --sounds s.csv --recordings . --lists 1 --size 3 --out o`.

**1. An unrecorded word's cell can make 12.400 be read as 12.4, with no warning.** Here familiarity is a corpus count, and w.csv is:

```
word;sounds;familiarity;difficulty;recording
bil;b iː l;12.400;-7;bil.wav
pil;p iː l;950;-6;pil.wav
sil;s iː l;300;-8;sil.wav
mil;m iː l;1.250.000;;
```

- Right answer: exit 1, saying that the 12.400 on line 2 may have a thousands separator, as it does without the last row. NOTES.md allows a decimal only if every number in the column has the mark, or one such as 2,5 shows what the mark is. 1.250.000 shows, if anything, that it's a thousands separator.
- What it did: exit 0. items.csv gives *bil* a familiarity of 12.4, and the target is 420.80 and not 4,550. So lists are balanced on wrong numbers, and the tables agree with them. With *sil* kept as the only item and `--practice 2`, it prints `Practice: pil, bil.`, which puts the most familiar word last.
- The same happens with `n.a.` or `.` in that cell, and between tabs with `12,400` and `1,250,000`.

**2. `NA` for an unrecorded word gets a good column refused.** This is minor, since nothing wrong is saved. w.csv is:

```
word;sounds;familiarity;difficulty;recording
bil;b iː l;5.125;-7;bil.wav
pil;p iː l;4.250;-6;pil.wav
sil;s iː l;3.000;-8;sil.wav
mil;m iː l;NA;NA;
```

- Right answer: the lists are made, as they are when those two cells are blank. Every number in the column has the mark, so NOTES.md reads it as a decimal, and README.md says that an unrecorded word needs no numbers.
- What it did: exit 1, with `line 2: the familiarity 5.125 may have a thousands separator`.

### For the owner to decide
These follow the tickets or NOTES.md, but could hurt a study. Each was seen with the example's 4 lists of 25.

1. **Extending a study tests listeners on words that they've practiced.** After `--practice 5`, going to 6 lists with `--keep` dealt all five practice words (*sur, tok, bås, syl, tall*) into the new lists. Over seeds 1 to 8, it was 3 to 5 of them each time. The practice changed too, and the summary points out neither. Should `--keep` hold the earlier practice out of the lists?
2. **A withdrawn word can come back in another list.** With seed 3, *hjul* is item 24 of list 2. Withdraw it and go to 6 lists, and *jul* is item 1 of list 6. A listener who had the old list 2 hears it twice. Should a withdrawn row go on shutting out its word from other places?
3. **The summary can leave out a scoring sheet that needs reprinting.** With `--wrong-choices 0`, change *mos* from `m uː s` to `m uː s t` and keep the lists. The summary says only `Items kept: 100 of 100.`, but list 1's sheet now scores that item out of 4 sounds, and the list out of 78, where the printed one has 3 and 77. Should changed sounds be named?
4. **Practice cards show words that will be tested.** With `--practice 5`, 6 of the 15 wrong choices are list words, and each of the five practice words is a wrong choice on a list's card. The summary doesn't say so. Is that acceptable?
5. **A link to another row's recording isn't noticed.** With hal.wav a link to fall.wav, list 1 plays the same audio as items 1 and 2, with no warning. Should it warn?

### Noticed, and not counted as bugs
- Recordings that are links to files outside `--recordings` aren't checked. Each gets its own "access is denied" warning, after advice about package.stet that a researcher can't use. The lists are saved.
- A `Total,100` row in the sounds is taken for a sound, which halves the other targets. The summary does show `sound Total` as the furthest.
- 100 lists of 50 from 20,000 recordings take 5 minutes, with nothing printed meanwhile. That's far beyond a listening study.
- `--keep` with `--size 100000000000000000` panics, with exit code 101. No user would ask for that.

## 2027-01-09, second review, of efe13c4

**I found no new bug.** The code is the same as in the review above. Its two bugs still happen, and its five questions are still open.

### What I tried
- Every single swap, by brute force and with a score written from README.md, in 1,462 small studies with homophones, second takes, kept places and weights from 0 to 1000. None would have improved the lists.
- 3,000 runs with a few bytes damaged in the words, the sounds or the `--keep` file. None panicked.
- items.csv as a spreadsheet might save it again: other separators, capitals, decomposed accents, padding, and shuffled rows and columns. Keeping it gave the same playlists, sheets, cards and tables.
- Files from R, UTF-16, lone CRs, `sep=;`, notes with line breaks, `-0.0` tied with `0.0`, extreme numbers, and odd names of recordings.
- A save that hits a file size limit and is run again, full or closed outputs, and one run's folder inside another's.
- Other shapes of study. With 3,000 recordings, extreme weights, all ties, 20 wrong choices, 1 list of 2,500 and 2,500 lists of 1 each take under 5 s. With 20 speakers of 1,000 words, 12 lists of 50 take about 23 s.
- What the results do to a study, which led to the questions below.

Not tried: I had no browser or audio player, so I haven't seen the pages printed or heard a playlist. Print a card of words with ten or more letters before using any, since a choice gets only about 4 cm at 22 points.

### For the owner to decide
These follow README.md or NOTES.md, or aren't ruled out there, but could hurt a study. The worst is first. Unless it says otherwise, each was seen with the example's 4 lists of 25, from seed 1.

1. **After more words are recorded, a new list isn't as hard as the kept ones.** Add a second take of each word with a difficulty 4 higher, and go to 5 lists with `--keep`. The kept lists have mean difficulties of -7.32 to -7.36, and list 5 gets -5.31, since the target is the mean of today's recordings. Without the new takes it gets -7.29, so a match was there to be had. The table shows the gap, but gives list 5 a score of 11 and the others about 340, as if it were the good one. Should new lists aim at the kept lists' means?
2. **"New cards" can also change the scoring sheet's answers.** Remove the unrecorded word *vid*, and keep the lists. The summary says `List 3: new cards at 7.`, and the right answer there, *vis*, moves from D to B. A tester who reprints only the cards marks a right answer as wrong. README.md mentions reprinting a sheet only for corrected sounds. Should a remade card keep its letter, or the summary name the sheet?
3. **Answers can be guessed by comparing cards.** Wrong choices favor unspoken words, so the same few come up again and again. Picking each card's choice that's printed least often gets 34% right from that list's cards alone, and 53% from all four lists' cards, where chance is 25%. With 2 lists of 50, one list's cards give 43%. These are means over 20 seeds. Should the wrong choices be spread more evenly, or listeners see only one card at a time?
4. **One stray number weakens the balance of every list, even if its word isn't used.** Give *bil* a difficulty of 999, a common code for "not measured". Over 20 seeds it was never dealt, but the median distance between the easiest and the hardest list grew from 0.05 to 0.64. The score rises only from 29 to 38, and the plain sign is a target of -1.51. Raw corpus counts can do the same: in a generated study of 20 lists, mean familiarity ran from 5 to 123, while every list scored 17 to 19. Should a far-off number get a warning?
5. **A column with both marks is read without a warning.** Between tabs, `12.400`, `950` and `2,5` are read as 12.4, 950 and 2.5, though the 2,5 shows that the point separates thousands. So are `12,400`, `950` and `2.5` between semicolons. Should a column that uses both as its decimal mark be refused?
6. **Ditto marks in an ignored column hide rows.** Save the words with tabs and a `note` column, and type a bare `"` as the note of *pil* and of *pris*. The ten rows after *pil* become part of its note, and the run succeeds with 170 recordings and not 180. That's valid CSV, so it takes a file that's handwritten or saved without quoting. Should a cell that spans rows of words get a warning?
7. **If `--recordings` is a link, the playlists go around it.** With study/audio a link to ../nas/audio, they have `../../nas/audio/fall.wav`. Copy the study to another place, with the audio itself in place of the link, and the playlists no longer find it. Should they use the path as it was typed?
8. **Speakers aren't balanced.** With each word recorded by two speakers, with the same numbers, one speaker has 18 of list 3's items and 11 of each other list's. NOTES.md lets a list mix speakers, but the summary doesn't show the mix. Should it?
