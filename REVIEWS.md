# Reviews

## 2027-01-09, of 5a94e0b

### What I tried
- A separate checker, written from README.md and NOTES.md, on 2,100 small studies, each changed and kept up to three times. They had odd spellings, sounds and file names, homophones, second readings, ties and both CSV dialects. In 5,805 sets of lists it found nothing wrong in the playlists, sheets, cards, score, practice, shortages or what's called new, and keeping each run's own items.csv gave the same files.
- By hand: numbers in several locales, files that were cut short, doubled or piped in, items.csv as the words, links, odd `--out` names, options at their limits, three runs into one folder, and kills during a run.
- Size: 2,000 items from 5,000 recordings take 7 s, and 1,000 from 20,000 with `--practice 10000` take 21 s. A lexicon of 900,000 unrecorded words takes about 50 s.

### Bugs
Both use this s.csv:

```
sound,frequency
b,1
p,1
s,1
m,1
iː,4
l,4
```

and `tmp/main --words w.csv --sounds s.csv --recordings . --lists 1 --size 3 --out o`.

**1. An unrecorded word's cell can make 12.400 be read as 12.4, with no warning.** Here familiarity is a corpus count, and w.csv is:

```
word;sounds;familiarity;difficulty;recording
bil;b iː l;12.400;-7;bil.wav
pil;p iː l;950;-6;pil.wav
sil;s iː l;300;-8;sil.wav
mil;m iː l;1.250.000;;
```

- Right answer: exit 1, saying that the 12.400 on line 2 may have a thousands separator, as it does without the last row. NOTES.md allows a decimal only if every number in the column has the mark, or one such as 2,5 shows what the mark is. 1.250.000 shows, if anything, that it's a thousands separator.
- What it did: exit 0. items.csv gives *bil* a familiarity of 12.4, and the target is 420.80 and not 4,550. So lists are balanced on wrong numbers, and the tables agree with them. With *sil* kept as the only item and `--practice 2`, it prints `Practice: pil, bil.`, which puts the most familiar word last.
- The same happens with `n.a.` or `.` in that cell, and between tabs with `12,400` and `1,250,000`.

**2. `NA` for an unrecorded word gets a good column refused.** This is minor, since nothing wrong is saved. w.csv is:

```
word;sounds;familiarity;difficulty;recording
bil;b iː l;5.125;-7;bil.wav
pil;p iː l;4.250;-6;pil.wav
sil;s iː l;3.000;-8;sil.wav
mil;m iː l;NA;NA;
```

- Right answer: the lists are made, as they are when those two cells are blank. Every number in the column has the mark, so NOTES.md reads it as a decimal, and README.md says that an unrecorded word needs no numbers.
- What it did: exit 1, with `line 2: the familiarity 5.125 may have a thousands separator`.

### For the owner to decide
These follow the tickets or NOTES.md, but could hurt a study. Each was seen with the example's 4 lists of 25.

1. **Extending a study tests listeners on words that they've practiced.** After `--practice 5`, going to 6 lists with `--keep` dealt all five practice words (*sur, tok, bås, syl, tall*) into the new lists. Over seeds 1 to 8, it was 3 to 5 of them each time. The practice changed too, and the summary points out neither. Should `--keep` hold the earlier practice out of the lists?
2. **A withdrawn word can come back in another list.** With seed 3, *hjul* is item 24 of list 2. Withdraw it and go to 6 lists, and *jul* is item 1 of list 6. A listener who had the old list 2 hears it twice. Should a withdrawn row go on shutting out its word from other places?
3. **The summary can leave out a scoring sheet that needs reprinting.** With `--wrong-choices 0`, change *mos* from `m uː s` to `m uː s t` and keep the lists. The summary says only `Items kept: 100 of 100.`, but list 1's sheet now scores that item out of 4 sounds, and the list out of 78, where the printed one has 3 and 77. Should changed sounds be named?
4. **Practice cards show words that will be tested.** With `--practice 5`, 6 of the 15 wrong choices are list words, and each of the five practice words is a wrong choice on a list's card. The summary doesn't say so. Is that acceptable?
5. **A link to another row's recording isn't noticed.** With hal.wav a link to fall.wav, list 1 plays the same audio as items 1 and 2, with no warning. Should it warn?

### Noticed, and not counted as bugs
- Recordings that are links to files outside `--recordings` aren't checked. Each gets its own "access is denied" warning, after advice about package.stet that a researcher can't use. The lists are saved.
- A `Total,100` row in the sounds is taken for a sound, which halves the other targets. The summary does show `sound Total` as the furthest.
- 100 lists of 50 from 20,000 recordings take 5 minutes, with nothing printed meanwhile. That's far beyond a listening study.
- `--keep` with `--size 100000000000000000` panics, with exit code 101. No user would ask for that.
