# Notes

## Open questions about the spec
- **Does "used twice" cover the cards?** It's taken to cover the words that are spoken. A wrong choice may be on several cards, and may be spoken elsewhere, since few vocabularies could fill the cards otherwise. Words that no list speaks are preferred.
- **Is an added or a dropped sound "one sound"?** It's taken to be, so *ris* may be a wrong choice for *gris*. A replaced sound is preferred.
- **What becomes of a word that has too few neighbors for a card?** It's left out of the lists, since a shorter card is easier to guess and would make its list easier.
- **Which balance score?** The spec gives none, so README.md states one.

## Rules that must always hold
1. I get as many lists as I asked for, each with the number of words that I asked for.
2. No word is spoken twice, in one list or across lists, and nor are two words that sound alike, such as *jul* and *hjul*.
3. A swap is kept only if it lowers the stated balance score.
4. Every wrong choice on a card is exactly one sound from the spoken word, so a card has just one right answer.
5. A list's playlist, scoring sheet and cards have the same words in the same order, and the table of imbalance describes those words.
6. A run never overwrites the lists of an earlier one, and never leaves half a set of files.
