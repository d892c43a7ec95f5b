# Notes

## Open questions
- SPEC.md doesn't say whether progress is kept between runs. The program touches no files, so it prints the options to carry on with when it ends. Should it save them?
- SPEC.md doesn't say how much lag to allow. There's no limit: a learner may type the whole message after its last flash. The price is that a wrong key which happens to match an earlier, missed letter is taken as a late copy of that letter.

## Rules that must always hold
1. A long flash is scheduled for exactly three times as long as a short one, at any speed.
2. I'm only sent letters that I've been introduced to.
3. If I miss one letter, the letters that I copy correctly after it are still marked right, however far behind I type.
4. A letter is only marked right if I typed that letter, and not before it began.
5. I'm only told that I ran two letters together if what I typed is their flashes joined, and that I miscounted if it's one letter with flashes lost or added.
6. New letters come one at a time, and pauses get shorter, only when I copy well. A pause is never shorter than Morse code's own, which is three short flashes.
