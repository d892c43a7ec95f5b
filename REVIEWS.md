# Reviews

The owner has answered the five questions below, and the two bugs are fixed. NOTES.md and README.md have the rules and limits that came of them.

## 2027-01-07, at 9744a3c (after drills)
I found no bug outside the gaps that README.md and NOTES.md already name. Five of those could hurt a learner, and the first goes against SPEC.md.

### For the owner to decide
I saw each of these in the built program. In 1 and 2, the short flash is 250 ms, the pause is 7, and keys come 400 ms after their word, as in the ticket.

1. **A miss can still spoil the correct letter after it, if there are two more mistakes.** The drill is S I I I S S. I type S, nothing, I, S, I, S. The third word should be right, as SPEC.md and rule 3 of NOTES.md say, and as it is without the miss. It's marked `Miscounted: you read I as S`, and the word that I missed is marked right. That follows the marking rule in README.md, which prefers two mistakes at a lag to three prompt ones. Should that rule give way, or SPEC.md?
2. **A drill's marks often hide the mix-up that it drills.** The drill is TE TE N N N TE. I type TE TE TE N N N, which is one split and one running together. I'm told of neither. My correct first word gets `Extra: T doesn't go with any letter that had been sent`, and the same for E. The last word is marked as two misses, and I'm said to be `about 7.2 s behind the lamp`. This follows the marking rule too, but a drill's repeated words make it common. Of the 750 ways to give the wrong side for two words of a TE/N drill, 292 are marked with a miss or an extra key, and 183 with more than two mistakes. Should marking allow for typing a word at a time?
3. **A stalled terminal can lose flashes, and the message still counts.** With `--scout ann --pause 3`, the terminal drew nothing for the first six seconds of a message, as on a bad link. Rule 7 says that it shouldn't count. There was no notice, and checking the empty copy lengthened the pause and made E weak. README.md says that this delay isn't measured. Is that enough?
4. **Replacing logbooks during practice loses work, with no warning.** While Ann practiced with 7 letters, I put in a logbook of hers with 20. Her next copy overwrote it. Replacing the whole folder with a copy also let a second Ann in, whose three saved stars and copies were then overwritten by the first. README.md only warns against removing the lock. Should a save notice that the logbook has changed?
5. **The commonest mix-up may have no drill, and nothing on the screen says why.** With 7 letters and `mix-ups: S as H 5`, Tab isn't offered. Nor is it while a blink is owed. These are the open questions in NOTES.md.

### What I tried
- **Drills,** in the built program on a terminal: Tab three times at once, Tab while copying or replaying, a second drill, and an ordinary message after one. Also an offer earned without `--scout`, and SIGTERM, SIGHUP, SIGINT and SIGKILL after a drill with a new `--pause`. No drill changed a logbook's bytes.
- **Marking,** through a scratch caller: 124,200 copies of drills, for six mix-ups at three lags, with up to three wrong words. Also 17,476 copies of sayings with a miss and one other mistake, typed by the letter and by the word. In those, no correct letter after the miss was marked wrong, leaving double letters aside.
- **The screen:** 40 by 14 with the longest name, every letter weak and a failed save. Also scrolling, resizing from 1 by 1 to 300 by 100 during a drill, capitals, other keys and pasted text. Ctrl-Z, SIGTSTP and SIGSTOP in a flash each held the message up.
- **Logbooks:** ones that were cut short, empty, doubled or deeply nested, or had a repeated, unknown or impossible field. Also a link, a folder or a pipe in a logbook's place, a linked folder, odd names and folders, no HOME, the same scout twice, and a kill after a new letter's blink.
- **What's called proved:** I read each sentence against its claims. In a scratch copy, every claim still held with five slips planted at once: scouts sharing a file, a lock that empties the logbook, a run that ignores its saved logbook, a copy that saves a blank one, and a save at a drill's marks. The real code has none of them, but README.md shouldn't suggest that the proofs rule them out.

## 2027-01-07, at f790c7f (a second look)
I looked where the review above didn't, and found two bugs. Both are rare. Its five questions are still open, and I have none to add.

### Bugs
1. **If the program stalls just as the lamp changes, the message still counts.** Run `--scout ann --pause 3` at 80 by 24, and press Enter. As the first short flash is due to end, 1250 ms later, send SIGSTOP 0.1 to 0.2 ms after the process wakes (poll for its state to turn to running). Send SIGCONT 500 ms later.
   - **The right answer** is the held-up notice, with nothing counted. The lamp was late by two short flashes, and rule 7 of NOTES.md allows under half of one, for any change, on or off. This isn't question 3 above, since the terminal was keeping up and the program itself was late.
   - **What it did:** the message was EA EE TA EE. The E was lit for 752 ms, with 250 ms of dark after it, so the lamp showed a clean K. I typed what it showed, and got `Missed: you typed nothing for E` and `Miscounted: you read A as K, but K's first flash (long) never came`. I lost the star, and the copy and `A as K` were saved in the logbook.
   - **Likewise,** a stall of 300 ms as the lamp came on left an E lit for under 1 ms, and that message counted. With `--letters 4`, a stall of 2 s as N's blink ended lit its short flash for 2252 ms, and N was taken as introduced, 15 times out of 15.
   - **How likely:** I had to aim the stall. One that began 50 ms before the change was caught, for a message and for a blink. It didn't come up by chance in 35 messages on a core shared with three busy loops.
2. **The carry-on line names the wrong folder if the folder's name isn't UTF-8.** Run `--scout ann --letters 5 --logbooks $'caf\xe9'`, which is café in Latin-1. Watch the new letter's blink, and quit. The line should give that folder, so that Ann comes back to five letters. It has the bytes F4 8F BB A9 in place of E9. Following it makes a second folder, and starts Ann again at three letters, with no warning. Her logbook is still in the first folder.

### What I tried
- **The whole alphabet,** in the built program, with a learner who reads the lamp off the screen: 127 copies from three letters to past Z's fourth star, with misreads, splits, 11 drills and 7 kills. After each copy, the score, the leader's report and the drill on offer matched a separate model. Every message had the letters that it should, and every new letter was blinked and saved.
- **Marking random pairs,** through a scratch caller: every such message that a beginner can get, with a miss and one more miss, misread, split or extra key among E, T and A. That's 7.8 million copies, at three lags and a word at a time. No correct letter after the miss was marked wrong, leaving double letters aside.
- **The lamp's timing** under floods of keys, mouse reports and pasted text, and with Ctrl-S. It kept time, or held the message up.
- **The terminal:** closing it during a message, Ctrl-Z in a real shell after the last flash and in a replay, NO_COLOR and four values of TERM. Also function, keypad, Alt and accented keys while copying, and scrolling one marked copy before getting the next.
- **Folders:** nested and relative ones, names with quotes, commas or a newline, a HOME that's empty, relative or missing, and a default folder that's a link.
