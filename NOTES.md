# Notes

## Rules that must always hold
1. A long flash is scheduled for exactly three times as long as a short one, at any speed.
2. I'm only sent letters that I've been introduced to. A letter that I earn is blinked by itself, to its end, before my next message, whichever keys I press. So is the newest letter if I start afresh with more than three.
3. However far behind I type, a perfect copy is all right, and if I miss one letter, the letters that I copy correctly after it are still marked right. If the copy has other mistakes besides the miss, that may not be so, since the same keys could come from someone who's further behind.
4. A letter is only marked right if I typed that letter, and not before it began.
5. I'm only told that I ran two letters together if what I typed is their flashes joined, and that I miscounted if it's one letter with flashes lost or added. If that's my only mistake, it's the one that I'm told of, however far behind I type.
6. New letters come one at a time, and pauses get shorter, only when I copy well. A pause is never shorter than Morse code's own, which is three short flashes.
7. A message never counts, and a new letter is never taken as seen, if the program sent any of its changes half a short flash late or more. A change is late until it has been sent to the terminal, and that includes the last. Delay in the terminal itself isn't measured.
8. If I type each key before the next letter begins, my keys are only matched to earlier letters where that explains my copy with fewer mistakes than the best prompt reading, which README.md defines.
9. However a run ends, even killed while saving, my logbook opens with everything up to my last successful save.
10. Coming back never loses my saved letters, stars or record, or skips a new letter's blink.
11. One scout's practice never changes another's logbook.
12. However well or badly I copy a drill, my stars, letters, pause and record stay as they were.
13. A drill is timed and marked by the same rules as any message.
14. My practice never overwrites a logbook that something else changed before my save began.
15. The carry-on line takes me back to my own logbook.

## Other rules
- Letters are taught in the order E T A N I M S O R H D U C L P G W K F B Y V J X Q Z. There are no digits or punctuation.
- Apart from the newest of more than three, the letters that a run starts with are only blinked if asked for. Enter does nothing while a new letter is being blinked. If that blink is cut short or held up, the next Enter starts it again.
- An ordinary message is a camp saying, two words, or four random pairs of letters. It has the newest letter until the whole alphabet is learned. If no weak letter steers it, and it isn't a saying, it also has a letter that was fumbled in the last copy, if one was. A scout's last copy may be from an earlier run, and is never a drill.
- A drill is a message, so rule 2 holds for it. A mix-up with a letter that hasn't been introduced is passed over for the commonest whose letters all have been, even one below the report's three. If there's none, Tab isn't offered. Nor is it while a new letter's blink is owed. The screen doesn't say why.
- Marking a drill saves nothing, not even a new `--pause` or `--flash`, and doesn't try a failed save again.
- Tab does nothing during a replay, or on the notice that a message was held up.
- The pause between words is 7/3 of the pause between letters. Letters are never said to have run together across it.
- The score is the letters that are right, out of those sent plus any extra keys. A star takes nine in ten, with every one of the newest letter right. Under six in ten lengthens the pause by one short flash, up to twelve. Stars are never lost.
- Once Z has its four stars, each good copy shortens the pause.
- Without `--scout`, the options that are printed at the end don't include stars, so a new run starts with none. Its chart marks weak letters too, and `--logbooks` does nothing.
- A scout's run makes the folder and an empty lock file as it starts, even if it saves nothing. If it can't, it's refused, since it couldn't keep a second run out.
- A logbook that's a symbolic link is refused as unreadable. Its folder may be one. A link, a folder or a pipe that takes a logbook's place during practice counts as a change.
- The carry-on line spells a folder in bash's `$'…'` form if its name isn't UTF-8, or has a character that a terminal may not show: a control character other than a newline, a line or paragraph separator, or a mark that changes the direction of text.
- A new scout's carry-on line leaves out their options if they have a logbook when they quit, whoever put it there.
- Ctrl-C and signals such as SIGTERM also try a failed save again.
- `--report` refuses `--letters`, `--pause` and `--flash`. It ignores files that aren't named like a logbook.
- Between two prompt readings that are as good, or two at any lag with as many letters right, the likelier mistakes win, going by the flashes and by the learner's usual lag in that reading.
- If one key could be for either half of a double letter, because both had begun, the first is blamed. So is the first of two letters that are typed in the wrong order once both have begun: it's missed, and its key is extra. When there's no telling which of several like flashes was lost, the last is named.
- A message that's stopped with Esc doesn't count. Nor does one in which the lamp was held up: by Ctrl-Z before its last flash is over, or by any change, on or off, that's late by half a short flash or more. A stall that long just after a change may hold it up too, and so does a terminal that takes no output for that long, or is too small to show any of the lamp.
- Keys that aren't letters, and pasted text, aren't part of a copy.
