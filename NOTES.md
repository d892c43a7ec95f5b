# Notes

## Rules that must always hold
1. A long flash is scheduled for exactly three times as long as a short one, at any speed.
2. I'm only sent letters that I've been introduced to. A letter that I earn is blinked by itself, to its end, before my next message or drill, whichever keys I press. So is the newest letter if I start afresh with more than three, though the others are only blinked if I ask. Enter does nothing during that blink, and starts it again if it was cut short or held up.
3. However far behind I type, a perfect copy is all right, and if I miss one letter, the letters that I copy correctly after it are still marked right. If the copy has other mistakes besides the miss, that may not be so.
4. A letter is only marked right if I typed that letter, and not before it began.
5. I'm only told that I ran two letters together if what I typed is their flashes joined, and that I miscounted if it's one letter with flashes lost or added. If that's my only mistake, it's the one that I'm told of, however far behind I type.
6. New letters come one at a time, and pauses get shorter, only when I copy well. A pause is never shorter than Morse code's own, which is three short flashes.
7. A message never counts, and a new letter is never taken as seen, if I stop it with Esc or the lamp is held up. It's held up by Ctrl-Z before its last flash is over, or by any change, on or off, that's delivered to the terminal half a short flash late or more. That includes the last change, and a change isn't delivered until its write has returned. A stall that long just after a change may hold it up too, and so does a terminal that takes no output for that long, or is too small to show any of the lamp.
8. If I type each key before the next letter begins, my keys are only matched to earlier letters where that explains my copy with fewer mistakes than the best prompt reading, which is defined below.
9. However a run ends, even killed while saving, my logbook opens with everything up to my last successful save.
10. Coming back never loses my saved letters, stars or record, or skips a new letter's blink.
11. One scout's practice never changes another's logbook.
12. However well or badly I copy a drill, my stars, letters, pause and record stay as they were, and its fumbles steer nothing. Marking it saves nothing, not even a new `--pause` or `--flash`, and doesn't try a failed save again.
13. A drill is timed and marked by the same rules as any message.
14. My practice never overwrites a logbook that something else changed before my save began, even a damaged one. It's changed if its bytes aren't what my run last read or wrote there, or a link, a folder or a pipe has taken its place. My run's own failed save isn't a change, and a missing logbook is written afresh.
15. The carry-on line takes me back to my own logbook.

## Other rules
**Messages and drills**
- Letters are taught in the order E T A N I M S O R H D U C L P G W K F B Y V J X Q Z.
- An ordinary message is a camp saying, two words, or four random pairs of letters. If no weak letter steers it, and it isn't a saying, it has a letter that was fumbled in the last copy, if one was. That copy may be from an earlier run.
- The weakest letter has the most wrong tries, and ties go to the one taught first. The report lists it first.
- A drill is drawn afresh each time. It's of the first mix-up in the report's order that can be drilled, even one below the report's three.
- Tab does nothing unless a drill is offered, which it never is during a replay or on the notice that a message was held up. After a drill, whether marked or held up, Enter goes on with ordinary practice.
- Keys that aren't letters, and pasted text, aren't part of a copy. Backspace erases a letter.

**Marking**
- A copy is read in two ways, and every mark that isn't right is one mistake. A reading *at any lag* may match a key to any letter that had begun. A *prompt reading* marks each key only against its *own letter*, the last that had begun when the key came, or as extra. A key before the first flash has no own letter. Both keys of a split have that letter as their own, and a key for two letters run together has the second.
- The best prompt reading has the most letters right, and then the fewest mistakes. If it has no more mistakes than the other, it's the one that's shown, scored and practiced from, even if it scores lower.
- Between two prompt readings that are as good, or two at any lag with as many letters right, the likelier mistakes win, going by the flashes and by the learner's usual lag in that reading. One mistake is preferred to two, so S for I E is run together once E has begun. Letters never run together across the pause between words.
- If one key could be for either half of a double letter, because both had begun, the first is blamed. So is the first of two letters that are typed in the wrong order once both have begun: it's missed, and its key is extra. When there's no telling which of several like flashes was lost, the last is named.

**Logbooks and options**
- Without `--scout`, weak letters and drills go by that run's copies, and `--logbooks` does nothing. The carry-on line has no stars, so a new run starts with none.
- A returning scout's `--pause` and `--flash` replace their saved values.
- A scout's logbook is `NAME.logbook`. Their run makes the folder and an empty lock file as it starts, even if it saves nothing. If it can't, it's refused, since it couldn't keep a second run out.
- A logbook that's a symbolic link is refused as unreadable. Its folder may be one.
- Ctrl-C and signals such as SIGTERM also try a failed save again. Quitting exits 1 if that save fails too. Refusals exit 2 for a bad name or option, and otherwise 1.
- A new scout's carry-on line leaves out their options if they have a logbook when they quit, whoever put it there.
- The carry-on line spells a folder in bash's `$'…'` form if its name isn't UTF-8, or has a character that a terminal may not show: a control character other than a newline, a line or paragraph separator, or a mark that changes the direction of text.
- `--report` refuses `--letters`, `--pause` and `--flash`. It ignores files that aren't named like a logbook, with the name in capitals.
