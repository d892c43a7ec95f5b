# Flashlight Between the Tents

A Morse code trainer for the terminal. A lamp in another tent blinks a message, and you type the letters as they come, as far behind as you like. Then it shows which flashes you lost:

    sent  H        O      T     T   E  A
          • • • •  – – –  –     – | •  • –
    you   S        O      T     N      A
          • • •                 – •
          ✗1       ✓      ✓     ✗2     ✓

    1 Miscounted: you read H as S, and lost its fourth flash (short).
    2 Run together: you read T and E as N. You saw every flash, but not the pause.

You start with E, T and A. A good copy earns a star. The second star shortens the pause between letters, and the fourth brings a new letter, which is blinked by itself before your next message.

**The screen flashes,** up to twice a second, or faster with a shorter `--flash`. Nothing flashes until you press a key.

## Running it

    stet release -o out/flashlight
    out/flashlight
    out/flashlight --letters 9 --pause 6 --flash 200
    out/flashlight --scout ann
    out/flashlight --report

`--letters` is how many letters you know (3 to 26), `--pause` is the dark between letters, in short flashes (3 to 12), and `--flash` is the length of a short flash in milliseconds (50 to 2000, and 250 by default). Nothing is saved without `--scout`. When you quit, it prints a line to carry on with, which you can paste into bash. A run that starts afresh with more than three letters blinks its newest before the first message. The terminal should be at least 40 by 14.

| Screen | Keys |
|-|-|
| The chart | A letter blinks that letter. Enter sends a message, Tab sends a drill, the arrows scroll, and Esc quits. |
| Copying | Type the letters, with no spaces. Backspace erases, Enter checks the copy after the last flash, and Esc stops. |
| Held up | After Ctrl-Z, or if the lamp is half a short flash late, the message doesn't count. Enter sends another, and Esc goes to the chart. |
| Your copy | Enter goes on, Tab sends a drill, Space blinks the message again with its letters, the arrows scroll, and Esc goes to the chart. |

A change of the lamp is late until it has been sent to the terminal. Delay in the terminal itself, as over a slow link, isn't measured. **If you see the lamp freeze while you're copying, press Esc,** so that the message doesn't count.

## Drills
A drill helps you to tell apart what you keep mixing up. Once you've made the same mix-up twice in your last 20 copies, the chart and your marked copy offer a drill of the commonest, as in `tab drill S/I`. They're counted and ordered as in the leader's report, below. Without `--scout`, it goes by that run's copies.

Tab sends six words, drawn afresh each time. Each is one whole *side* of the mix-up, either what was sent or what you typed, and each side comes at least twice. So `TE as N` might give TE N N TE N TE.

A drill is timed, copied and marked like any other message, but it's too easy to count. It changes no stars, letters, pause or record, its fumbles steer nothing, and nothing is saved. From its marks, Tab sends another. After a drill, whether marked or held up, Enter goes on with ordinary practice.

You're only sent letters that you've been introduced to. So a mix-up is passed over if you typed a letter that you haven't reached, and Tab waits until a new letter has been blinked. When it isn't offered, it does nothing, and the screen doesn't say why.

With several mistakes the marking is a guess, and a drill's repeated words make wrong guesses likelier. Typing each letter as it comes, without waiting for the word's end, avoids most of them.

## Scouts and their logbooks
`--scout NAME` practices as that scout. A name is 1 to 20 ASCII letters, digits or hyphens, begins with a letter, and may be typed in any case. Their logbook is saved as soon as an ordinary copy is marked or a new letter's blink ends. They come back to their letters, pause, stars, flash length and record, and to that blink if it's still owed. `--pause` and `--flash` replace their saved values, and `--letters` is only for a new scout.

Logbooks are kept in `--logbooks DIR`, or else in `.flashlight` in your home folder. Each scout has a `NAME.logbook` there, which is JSON, and an empty `NAME.lock`, which keeps them from practicing twice at once. A lock never needs clearing, and shouldn't be removed while its scout is practicing.

If a save fails, practice goes on, and the screen says so until one succeeds. Quitting tries again, and exits 1 if that fails too. A logbook that's unreadable, cut short or has impossible values is refused, and left as it is. Refusals exit 2 for a bad name or option, and otherwise 1.

A save only replaces a logbook whose bytes are what this run last read or wrote there. Any other is left as it is, even a damaged one, and the save fails with `it changed while you were practicing`. Nothing is merged. To keep the logbook that was put in, quit and start again. To keep this run's practice, put the old logbook back or remove the new one, since a missing logbook is written afresh. A run's own failed save never counts as a change. A change in the very instant of a save may be missed.

Each letter that's sent in a marked copy, other than a drill, is one *try*, which is wrong unless it's marked right. A letter is *weak* if three or more of its last ten tries were wrong, and the chart marks it with `!`. The weakest has the most wrong, and ties go to the one taught first. Every ordinary message has your newest letter and the weakest of the other weak ones. Once Z has its four stars, it need only have the weakest of all. That goes for practice without `--scout` too, within the run.

`--report` prints every scout, or with `--scout` just one. It changes nothing, and works while they practice.

    ANN: letters 7, pause 7, stars 0, copies 3
      weak: S 3/6
      mix-ups: S as I 3, TE as N 2

`weak` has the weakest first, with its wrong tries out of those counted. A *mix-up* is any mistake but a miss or an extra key, and the report has the three commonest that came at least twice in the last 20 copies.

## How a copy is marked
The keys can't always settle what happened, so your copy is read in two ways. Every mark that isn't right is one mistake.

- A *prompt reading* marks each key only against its *own letter*, the last that had begun when the key came, or as extra. A key before the first flash has no own letter. Both keys of a split have that letter as their own, and a key for two letters run together has the second. The best prompt reading has the most letters right, and then the fewest mistakes.
- A reading *at any lag* may match a key to any letter that had begun, and has as many letters right as it can.

If the best prompt reading has no more mistakes than the other, it's the one that's shown, scored and practiced from, even if it scores lower. Otherwise the reading at any lag stands.

With several mistakes, the marking is a guess, and may blame the wrong letter. Even a correct letter after a miss can then be marked wrong, since the same keys could come from someone who's further behind. One mistake is preferred to two, so S for I E is run together once E has begun. Only two letters are ever said to have run together, never three.

## What's proved
The proofs cover every message, copy and speed, unless a check fails as the program runs (see the last section). They take the table of each letter's flashes as given. What each key does, what the screen shows, and the clock and its timers are only tested. The longer rules are in src/*_rules.stet.

**The lamp**
- Every long flash is scheduled for exactly three times a short one. The dark is one short flash inside a letter, your pause between letters, and 7/3 of your pause between words, to the millisecond.
- A message that you copy is sent at your own speed and pause. No pause is under three short flashes.
- Each time the program updates the lamp, it's lit just when the schedule has a flash. The next update is set for the moment when the lamp is due to change.
- The time is looked at when the lamp is updated, and again when that update is reported as sent. If a change is half a short flash late or more at either, the message is dropped and doesn't count. A new letter's blink is dropped too. One that's less late drops nothing.
- A copy isn't marked, and a new letter isn't taken as seen, until the last change has been reported as sent. That the report comes just when the change has gone to the terminal is only tested.
- The lamp only blinks letters that you've reached. Each ordinary message has the newest, until Z has its four stars.
- When you earn a letter, no new message is sent until it has been blinked to its end. That also goes for a blink that your logbook says is owed, and for the newest letter if you start afresh with more than three. The other letters that you start with are taken as known.

**Marking**
- What's marked is the message that was sent, against the keys that you typed and didn't erase, at the times that they came.
- Every letter and key gets exactly one mark. A letter is only marked right if you typed it, and not before it began. Two are only marked as run together if your key is their flashes joined.
- You're marked by a best prompt reading, unless the reading at any lag has fewer mistakes. Then as many letters are marked right as any way of lining up the copy could give. How ties are broken is only tested.
- With any lag, a perfect copy is all right.
- If your only mistake is to miss one letter, then with any lag every key is marked right, and so is every letter after the missed one. With several mistakes, a letter that you copied correctly can be marked wrong.
- If your only mistake is to misread one letter, run two together or split one, then with any lag it's marked as that, in its own place, and all the rest is marked right. Whether a misread letter is called a miscount is only tested.

**Moving on**
- The score is the letters marked right, out of those sent plus any keys marked extra. During a run, your stars, letters and pause change only when a finished copy of an ordinary message is checked.
- A score of nine in ten, with every one of the newest letter right, earns a star until Z has its four. So a perfect copy does too. The second star shortens the pause, and the fourth brings the next letter.
- Once Z has its four stars, nine in ten shortens the pause. Under six in ten always lengthens it. It moves by one short flash, and stays between 3 and 12.
- Typing everything doesn't pay. You only earn a star, a letter or a shorter pause if your keys copy nine in ten of the letters, with at most two wrong keys for every nine right.
- Letters come one at a time, and none is taken away during a run. Nor are stars, except that four become a letter.

**Weak letters**
- Your record changes only when a finished copy of an ordinary message is checked. That counts one copy, and one try for each letter sent, which is wrong unless it's marked right. Each letter keeps its last ten tries.
- The weak letters are just those with three or more of those tries wrong, and are put in order of weakness.
- Every ordinary message has the weakest of the weak letters other than the newest. Once Z has its four stars, it has the weakest of all.

**Drills**
- However you copy a drill, the run's stars, letters, pause, record and last fumbles stay as they were. That your saved logbook is left alone too is only tested.
- A drill is timed and marked by the rules above, under The lamp and Marking.
- A mix-up can be drilled if your record has it at least twice, you've reached all of its letters, and no blink is owed. The drill is of the commonest of those. Recording mix-ups, keeping them for 20 copies and breaking ties are only tested.
- A drill is six words, each one whole side, with each side at least twice. That drills vary is only tested.

**Logbooks**

That you come back to what you earned, and that one scout's practice never changes another's logbook, are only tested from start to finish. These parts are proved:
- A logbook made from a run has its letters, pause, stars, flash length, record and any blink that's owed. So does a run made from a logbook. `--pause` and `--flash` change no letters, stars, record or owed blink.
- A logbook's JSON always reads back the same, and is never refused as impossible.
- A save writes the whole logbook that it's given, all at once and through to the disk. It's noted as failed just when it did fail.
- A save only replaces a logbook in which it finds bytes that it's told are the run's own, and never takes anyone else's for its own. Keeping track of those bytes through a run, and telling whether a failed save took effect, are only tested.
- The report only reads files.

The proofs don't cover when saves happen, which logbook a save is given, which file it goes to, loading that file in the next run, or the lock.

## What's only tested
- Mix-ups are tested by examples, and against a plain count over drawn copies. The report's lines, names, and the refusal of damaged logbooks are tested by examples.
- Saving, coming back, locks, failed saves and a logbook's bytes after a drill are tested by running the whole program on a simulated machine, with two scouts at once. A save is tried with a kill, a power cut and a failing disk at each of its steps. Logbooks are put in, put back and removed in drawn orders, between saves that may fail, and two runs save one logbook at the same time.
- The code for each letter, and the flashes that are named as lost, added or misjudged, are tested for every letter and pair of letters.
- The words that explain a mistake are tested by making one known mistake of each kind in drawn messages, at a steady lag, and for every two letters that make a third. A miss and one other mistake are tested in the same way, to see that what's copied after the miss is marked right, though the halves of a double letter may be mixed up. With three mistakes or more that isn't always so. Drawn learners who keep up, and make any number of mistakes, are tested to be marked right on just the letters that they copied, unless fewer mistakes explain their keys. Choosing the likeliest explanation for several mistakes is only tested by examples.
- Ctrl-Z, the screens, the keys and the options are tested by examples and random keys. Each flash and dark on the screen is timed on a simulated clock, for drawn messages and speeds. So are stalls at any change, before or after the program wakes for it. test/run.py types into the built program, stalls it, blocks its output and kills it.
- test/carry_on.py gives bash the built program's carry-on lines, for folders with every byte in their names.

## What's checked as it runs
The options' ranges are checked at the start, and a logbook's values as it's read. Damage that leaves them all possible isn't noticed. Indexes and arithmetic that the compiler can't show to be safe are checked each time, as is that a score's fumbled letters are ones that you know. If one of those failed, that key or update of the lamp would be undone.
