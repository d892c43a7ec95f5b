# Flashlight Between the Tents

This is a Morse code trainer for the terminal. A lamp in another tent blinks a message, and you type the letters as they come, as far behind as you like. Then it shows which flashes you lost:

    sent  H        O      T     T   E  A
          • • • •  – – –  –     – | •  • –
    you   S        O      T     N      A
          • • •                 – •
          ✗1       ✓      ✓     ✗2     ✓

    1 Miscounted: you read H as S, and lost its fourth flash (short).
    2 Run together: you read T and E as N. You saw every flash, but not the pause.

You start with E, T and A. A good copy earns a star. The second star shortens the pause between letters, and the fourth brings a new letter.

**The screen flashes,** up to twice a second, or faster with a shorter `--flash`. Nothing flashes until you press a key.

## A first copy
In bash, from this folder, build the program, put it on your PATH, and start it as a scout called Ann. Each new shell needs the `export` line again.

    stet release -o out/flashlight
    export PATH="$PWD/out:$PATH"
    flashlight --scout ann

You'll see a chart of your letters. Press Enter, watch the lamp, and type each letter, with no spaces. After the last flash, press Enter to see your marks. Then press Esc to go back to the chart, and Esc again to quit. The program prints:

    To carry on next time: flashlight --scout ANN

Paste that command into bash, and Ann is back where she stopped. Quit again, and ask for the leader's report:

    flashlight --report

If her copy was perfect, it says:

    ANN: letters 3, pause 12, stars 1, copies 1

## Using it
| Option | What it does |
|-|-|
| `--scout NAME` | It keeps that scout's logbook. Nothing is saved without it. A name is 1 to 20 ASCII letters, digits or hyphens, begins with a letter, and may be typed in any case. |
| `--logbooks DIR` | It keeps the logbooks there, and not in `~/.flashlight`. |
| `--letters N` | It starts you with 3 to 26 letters. A returning scout can't use it. |
| `--pause N` | It sets the dark between letters to 3 to 12 short flashes. The pause is 12 at first. |
| `--flash N` | It sets a short flash to 50 to 2000 milliseconds. The length is 250 at first. |
| `--report` | It prints how every scout is doing, or just the one that `--scout` names, even while they practice. |

The bottom of each screen lists its keys, and the arrows scroll. On the chart, a letter's key blinks that letter. From your marks, Space blinks the message again.

A letter is *weak* if you got three or more of its last ten tries wrong. The chart marks it with `!`, and your messages practice it. A *mix-up* is any mistake but a miss or an extra key. The report lists the weak letters, with their wrong tries out of those counted, and the three commonest mix-ups that came at least twice in the last 20 copies:

    ANN: letters 7, pause 7, stars 0, copies 3
      weak: S 3/6
      mix-ups: S as I 3, TE as N 2

Once you have such a mix-up, Tab sends a *drill* of it, from the chart or your marks. A drill of `TE as N` might be TE N N TE N TE. It's marked like any message, but it's too easy to count.

A scout's logbook is saved as soon as an ordinary copy is marked or a new letter's blink ends. If a save fails, practice goes on, and the screen says so until one succeeds. Quitting tries again.

## Limits
- The terminal should be at least 40 by 14. Only letters are taught, with no digits or punctuation.
- A message doesn't count after Ctrl-Z, or if the lamp is half a short flash late. But delay in the terminal itself, as over a slow link, isn't measured. **If you see the lamp freeze while you're copying, press Esc,** so that the message doesn't count.
- With several mistakes, the marking is a guess, and may blame the wrong letter. Even a correct letter after a miss can then be marked wrong, since the same keys could come from someone who's further behind. A drill's repeated words make wrong guesses likelier. Typing each letter as it comes avoids most of them.
- Only two letters are ever said to have run together, never three.
- A mix-up isn't drilled if you typed a letter that you haven't reached, and no drill is offered while a new letter waits to be blinked. The screen doesn't say why.
- A scout can't practice twice at once. Their `NAME.lock` file never needs clearing, and shouldn't be removed while they practice.
- A logbook that's unreadable, cut short or has impossible values is refused, and left as it is. Damage that leaves its values possible isn't noticed.
- If something else changes a logbook during practice, saves fail, and nothing is merged. To keep the logbook that was put in, quit and start again. To keep this run's practice, put the old logbook back or remove the new one. A change in the very instant of a save may be missed.

## What's proved
These hold for every message, copy and speed. The proofs take each letter's Morse code as given. They also assume that no check fails as the program runs: the indexes, sums and letters that the compiler can't show to be safe are checked each time, and a failure would undo that key or update of the lamp.

**The lamp**
- A long flash is scheduled for exactly three times a short one. The dark is one short flash inside a letter, your pause between letters, and 7/3 of your pause between words. Messages are sent at your own speed and pause.
- Each update lights the lamp just when the schedule has a flash, and sets the next update for the next change.
- A message or a new letter's blink is dropped if a change is half a short flash late or more, when it's made or when it's reported as delivered to the terminal. A smaller delay drops nothing. Neither counts until its last change has been reported.
- The lamp only blinks letters that you've reached. No message is sent until a new letter has been blinked to its end.

**Marking**
- The message that was sent is marked against the keys that you typed and didn't erase, and every letter and key gets exactly one mark.
- A letter is only marked right if you typed it, and not before it began. Two are only marked as run together if your key is their flashes joined.
- You get the best marks that assume you kept up, unless allowing for lag explains your copy with fewer mistakes. Then as many letters are marked right as any way of lining it up could give.
- With any lag, a perfect copy is all right. If your only mistake is to miss a letter, every key and every later letter is marked right. If it's to misread one, run two together or split one, it's marked as that, in its own place, and the rest is right.

**Moving on**
- The score is the letters marked right, out of those sent plus any extra keys. Nine in ten, with every one of the newest letter right, earns a star, until Z has its four.
- The second star shortens the pause, and so does nine in ten once Z has its four. Under six in ten lengthens it. It moves by one short flash, and stays between 3 and 12.
- Every fourth star brings one letter, until Z. During a run, no letter is taken away, and nor are stars, except that four become a letter.
- Typing everything doesn't pay. You only move on if your keys copy nine in ten of the letters, with at most two wrong keys for every nine right.
- In a run, only a finished copy of an ordinary message changes your stars, letters, pause or record. It counts one try for each letter sent, which is wrong unless it's marked right, and the weak letters follow from those tries.
- Every ordinary message has your newest letter and the weakest of your other weak ones. Once Z has its four stars, it need only have the weakest of all.
- A drill is of the commonest recorded mix-up that can be drilled. It has six words, each of which is what was sent or what you typed, and both of those come at least twice.

**Logbooks**
- A logbook made from a run has its letters, pause, stars, flash length, record and any blink that's owed, and so does a run made from a logbook. `--pause` and `--flash` change no letters, stars, record or owed blink.
- A logbook's JSON always reads back the same, and is never refused as impossible.
- A save writes the whole logbook that it's given, all at once and through to the disk, and is noted as failed just when it did fail. It only replaces bytes that it's told are the run's own, and never takes anyone else's for its own.
- The report only reads files.

## What's only tested
- The keys, screens, options and timers are tested by examples and random keys, and on a simulated clock. So is the report that a change of the lamp has been delivered, with stalls at any change.
- Coming back to what you earned, and leaving other scouts' logbooks alone, are tested by running the whole program on a simulated machine. So are the lock, when saves happen, which logbook goes to which file, and that a drill saves nothing. Saves meet kills, power cuts, failing disks and outside changes there, which tests how a run keeps track of its own bytes.
- Each letter's code, and the flashes that are named as lost, added or misjudged, are tested for every letter and pair of letters.
- The words that explain a mistake, including whether it's a miscount, are tested with known mistakes in random messages. So is the marking of a miss with one other mistake, and of learners who keep up. Ties, and the likeliest explanation of several mistakes, are tested by examples.
- Recording mix-ups, keeping them for 20 copies and breaking their ties are tested against a plain count. The variety of drills, the report's lines, scouts' names and the refusal of damaged logbooks are tested by examples.
- Scripts stall, block and kill the built program on a real terminal, and give bash its carry-on lines for folders with any bytes in their names.

To check it all, run `stet prove --thorough`, and then `stet test --thorough --scripts`. NOTES.md has the finer rules, and AGENTS.md says where things are in the code.
