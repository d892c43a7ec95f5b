# Flashlight Between the Tents

A Morse code trainer for the terminal. A lamp in another tent blinks a message, and you type the letters as they come, as far behind as you like. Then it shows which flashes you lost:

    sent  H        O      T     T   E  A
          • • • •  – – –  –     – | •  • –
    you   S        O      T     N      A
          • • •                 – •
          ✗1       ✓      ✓     ✗2     ✓

    1 Miscounted: you read H as S, and lost its fourth flash (short).
    2 Run together: you read T and E as N. You saw every flash, but not the pause.

You start with E, T and A. A good copy earns a star. The second star shortens the pause between letters, and the fourth brings a new letter.

**The screen flashes,** up to twice a second, or faster with a shorter `--flash`. Nothing flashes until you press a key.

## Running it

    stet release -o out/flashlight
    out/flashlight
    out/flashlight --letters 9 --pause 6 --flash 200

`--letters` is how many letters you know (3 to 26), `--pause` is the dark between letters, in short flashes (3 to 12), and `--flash` is the length of a short flash in milliseconds (50 to 2000, and 250 by default). Nothing is saved. When you quit, it prints the options to carry on with.

| Screen | Keys |
|-|-|
| The chart | A letter blinks that letter. Enter sends a message, and Esc quits. |
| Copying | Type the letters, with no spaces. Backspace erases, Enter checks the copy after the last flash, and Esc stops. |
| Your copy | Enter goes on, Space blinks the message again with its letters, the arrows scroll, and Esc goes to the chart. |

## What's proved
- Every long flash is scheduled for exactly three times a short one, and the dark between letters for at least three short ones. Lighting the lamp by that schedule is only tested.
- The lamp only blinks letters that you've reached. That a new one is shown before its first message is only tested.
- If you miss one letter and copy the rest, with any lag, every key is marked right, and so is every letter after the missed one. With other mistakes too, as many letters are marked right as any way of lining up the copy could give.
- Every letter and key gets exactly one mark. A letter is only marked right if you typed it, and not before it began. Two are only marked as run together if your key is their flashes joined.
- Letters come one at a time, and are never taken away. A score under nine in ten never brings a letter or a shorter pause. Working out the score from the marks is only tested, and so is that good scores move you on.

## What's only tested
The code for each letter, and the flashes that are named as lost, added or misjudged, are tested for every letter and pair of letters. Choosing the likeliest explanation for a mistake, the screens, the keys and the options are tested by examples and random keys. test/run.py types into the built program.
