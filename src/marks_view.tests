import random
import extra/tui { Frame }
import ./copies
import ./lamp { Millis, SentLetter, Timing, Transmission }
import ./mistakes { Kind, Mistake, keys_with, mistakes_at, real_message }
import ./progress

fn review_of(text: Str, typed: Str) -> Review {
  copies.copied(text, typed, :after_message(1000), pause: 3)
}

fn render(marked: Review, columns: Size = 80) -> Frame {
  var session = ui.Session.new((columns, 24))
  session.render((edit provider) => with ui.View = edit provider { show(marked, columns) })
}

fn explanations(text: Str, typed: Str) -> Text {
  marked = review_of(text, typed)
  marked.marks.filter_map(mark => explain(marked, mark)).join("\n")
}

test "the copy is lined up below what was sent" {
  expect render(review_of("hot tea", "s o t . n a")).text().trim_end() == """
    You copied 3 of 6 letters, about 6.5 s behind the lamp.

    sent  H        O      T     T   E  A
          • • • •  – – –  –     – | •  • –
    you   S        O      T     N      A
          • • •                 – •
          ✗1       ✓      ✓     ✗2     ✓

    1 Miscounted: you read H as S, and lost its fourth flash (short).
    2 Run together: you read T and E as N. You saw every flash, but not the pause.
    """
}

test "the flashes that were lost are highlighted, and no others" {
  expect ui.highlighted_text(render(review_of("or", "o i"))).trim() == "–"
  expect ui.highlighted_text(render(review_of("or", "o r"))).is_blank()
}

test "a narrow screen gets more lines, and loses no letter" {
  text = render(review_of("the north star", "t h e n o r t h s t a r"), 40).text()
  expect text.count("sent ") == 3 and text.count("✓") == 12
}

test "each kind of mistake has its own words" {
  expect explanations("h", "e")
    == "Miscounted: you read H as E, and lost its second, third and fourth flashes."
  expect explanations("m", "g")
    == "Miscounted: you read M as G, but G's third flash (short) never came."
  expect explanations("s", "r")
    == "Wrong length: you read S as R, and misjudged its second flash (short)."
  expect explanations("a", "n")
    == "Backwards: you read A as N, which has the same flashes in reverse."
  expect explanations("s", "o") == "Misread: you read S as O, which looks quite different."
  expect explanations("a", "et")
    == "Split: you read A as E and T. That dark was too short to end a letter."
  expect explanations("at", ". t") == "Missed: you typed nothing for A."
  expect explanations("a", "aq") == "Extra: Q doesn't go with any letter that had been sent."
}

test "any letter read as any other can be shown" {
  for sent in Letter.all {
    for typed in Letter.all {
      expect render(review_of(sent.name, typed.name)).text().contains("✗1") == (sent != typed)
    }
  }
}

// A miss in a double letter is blamed on the first, if its key came after the second had begun.
fn letter_to_blame(missed: Size, sent: [SentLetter], lag: Millis) -> Size {
  var at = missed
  while at > 0
      and sent[at - 1].letter == sent[at].letter
      and sent[at - 1].end + lag >= sent[at].start {
    at -= 1
  }

  at
}

test "one mistake in a real message, at a steady lag, is the one that's reported" (
  count: progress.LetterCount,
  seed: u64,
  timing: Timing,
  lag: u16,
) {
  var rng = random.new(seed)
  message = real_message(count, edit rng)
  transmission = Transmission.new(message, timing)
  for kind in Kind.all {
    var possible = List<Mistake>()
    for at in 0..message.size { possible.append(mistakes_at(message, at, kind)) }
    mistake = rng.choice(possible) else continue

    marked = Review.new(transmission, keys_with(mistake, transmission.letters, lag))
    wrong = marked.marks.filter(mark => mark.verdict is not :right)
    expect wrong.size == 1
    expect (explain(marked, wrong[0]) else "").starts_with(mistake.words)
    expect wrong[0].letter == match kind {
      :missed => letter_to_blame(mistake.at, transmission.letters, lag)
      :extra => mistake.at + 1
      else => mistake.at
    }
  }
}

test "any two letters that make a third are told from a miscount, even beside their own letters" {
  var tried = 0
  for first in Letter.all {
    for second in Letter.all {
      whole =
        Letter.all.first_where(letter => letter.code == "{first.code}{second.code}") else continue
      for beside in [first, second, whole] {
        sent = "{beside.name}{first.name}{second.name}{beside.name}"
        expect explanations(sent, "{beside.name} . {whole.name} {beside.name}")
          == "Run together: you read {first.capital()} and {second.capital()} as {whole.capital()}. You saw every flash, but not the pause."

        // The same key for the first letter alone is a miscount.
        miscounted = explanations(sent, "{beside.name} {whole.name} {second.name} {beside.name}")
        expect miscounted.starts_with(
          "Miscounted: you read {first.capital()} as {whole.capital()}, but"
        ) and miscounted.lines().size == 1
      }

      tried += 1
    }
  }

  // A letter of n flashes can be cut in n - 1 places.
  expect tried == 4 * 1 + 8 * 2 + 12 * 3
}
