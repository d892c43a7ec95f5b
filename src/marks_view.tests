import random
import extra/tui { Frame }
import ./compose
import ./copies
import ./lamp { Millis, SentLetter, Symbol, Timing, Transmission }
import ./marking { Keypress }
import ./progress

fn review_of(text: Str, typed: Str) -> Review {
  copies.copied(text, typed, :after_message(1000), pause: 3)
}

fn render(marked: Review, columns: Size = 80) -> Frame {
  var session = ui.Session.new((columns, 24))
  session.render((edit provider) => with ui.View = edit provider { show(marked, columns) })
}

fn explanations(text: Str, typed: Str) -> Text {
  marked = review_of(text, typed)
  marked.marks.filter_map(mark => explain(marked, mark)).join("\n")
}

test "the copy is lined up below what was sent" {
  expect render(review_of("hot tea", "s o t . n a")).text().trim_end() == """
    You copied 3 of 6 letters, about 6.5 s behind the lamp.

    sent  H        O      T     T   E  A
          • • • •  – – –  –     – | •  • –
    you   S        O      T     N      A
          • • •                 – •
          ✗1       ✓      ✓     ✗2     ✓

    1 Miscounted: you read H as S, and lost its fourth flash (short).
    2 Run together: you read T and E as N. You saw every flash, but not the pause.
    """
}

test "the flashes that were lost are highlighted, and no others" {
  expect ui.highlighted_text(render(review_of("or", "o i"))).trim() == "–"
  expect ui.highlighted_text(render(review_of("or", "o r"))).is_blank()
}

test "a narrow screen gets more lines, and loses no letter" {
  text = render(review_of("the north star", "t h e n o r t h s t a r"), 40).text()
  expect text.count("sent ") == 3 and text.count("✓") == 12
}

test "each kind of mistake has its own words" {
  expect explanations("h", "e")
    == "Miscounted: you read H as E, and lost its second, third and fourth flashes."
  expect explanations("m", "g")
    == "Miscounted: you read M as G, but G's third flash (short) never came."
  expect explanations("s", "r")
    == "Wrong length: you read S as R, and misjudged its second flash (short)."
  expect explanations("a", "n")
    == "Backwards: you read A as N, which has the same flashes in reverse."
  expect explanations("s", "o") == "Misread: you read S as O, which looks quite different."
  expect explanations("a", "et")
    == "Split: you read A as E and T. That dark was too short to end a letter."
  expect explanations("at", ". t") == "Missed: you typed nothing for A."
  expect explanations("a", "aq") == "Extra: Q doesn't go with any letter that had been sent."
}

test "any letter read as any other can be shown" {
  for sent in Letter.all {
    for typed in Letter.all {
      expect render(review_of(sent.name, typed.name)).text().contains("✗1") == (sent != typed)
    }
  }
}

// The tests below make one known mistake in a copy. They work from the letters' codes as text, so
// that they share nothing with slip.stet.
type Kind = lost_flash | added_flash | wrong_length | run_together | split | missed | extra

// The learner typed `typed` for `count` letters from position `at`. What they're told has to start
// with `words`.
data Mistake { at: Size, count: Size, typed: List<Letter>, words: Text }

fn has_one_more_flash(longer: Str, shorter: Str) -> Bool {
  for at in 0..longer.size {
    if "{longer[..at]}{longer[at + 1..]}" == shorter { return true }
  }

  false
}

fn differs_in_one_flash(code: Str, other: Str) -> Bool {
  if code.size != other.size { return false }
  var differences = 0
  for at, mark in code.bytes {
    if mark != other[at] { differences += 1 }
  }

  differences == 1
}

// Returns every mistake of this kind that could begin at this position.
fn mistakes_at(message: [Symbol], at: Size, kind: Kind) -> List<Mistake> {
  sent = message[at].letter
  if kind is :missed {
    return [
      Mistake { at, count: 1, typed: [], words: "Missed: you typed nothing for {sent.capital()}." },
    ]
  }

  var found = List<Mistake>()
  for key in Letter.all {
    reading = "you read {sent.capital()} as {key.capital()}"
    (count, typed, words): (Size, List<Letter>, Text) = match kind {
      :lost_flash if has_one_more_flash(sent.code, key.code) =>
        (1, [key], "Miscounted: {reading}, and lost")
      :added_flash if has_one_more_flash(key.code, sent.code) =>
        (1, [key], "Miscounted: {reading}, but")
      :wrong_length if differs_in_one_flash(sent.code, key.code) =>
        (1, [key], "Wrong length: {reading},")
      :run_together => {
        next = message.get(at + 1) else continue
        if next.starts_word or key.code != "{sent.code}{next.letter.code}" { continue }
        (
          2,
          [key],
          "Run together: you read {sent.capital()} and {next.letter.capital()} as {key.capital()}.",
        )
      }
      :split => {
        rest = Letter.all.first_where(other => "{key.code}{other.code}" == sent.code) else continue
        (1, [key, rest], "Split: {reading} and {rest.capital()}.")
      }
      :extra if key != sent => (1, [sent, key], "Extra: {key.capital()} ")
      else => continue
    }

    found.push(Mistake { at, count, typed, words })
  }

  found
}

// Each key comes `lag` after the last flash that it stands for.
fn keys_with(mistake: Mistake, sent: [SentLetter], lag: Millis) -> List<Keypress> {
  after = mistake.at + mistake.count
  sent[..mistake.at].map(copied => Keypress { letter: copied.letter, at: copied.end + lag })
    + mistake.typed.map(letter => Keypress { letter, at: sent[after - 1].end + lag })
    + sent[after..].map(copied => Keypress { letter: copied.letter, at: copied.end + lag })
}

// A miss in a double letter is blamed on the first, if its key came after the second had begun.
fn letter_to_blame(missed: Size, sent: [SentLetter], lag: Millis) -> Size {
  var at = missed
  while at > 0
      and sent[at - 1].letter == sent[at].letter
      and sent[at - 1].end + lag >= sent[at].start {
    at -= 1
  }

  at
}

test "one mistake in a real message, at a steady lag, is the one that's reported" (
  count: progress.LetterCount,
  seed: u64,
  timing: Timing,
  lag: u16,
) {
  var rng = random.new(seed)
  known = Letter.all[..count]
  message = compose.message(known, known[count - 1], known[rng.below(count)], false, edit rng)
  transmission = Transmission.new(message, timing)
  for kind in Kind.all {
    var possible = List<Mistake>()
    for at in 0..message.size { possible.append(mistakes_at(message, at, kind)) }
    mistake = rng.choice(possible) else continue

    marked = Review.new(transmission, keys_with(mistake, transmission.letters, lag))
    wrong = marked.marks.filter(mark => mark.verdict is not :right)
    expect wrong.size == 1
    expect (explain(marked, wrong[0]) else "").starts_with(mistake.words)
    expect wrong[0].letter == match kind {
      :missed => letter_to_blame(mistake.at, transmission.letters, lag)
      :extra => mistake.at + 1
      else => mistake.at
    }
  }
}

test "any two letters that make a third are told from a miscount, even beside their own letters" {
  var tried = 0
  for first in Letter.all {
    for second in Letter.all {
      whole =
        Letter.all.first_where(letter => letter.code == "{first.code}{second.code}") else continue
      for beside in [first, second, whole] {
        sent = "{beside.name}{first.name}{second.name}{beside.name}"
        expect explanations(sent, "{beside.name} . {whole.name} {beside.name}")
          == "Run together: you read {first.capital()} and {second.capital()} as {whole.capital()}. You saw every flash, but not the pause."

        // The same key for the first letter alone is a miscount.
        miscounted = explanations(sent, "{beside.name} {whole.name} {second.name} {beside.name}")
        expect miscounted.starts_with(
          "Miscounted: you read {first.capital()} as {whole.capital()}, but"
        ) and miscounted.lines().size == 1
      }

      tried += 1
    }
  }

  // A letter of n flashes can be cut in n - 1 places.
  expect tried == 4 * 1 + 8 * 2 + 12 * 3
}

// Whether these are the same letter of a message, or the halves of a double letter.
fn is_same_or_double(sent: [SentLetter], first: Size, second: Size) -> Bool {
  sent[min(first, second)..=max(first, second)].all(other => other.letter == sent[first].letter)
}

test "what's copied after a missed letter is right, whatever one other mistake is made" (
  count: progress.LetterCount,
  seed: u64,
  timing: Timing,
  lag: u16,
) {
  var rng = random.new(seed)
  known = Letter.all[..count]
  message = compose.message(known, known[count - 1], known[rng.below(count)], false, edit rng)
  sent = Transmission.new(message, timing).letters
  missed = rng.below(sent.size)
  for kind in Kind.all {
    for other in mistakes_at(message, rng.below(sent.size), kind) {
      if other.at <= missed < other.at + other.count { continue }

      keys = keys_with(other, sent, lag).filter(key => key.at != sent[missed].end + lag)
      right = marking.mark_copy(sent, keys).filter(mark => mark.verdict is :right)
      var copied = List<Size>()
      for at in missed + 1..sent.size {
        if kind is :extra or not (other.at <= at < other.at + other.count) { copied.push(at) }
      }

      // The key for one half of a double letter may be credited to the other.
      for at in copied {
        expect right.count(mark => is_same_or_double(sent, mark.letter, at))
          >= copied.count(beside => is_same_or_double(sent, beside, at))
      }
    }
  }
}

test "a learner who keeps up is marked on what they did, unless fewer mistakes explain it" (
  seed: u64,
  timing: Timing,
) {
  // With few letters, a wrong key often matches another letter of the message.
  count = each(3, 4, 6, 26)
  var rng = random.new(seed)
  known = Letter.all[..count]
  message = compose.message(known, known[count - 1], known[rng.below(count)], false, edit rng)
  sent = Transmission.new(message, timing).letters
  var keys = List<Keypress>(), copied = List<Size>(), mistakes = 0, at = 0
  while at < sent.size {
    lag = rng.below(timing.pause * timing.short_flash)
    possible = mistakes_at(message, at, Kind.all[rng.below(Kind.all.size)])
      .filter(mistake => mistake.typed.all(letter => known.has(letter)))
    if rng.below(2) == 0 and rng.choice(possible) is some(mistake) {
      time = sent[at + mistake.count - 1].end + lag
      keys.append(mistake.typed.map(letter => Keypress { letter, at: time }))
      if mistake.typed.has(sent[at].letter) { copied.push(at) }
      mistakes += 1
      at += mistake.count
    } else {
      keys.push(Keypress { letter: sent[at].letter, at: sent[at].end + lag })
      copied.push(at)
      at += 1
    }
  }

  marks = marking.mark_copy(sent, keys)
  right = marks.filter(mark => mark.verdict is :right).map(mark => mark.letter)
  expect marks.size - right.size <= mistakes
  if marks.size - right.size == mistakes { expect right == copied }
}
