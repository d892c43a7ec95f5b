import random
import ./copies
import ./lamp { Symbol, Timing, Transmission }
import ./mistakes { Kind, keys_with, mistakes_at, real_message }
import ./progress

fn verdicts(text: Str, typed: Str, lag: Millis = 400) -> Text {
  symbols(copies.copied(text, typed, :after_letter(lag)).marks)
}

fn symbols(marks: [Mark]) -> Text { marks.map(mark => symbol(mark.verdict)).join("") }

table symbol(verdict: Verdict) -> Str {
  :right        => "."
  :misread      => "?"
  :run_together => "&"
  :split        => "/"
  :extra        => "+"
  :missed       => "-"
}

test "each kind of mistake is found, however far behind the learner is" {
  lag = each(0, 400, 3000, 60_000)
  expect verdicts("mist", "m i s t", lag) == "...."
  expect verdicts("mist", "m . s t", lag) == ".-.."
  expect verdicts("mist", "m i h t", lag) == "..?."
  expect verdicts("mist", "m i . v", lag) == "..&"
  expect verdicts("mist", "tt i s t", lag) == "/..."
  expect verdicts("mist", "m iq s t", lag) == "..+.."
  expect verdicts("mist", "", lag) == "----"
}

test "the same wrong key is a miscount or two letters run together, by when it came" {
  expect verdicts("tiem", "t s . m") == ".?-."
  expect verdicts("tiem", "t . s m") == ".&."
}

test "once both letters have begun, their joined key is one mistake and not two" {
  (lag, expected) = each((1499, ".?-."), (1500, ".&."), (60_000, ".&."))
  expect verdicts("tiem", "t s . m", lag) == expected
}

test "letters don't run together across the pause between words" {
  expect verdicts("ti em", "t . s m") == ".-?."
}

test "a wrong key goes with the letter that it followed, at the learner's own lag" {
  // I is S or U with one flash lost. At the longer lag, both had begun before it was typed.
  lag = each(400, 6000)
  expect verdicts("osum", "o i . m", lag) == ".?-."
  expect verdicts("osum", "o . i m", lag) == ".-?."
}

test "a letter that's typed before it's sent isn't right" { expect verdicts("no", "no") == ".+-" }

test "a mistake in a double letter leaves the other one right" {
  expect verdicts("meet", "m . e t") == ".-.."
  expect verdicts("meet", "m e . t") == "..-."
  expect verdicts("meet", "m e i t", 3000) == "..?."
}

test "a missed letter that's typed after the next one doesn't cost that one too" {
  lag = each(0, 400, 3000, 60_000)
  expect verdicts("ateat", ". ta e a t", lag) == "-.+..."
}

test "a learner who keeps up isn't praised for a wrong key that matches an earlier letter" {
  expect verdicts("etna", ". . n et") == "--./"
  expect verdicts("neat tent", "n e a t n t n t") == "....??.."
}

test "a letter is a key's own from the moment that it begins" {
  (lag, expected) = each((400, "??."), (1499, "??."), (1500, "-.+."))
  expect verdicts("tea", "e t a", lag) == expected
}

test "keys go with earlier letters where that makes fewer mistakes" {
  expect verdicts("neat tent", "n e a t n t n t", 60_000) == "....+.-.."
  expect verdicts("tea at ten", "t . a a t t e n", 1600) == ".-......"
  expect verdicts("meet", "m . ea t") == "..?."
  expect verdicts("teh", "e t so") == "+.??"
}

test "a key before the first flash has no letter of its own" {
  sent = copies.transmission_of("te").letters
  (early, expected) = each((1, "+-."), (0, ".."))
  keys = [
    Keypress { letter: :t, at: sent[0].start - early },
    Keypress { letter: :e, at: sent[1].end },
  ]
  expect symbols(mark_copy(sent, keys)) == expected
}

test "a split is only prompt if both of its keys come before the next letter" {
  expect verdicts("etnam", ". . n et m") == "--./."
  expect verdicts("etnam", ". . n e tm") == "+..--."
}

test "of two prompt readings with as many mistakes, the likelier is taken" {
  // S is H with one flash lost, and O looks quite different.
  expect verdicts("teah", "e t a so") == "??.?+"
  expect verdicts("teah", "e t a os") == "??.+?"
}

// With so few letters, they often repeat and run together.
type Common = Letter where Int(it) < 5

test "after one missed letter, all the rest are right" (letters: List<(Common, u16)>, choice: u8) {
  if letters.is_empty() { return }
  message = letters.first_items(13).map(((letter, _)) => Symbol { letter, starts_word: false })
  sent = Transmission.new(message, Timing { short_flash: 250, pause: 6 }).letters
  missed = choice % sent.size
  var keys = List<Keypress>(), time = 0
  for at, each_sent in sent {
    time = max(time, each_sent.start + letters[at].1)
    if at != missed { keys.push(Keypress { letter: each_sent.letter, at: time }) }
  }

  wrong = mark_copy(sent, keys).filter(mark => mark.verdict is not :right)
  expect wrong.size == 1 and wrong[0].verdict is :missed and wrong[0].letter <= missed
}

// Whether these are the same letter of a message, or the halves of a double letter.
fn is_same_or_double(sent: [SentLetter], first: Size, second: Size) -> Bool {
  sent[min(first, second)..=max(first, second)].all(other => other.letter == sent[first].letter)
}

test "what's copied after a missed letter is right, whatever one other mistake is made" (
  count: progress.LetterCount,
  seed: u64,
  timing: Timing,
  lag: u16,
) {
  var rng = random.new(seed)
  message = real_message(count, edit rng)
  sent = Transmission.new(message, timing).letters
  missed = rng.below(sent.size)
  for kind in Kind.all {
    for other in mistakes_at(message, rng.below(sent.size), kind) {
      if other.at <= missed < other.at + other.count { continue }

      keys = keys_with(other, sent, lag).filter(key => key.at != sent[missed].end + lag)
      right = mark_copy(sent, keys).filter(mark => mark.verdict is :right)
      var copied = List<Size>()
      for at in missed + 1..sent.size {
        if kind is :extra or not (other.at <= at < other.at + other.count) { copied.push(at) }
      }

      // The key for one half of a double letter may be credited to the other.
      for at in copied {
        expect right.count(mark => is_same_or_double(sent, mark.letter, at))
          >= copied.count(beside => is_same_or_double(sent, beside, at))
      }
    }
  }
}

test "a learner who keeps up is marked on what they did, unless fewer mistakes explain it" (
  seed: u64,
  timing: Timing,
) {
  // With few letters, a wrong key often matches another letter of the message.
  count = each(3, 4, 6, 26)
  var rng = random.new(seed)
  known = Letter.all[..count]
  message = real_message(count, edit rng)
  sent = Transmission.new(message, timing).letters
  var keys = List<Keypress>(), copied = List<Size>(), made = 0, at = 0
  while at < sent.size {
    lag = rng.below(timing.pause * timing.short_flash)
    possible = mistakes_at(message, at, Kind.all[rng.below(Kind.all.size)])
      .filter(mistake => mistake.typed.all(letter => known.has(letter)))
    if rng.below(2) == 0 and rng.choice(possible) is some(mistake) {
      time = sent[at + mistake.count - 1].end + lag
      keys.append(mistake.typed.map(letter => Keypress { letter, at: time }))
      if mistake.typed.has(sent[at].letter) { copied.push(at) }
      made += 1
      at += mistake.count
    } else {
      keys.push(Keypress { letter: sent[at].letter, at: sent[at].end + lag })
      copied.push(at)
      at += 1
    }
  }

  marks = mark_copy(sent, keys)
  right = marks.filter(mark => mark.verdict is :right).map(mark => mark.letter)
  expect marks.size - right.size <= made
  if marks.size - right.size == made { expect right == copied }
}
