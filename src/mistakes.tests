// Makes known mistakes in copies, for other tests to use. It works from the letters' codes as text,
// so that it shares nothing with slip.stet.
import random { Rng }
import ./compose { Targets }
import ./lamp { Millis, SentLetter, Symbol }
import ./marking { Keypress }
import ./morse { Letter }

pub type Kind = lost_flash | added_flash | wrong_length | run_together | split | missed | extra

// The learner typed `typed` for `count` letters from position `at`. What they're told has to start
// with `words`.
pub data Mistake { at: Size, count: Size, typed: List<Letter>, words: Text }

// A message such as a learner who knows this many letters would be sent.
pub fn real_message(count: Size, edit rng: Rng) -> List<Symbol> {
  known = Letter.all[..count]
  targets = Targets { focus: known[count - 1], other: known[rng.below(count)], need: :optional }
  compose.message(known, targets, edit rng)
}

fn has_one_more_flash(longer: Str, shorter: Str) -> Bool {
  for at in 0..longer.size {
    if "{longer[..at]}{longer[at + 1..]}" == shorter { return true }
  }

  false
}

fn differs_in_one_flash(code: Str, other: Str) -> Bool {
  if code.size != other.size { return false }
  var differences = 0
  for at, mark in code.bytes {
    if mark != other[at] { differences += 1 }
  }

  differences == 1
}

// Returns every mistake of this kind that could begin at this position.
pub fn mistakes_at(message: [Symbol], at: Size, kind: Kind) -> List<Mistake> {
  sent = message[at].letter
  if kind is :missed {
    return [
      Mistake { at, count: 1, typed: [], words: "Missed: you typed nothing for {sent.capital()}." },
    ]
  }

  var found = List<Mistake>()
  for key in Letter.all {
    reading = "you read {sent.capital()} as {key.capital()}"
    (count, typed, words): (Size, List<Letter>, Text) = match kind {
      :lost_flash if has_one_more_flash(sent.code, key.code) =>
        (1, [key], "Miscounted: {reading}, and lost")
      :added_flash if has_one_more_flash(key.code, sent.code) =>
        (1, [key], "Miscounted: {reading}, but")
      :wrong_length if differs_in_one_flash(sent.code, key.code) =>
        (1, [key], "Wrong length: {reading},")
      :run_together => {
        next = message.get(at + 1) else continue
        if next.starts_word or key.code != "{sent.code}{next.letter.code}" { continue }
        (
          2,
          [key],
          "Run together: you read {sent.capital()} and {next.letter.capital()} as {key.capital()}.",
        )
      }
      :split => {
        rest = Letter.all.first_where(other => "{key.code}{other.code}" == sent.code) else continue
        (1, [key, rest], "Split: {reading} and {rest.capital()}.")
      }
      :extra if key != sent => (1, [sent, key], "Extra: {key.capital()} ")
      else => continue
    }

    found.push(Mistake { at, count, typed, words })
  }

  found
}

// Each key comes `lag` after the last flash that it stands for.
pub fn keys_with(mistake: Mistake, sent: [SentLetter], lag: Millis) -> List<Keypress> {
  after = mistake.at + mistake.count
  sent[..mistake.at].map(copied => Keypress { letter: copied.letter, at: copied.end + lag })
    + mistake.typed.map(letter => Keypress { letter, at: sent[after - 1].end + lag })
    + sent[after..].map(copied => Keypress { letter: copied.letter, at: copied.end + lag })
}
