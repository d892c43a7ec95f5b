// Chooses what to send next.
import random { Rng }
import ./lamp { Symbol }
import ./morse { Letter }
import ./record { MixUp }
import ./vocabulary { Message }

// Returns a saying, two words, or pairs of letters that can't be guessed. The message always
// has `focus` in it, which is the letter to practice, and has `other` too. Only a saying may
// leave that out, and not if `needs_both`.
pub fn message(
  known: [Letter],
  focus: Letter,
  other: Letter,
  needs_both: Bool,
  edit rng: Rng,
) -> Message {
  proved require known.has(focus) and known.has(other)
  claim every symbol in result { known.has(symbol.letter) }
  claim result.any(symbol => symbol.letter == focus)
  claim result.any(symbol => symbol.letter == other)
    or (not needs_both and vocabulary.sayings.has(result))

  style = rng.below(3)
  sayings = vocabulary.sayings.filter(saying => not needs_both or is_suitable(saying, known, other))
  if style == 0 and pick(sayings, known, focus, edit rng) is some(saying) { return saying }

  first = word(known, focus, style == 1, edit rng)
  second = word(known, other, style == 1, edit rng)
  if rng.below(2) == 0 { first + second } else { second + first }
}

// Returns six words, each of which is one whole side of the mix-up. Each side comes at least twice.
pub fn drill(mix_up: MixUp, edit rng: Rng) -> Message {
  claim any words: List<Message> { are_drill_words(words, mix_up) and result == words.flatten() }
  claim result.size >= mix_up.sent.size
  claim every symbol in result {
    mix_up.sent.has(symbol.letter) or mix_up.typed.has(symbol.letter)
  }

  (sent, typed) = (as_word(mix_up.sent), as_word(mix_up.typed))
  var words: List<Message> = [sent, sent, typed, typed]
  for done in 0..2 {
    invariant words.size == 4 + done and every side in words { side == sent or side == typed }
    invariant words.count(side => spells(side, mix_up.sent)) >= 2
    invariant words.count(side => spells(side, mix_up.typed)) >= 2

    words.push(if rng.below(2) == 0 { sent } else { typed })
  }

  rng.shuffle(edit words)
  prove are_drill_words(words, mix_up)
  words.flatten()
}

pub spec fn are_drill_words(words: [Message], mix_up: MixUp) -> Bool {
  words.size == 6
    and (every side in words { spells(side, mix_up.sent) or spells(side, mix_up.typed) })
    and words.count(side => spells(side, mix_up.sent)) >= 2
    and words.count(side => spells(side, mix_up.typed)) >= 2
}

// The symbols are these letters, as one word.
spec fn spells(symbols: [Symbol], letters: [Letter]) -> Bool {
  symbols.size == letters.size and every at, symbol in symbols {
    symbol.letter == letters[at] and symbol.starts_word == (at == 0)
  }
}

fn as_word(letters: [Letter]) -> Message {
  claim spells(result, letters)

  List.filled_by(letters.size, at => Symbol { letter: letters[at], starts_word: at == 0 })
}

fn word(known: [Letter], wanted: Letter, is_scrambled: Bool, edit rng: Rng) -> Message {
  proved require known.has(wanted)
  claim every symbol in result { known.has(symbol.letter) }
  claim result.any(symbol => symbol.letter == wanted)

  if not is_scrambled and pick(vocabulary.words, known, wanted, edit rng) is some(real) {
    return real
  }

  // Longer groups of random letters would sometimes spell a rude word.
  wanted_at = rng.below(4)
  var pairs = Message()
  for at in 0..4 {
    invariant pairs.size == at and if at > wanted_at { pairs[wanted_at].letter == wanted }

    letter = if at == wanted_at { wanted } else { known[rng.below(known.size)] }
    pairs.push(Symbol { letter, starts_word: at % 2 == 0 })
  }

  pairs
}

// Returns one of the choices that has `wanted` and only known letters, if there is one.
fn pick(choices: [Message], known: [Letter], wanted: Letter, edit rng: Rng) -> Message? {
  claim if result is some(chosen) { choices.has(chosen) and is_suitable(chosen, known, wanted) }

  suitable = choices.filter(choice => is_suitable(choice, known, wanted))
  if suitable.is_empty() { none } else { suitable[rng.below(suitable.size)] }
}

fn is_suitable(choice: Message, known: [Letter], wanted: Letter) -> Bool {
  choice.all(symbol => known.has(symbol.letter)) and choice.any(symbol => symbol.letter == wanted)
}
