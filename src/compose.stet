// Chooses what to send next, which is an ordinary message or a drill.
import random { Rng }
import ./lamp { Symbol }
import ./morse { Letter }
import ./progress { Progress }
import ./record { MixUp, Record }
import ./vocabulary { Message }

// The two letters that an ordinary message is built around. It always has `focus`.
pub data Targets { focus: Letter, other: Letter, need: Need }

// Few sayings have both of two letters, so a saying may leave `other` out unless it's required.
pub type Need = required | optional

// Returns a message that practices what this learner most needs to.
pub fn ordinary(state: Progress, kept: Record, edit rng: Rng) -> Message {
  proved require kept.is_within(state.letters)
  claim every symbol in result { Int(symbol.letter) < state.letters }
  claim result.size > 0
  claim if state.stars < 4 {
    result.any(symbol => Int(symbol.letter) == state.letters - 1)
  }

  claim every letter: Letter {
    if most_needs_practice(state, kept, letter) { result.any(symbol => symbol.letter == letter) }
  }

  targets = choose_targets(state, weakest_to_practice(state, kept), edit rng)
  message(state.known(), targets, edit rng)
}

// The newest letter is left out for as long as every message has it anyway.
fn weakest_to_practice(state: Progress, kept: Record) -> Letter? {
  claim every letter: Letter {
    (result == letter) == most_needs_practice(state, kept, letter)
  }

  weak = kept.weak_letters()
  weak.first_where(letter => state.has_learned_all() or letter != state.newest())
}

// This is the weakest of the weak letters, leaving out the newest until Z has its four stars.
pub spec fn most_needs_practice(state: Progress, kept: Record, letter: Letter) -> Bool {
  may_steer(state, kept, letter) and every other: Letter {
    if may_steer(state, kept, other) { record.is_as_weak(kept, letter, other) }
  }
}

spec fn may_steer(state: Progress, kept: Record, letter: Letter) -> Bool {
  record.is_weak(kept, letter) and (state.stars == 4 or Int(letter) != state.letters - 1)
}

// The newest letter comes first, until Z has its four stars. Next comes the weakest, which every
// message must have. If there's none, a letter that was just fumbled takes its place.
fn choose_targets(state: Progress, weakest: Letter?, edit rng: Rng) -> Targets {
  proved require if weakest is some(letter) { Int(letter) < state.letters }
  claim Int(result.focus) < state.letters and Int(result.other) < state.letters
  claim if state.stars < 4 { Int(result.focus) == state.letters - 1 }
  claim match weakest {
    some(letter) => result.focus == letter or (result.other == letter and result.need is :required)
    none => state.fumbled().is_empty()
      or state.fumbled().has(result.focus)
      or state.fumbled().has(result.other)
  }

  // This is drawn even when it isn't used. Moving it would change the messages of tests' seeds.
  filler = any_known(state, edit rng)
  if state.has_learned_all() {
    focus = weakest else fumbled_or_any(state, edit rng)
    return Targets { focus, other: filler, need: :optional }
  }

  focus = state.newest()
  match weakest {
    some(weak) => Targets { focus, other: weak, need: :required }
    none => Targets { focus, other: fumbled_or_any(state, edit rng), need: :optional }
  }
}

fn fumbled_or_any(state: Progress, edit rng: Rng) -> Letter {
  fumbled = state.fumbled()
  if fumbled.is_empty() { any_known(state, edit rng) } else { fumbled[rng.below(fumbled.size)] }
}

fn any_known(state: Progress, edit rng: Rng) -> Letter { Letter.all[rng.below(state.letters)] }

// Returns a saying, two words, or pairs of letters that can't be guessed.
pub fn message(known: [Letter], targets: Targets, edit rng: Rng) -> Message {
  proved require known.has(targets.focus) and known.has(targets.other)
  claim every symbol in result { known.has(symbol.letter) }
  claim result.any(symbol => symbol.letter == targets.focus)
  claim result.any(symbol => symbol.letter == targets.other)
    or (targets.need is :optional and vocabulary.sayings.has(result))

  Targets { focus, other, need } = targets
  style = rng.below(3)
  sayings =
    vocabulary.sayings.filter(saying => need is :optional or is_suitable(saying, known, other))
  if style == 0 and pick(sayings, known, focus, edit rng) is some(saying) { return saying }

  first = word(known, focus, style == 1, edit rng)
  second = word(known, other, style == 1, edit rng)
  if rng.below(2) == 0 { first + second } else { second + first }
}

// Returns six words, each of which is one whole side of the mix-up. Each side comes at least twice.
pub fn drill(mix_up: MixUp, edit rng: Rng) -> Message {
  claim any words: List<Message> { are_drill_words(words, mix_up) and result == words.flatten() }
  claim result.size >= mix_up.sent.size
  claim every symbol in result {
    mix_up.sent.has(symbol.letter) or mix_up.typed.has(symbol.letter)
  }

  (sent, typed) = (as_word(mix_up.sent), as_word(mix_up.typed))
  var words: List<Message> = [sent, sent, typed, typed]
  for done in 0..2 {
    invariant words.size == 4 + done and every side in words { side == sent or side == typed }
    invariant words.count(side => spells(side, mix_up.sent)) >= 2
    invariant words.count(side => spells(side, mix_up.typed)) >= 2

    words.push(if rng.below(2) == 0 { sent } else { typed })
  }

  rng.shuffle(edit words)
  prove are_drill_words(words, mix_up)
  words.flatten()
}

pub spec fn are_drill_words(words: [Message], mix_up: MixUp) -> Bool {
  words.size == 6
    and (every side in words { spells(side, mix_up.sent) or spells(side, mix_up.typed) })
    and words.count(side => spells(side, mix_up.sent)) >= 2
    and words.count(side => spells(side, mix_up.typed)) >= 2
}

// The symbols are these letters, as one word.
spec fn spells(symbols: [Symbol], letters: [Letter]) -> Bool {
  symbols.size == letters.size and every at, symbol in symbols {
    symbol.letter == letters[at] and symbol.starts_word == (at == 0)
  }
}

fn as_word(letters: [Letter]) -> Message {
  claim spells(result, letters)

  List.filled_by(letters.size, at => Symbol { letter: letters[at], starts_word: at == 0 })
}

fn word(known: [Letter], wanted: Letter, is_scrambled: Bool, edit rng: Rng) -> Message {
  proved require known.has(wanted)
  claim every symbol in result { known.has(symbol.letter) }
  claim result.any(symbol => symbol.letter == wanted)

  if not is_scrambled and pick(vocabulary.words, known, wanted, edit rng) is some(real) {
    return real
  }

  // Longer groups of random letters would sometimes spell a rude word.
  wanted_at = rng.below(4)
  var pairs = Message()
  for at in 0..4 {
    invariant pairs.size == at and if at > wanted_at { pairs[wanted_at].letter == wanted }

    letter = if at == wanted_at { wanted } else { known[rng.below(known.size)] }
    pairs.push(Symbol { letter, starts_word: at % 2 == 0 })
  }

  pairs
}

// Returns one of the choices that has `wanted` and only known letters, if there is one.
fn pick(choices: [Message], known: [Letter], wanted: Letter, edit rng: Rng) -> Message? {
  claim if result is some(chosen) { choices.has(chosen) and is_suitable(chosen, known, wanted) }

  suitable = choices.filter(choice => is_suitable(choice, known, wanted))
  if suitable.is_empty() { none } else { suitable[rng.below(suitable.size)] }
}

fn is_suitable(choice: Message, known: [Letter], wanted: Letter) -> Bool {
  choice.all(symbol => known.has(symbol.letter)) and choice.any(symbol => symbol.letter == wanted)
}
