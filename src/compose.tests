import ./progress { Score }

type LetterCount = Int where 1 <= it <= 26

test "the next message practices the newest letter, and one that was just fumbled" (seed: u32) {
  var state = Progress.new(10, 7), rng = random.new(seed)
  _ = state.apply_score(Score { right: 7, out_of: 8, fumbled: [:m] })
  expect choose_targets(state, none, edit rng) == Targets { focus: :h, other: :m, need: :optional }
  expect choose_targets(state, :s, edit rng) == Targets { focus: :h, other: :s, need: :required }
}

test "once every letter is learned, a fumbled one is practiced in place of Z" (seed: u32) {
  var state = Progress.new(26, 7), rng = random.new(seed)
  for _ in 0..4 {
    _ = state.apply_score(Score { right: 8, out_of: 8, fumbled: [] })
  }

  _ = state.apply_score(Score { right: 7, out_of: 8, fumbled: [:m] })
  expect choose_targets(state, none, edit rng).focus == :m
  expect choose_targets(state, :s, edit rng).focus == :s
}

test "a message is short, and has the letter to practice and no unknown ones" (
  count: LetterCount,
  seed: u32,
) {
  known = Letter.all[..count]
  var rng = random.new(seed)
  focus = known[rng.below(count)]
  targets = Targets { focus, other: known[rng.below(count)], need: each(Need.all) }
  sent = message(known, targets, edit rng)
  expect sent.all(symbol => Int(symbol.letter) < count)
  expect sent.any(symbol => symbol.letter == focus)
  expect 4 <= sent.size <= 13 and sent[0].starts_word
}

test "each new letter can be practiced in a real word, and from the fourth on in a saying" {
  var rng = random.new(1)
  for count in 3..=26 {
    known = Letter.all[..count]
    expect pick(vocabulary.words, known, known[count - 1], edit rng) is not none
    expect count == 3 or pick(vocabulary.sayings, known, known[count - 1], edit rng) is not none
  }
}

test "even three letters make many different messages" {
  var rng = random.new(1), seen = Set<Message>()
  targets = Targets { focus: :a, other: :t, need: :optional }
  for _ in 0..60 { seen.add(message([:e, :t, :a], targets, edit rng)) }
  expect seen.size >= 30
}

test "a message that needs both letters has them, and may still be a saying" {
  var rng = random.new(1)
  targets = Targets { focus: :s, other: :a, need: :required }
  sent = List.filled_by(60, _ => message(Letter.all[..7], targets, edit rng))
  expect sent.all(
    symbols => [Letter.s, Letter.a].all(letter => symbols.any(symbol => symbol.letter == letter))
  )

  with_n =
    List.filled_by(60, _ => message(Letter.all[..7], Targets { ..targets, other: :n }, edit rng))
  expect with_n.any(symbols => vocabulary.sayings.has(symbols))
}

fn words_of(sent: Message) -> List<Text> {
  spelled = sent.map(symbol => (if symbol.starts_word { " " } else { "" }) + symbol.letter.name)
  spelled.join("").words().map(text => copy text)
}

test "a drill is six whole sides, with each at least twice" (seed: u64) {
  var rng = random.new(seed)
  mix_up = each(MixUp { sent: [:t, :e], typed: [:n] }, MixUp { sent: [:n], typed: [:t, :e] })
  words = words_of(drill(mix_up, edit rng))
  (pairs, singles) = (words.count(text => text == "te"), words.count(text => text == "n"))
  expect words.size == 6 and pairs + singles == 6 and pairs >= 2 and singles >= 2
}
