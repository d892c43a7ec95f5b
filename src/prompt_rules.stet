// What a prompt reading is, and when a copy is marked by one. None of this is run.
part of marking

// Letter i is the last that had begun when the key came.
spec fn is_own_letter(sent: [SentLetter], key: Keypress, i: Int) -> Bool {
  0 <= i < sent.size
    and sent[i].start <= key.at
    and every later in i + 1..sent.size { key.at < sent[later].start }
}

// The verdict is true of the letters from position i and the keys from position j. Unless it's for
// an extra key, its last letter is the own letter of each of its keys.
spec fn holds_promptly(
  sent: [SentLetter],
  keys: [Keypress],
  verdict: Verdict,
  i: Int,
  j: Int,
) -> Bool {
  holds(sent, keys, verdict, i, j) and match verdict {
    :right | :misread => is_own_letter(sent, keys[j], i)
    :run_together => is_own_letter(sent, keys[j], i + 1)
    :split => is_own_letter(sent, keys[j], i) and is_own_letter(sent, keys[j + 1], i)
    :extra | :missed => true
  }
}

spec fn is_prompt(sent: [SentLetter], keys: [Keypress], marks: [Mark]) -> Bool {
  every mark in marks {
    holds_promptly(sent, keys, mark.verdict, mark.letter, mark.key)
  }
}

spec data Tally { right: Int, mistakes: Int }

spec fn tally(marks: [Mark]) -> Tally {
  Tally {
    right: marks.count(mark => mark.verdict is :right),
    mistakes: marks.count(mark => mark.verdict is not :right),
  }
}

spec fn Tally.with_mark(self, verdict: Verdict) -> Tally {
  if verdict is :right {
    Tally { ..self, right: @right + 1 }
  } else {
    Tally { ..self, mistakes: @mistakes + 1 }
  }
}

spec fn Tally.plus(self, other: Tally) -> Tally {
  Tally { right: @right + other.right, mistakes: @mistakes + other.mistakes }
}

spec fn Tally.beats(self, other: Tally) -> Bool {
  @right > other.right or (@right == other.right and @mistakes < other.mistakes)
}

spec fn better(first: Tally, second: Tally) -> Tally {
  if second.beats(first) { second } else { first }
}

// The tally of the best prompt reading of the first i letters and the first j keys.
spec fn best_prompt(sent: [SentLetter], keys: [Keypress], i: Int, j: Int) -> Tally {
  claim if i <= sent.size and j <= keys.size { result.right <= most_right(sent, keys, i, j) }
  decreases max(i, 0) + max(j, 0)

  if i <= 0 or j <= 0 { return Tally { right: 0, mistakes: i + j } }

  var best = best_prompt(sent, keys, i - 1, j).with_mark(:missed)
  best = better(best, best_prompt(sent, keys, i, j - 1).with_mark(:extra))
  if holds_promptly(sent, keys, :right, i - 1, j - 1) {
    best = better(best, best_prompt(sent, keys, i - 1, j - 1).with_mark(:right))
  }

  if holds_promptly(sent, keys, :misread, i - 1, j - 1) {
    best = better(best, best_prompt(sent, keys, i - 1, j - 1).with_mark(:misread))
  }

  if holds_promptly(sent, keys, :run_together, i - 2, j - 1) {
    best = better(best, best_prompt(sent, keys, i - 2, j - 1).with_mark(:run_together))
  }

  if holds_promptly(sent, keys, :split, i - 1, j - 2) {
    best = better(best, best_prompt(sent, keys, i - 1, j - 2).with_mark(:split))
  }

  best
}

// The marks are a best prompt reading, unless they have fewer mistakes than that. Then they have as
// many letters right as any lining-up.
pub spec fn is_best_explanation(sent: [SentLetter], keys: [Keypress], marks: [Mark]) -> Bool {
  prompt = best_prompt(sent, keys, sent.size, keys.size)
  if tally(marks).mistakes < prompt.mistakes {
    tally(marks).right == most_right(sent, keys, sent.size, keys.size)
  } else {
    tally(marks) == prompt and is_prompt(sent, keys, marks)
  }
}

// No prompt reading has more letters right than `best_prompt` says, or as many with fewer mistakes.
pub proof fn none_beats_the_best(
  sent: [SentLetter],
  keys: [Keypress],
  marks: [Mark],
  i: Int,
  j: Int,
) {
  require accounts_for_all(marks, i, j) and is_prompt(sent, keys, marks)
  claim not tally(marks).beats(best_prompt(sent, keys, i, j))

  if marks.last() is some(last) {
    none_beats_the_best(sent, keys, marks[..marks.size - 1], last.letter, last.key)
  }
}

spec fn Reading.tally(self) -> Tally { Tally { right: @right, mistakes: @mistakes } }

// The reading's last verdict is prompt, and what comes before that is a best prompt reading.
spec fn is_possible_promptly(
  sent: [SentLetter],
  keys: [Keypress],
  i: Int,
  j: Int,
  reading: Reading,
) -> Bool {
  (from_i, from_j) = (i - reading.last.letters, j - reading.last.keys)
  holds_promptly(sent, keys, reading.last, from_i, from_j)
    and reading.tally() == best_prompt(sent, keys, from_i, from_j).with_mark(reading.last)
}

spec fn is_best_promptly(
  sent: [SentLetter],
  keys: [Keypress],
  i: Int,
  j: Int,
  reading: Reading,
) -> Bool {
  reading.tally() == best_prompt(sent, keys, i, j)
    and if i > 0 or j > 0 { is_possible_promptly(sent, keys, i, j, reading) }
}

// No prompt reading that ends with this verdict beats this one.
spec fn is_as_good_as(
  sent: [SentLetter],
  keys: [Keypress],
  verdict: Verdict,
  i: Int,
  j: Int,
  reading: Reading,
) -> Bool {
  (from_i, from_j) = (i - verdict.letters, j - verdict.keys)
  if holds_promptly(sent, keys, verdict, from_i, from_j) {
    not best_prompt(sent, keys, from_i, from_j).with_mark(verdict).beats(reading.tally())
  }
}

// At best, one more letter or one more key turns one mistake into a letter that's right.
proof fn improves_slowly(sent: [SentLetter], keys: [Keypress], i: Int, j: Int) {
  require 0 <= i <= sent.size and 0 <= j <= keys.size

  spec best = best_prompt(sent, keys, i, j)
  spec gain = Tally { right: 1, mistakes: -1 }
  claim if i > 0 { not best.beats(best_prompt(sent, keys, i - 1, j).plus(gain)) }
  claim if j > 0 { not best.beats(best_prompt(sent, keys, i, j - 1).plus(gain)) }

  decreases i + j

  if i > 0 { improves_slowly(sent, keys, i - 1, j) }
  if j > 0 { improves_slowly(sent, keys, i, j - 1) }
}

proof fn match_is_best(sent: [SentLetter], keys: [Keypress], i: Int, j: Int) {
  claim if holds_promptly(sent, keys, :right, i - 1, j - 1) {
    best_prompt(sent, keys, i, j) == best_prompt(sent, keys, i - 1, j - 1).with_mark(:right)
  } by {
    improves_slowly(sent, keys, i - 1, j)
    improves_slowly(sent, keys, i, j - 1)
  }
}

proof fn all_were_tried(sent: [SentLetter], keys: [Keypress], i: Int, j: Int, reading: Reading) {
  require is_possible_promptly(sent, keys, i, j, reading)
  require every verdict: Verdict { is_as_good_as(sent, keys, verdict, i, j, reading) }
  claim is_best_promptly(sent, keys, i, j, reading)
}

// A prompt reading can't explain a copy's one mistake by a different one.
proof fn keeps_simple_answers(sent: [SentLetter], keys: [Keypress], marks: [Mark]) {
  require accounts_for_all(marks, sent.size, keys.size) and is_prompt(sent, keys, marks)
  claim if tally(marks).mistakes == 0 { tally(marks).right == sent.size } by {
    pairs_off(sent, keys, marks, sent.size, keys.size)
  }

  claim every missed in 0..sent.size {
    if tally(marks).mistakes <= 1 and misses_only(sent, keys, missed) {
      every mark in marks { forgives(mark, missed) }
    }
  } by {
    keeps_the_miss(sent, keys, marks, keys.size, missed)
  }

  claim every mistake: Mark {
    if tally(marks).mistakes <= 1 and is_only_mistake(sent, keys, mistake) {
      reports_only(marks, mistake)
    }
  } by {
    keeps_the_mistake(sent, keys, marks, sent.size, keys.size, mistake)
  }
}

// With no mistakes, each key is a prompt copy of the letter at its own position.
proof fn pairs_off(sent: [SentLetter], keys: [Keypress], marks: [Mark], i: Int, j: Int) {
  require accounts_for_all(marks, i, j) and is_prompt(sent, keys, marks)
  require tally(marks).mistakes == 0
  claim i == j == tally(marks).right and starts_right(sent, keys, i)
  claim if i > 0 { is_own_letter(sent, keys[i - 1], i - 1) }

  if marks.last() is some(last) {
    pairs_off(sent, keys, marks[..marks.size - 1], last.letter, last.key)
  }
}

// To blame a letter after the missed one, it would have to pair a key with the letter before its
// own.
proof fn keeps_the_miss(sent: [SentLetter], keys: [Keypress], marks: [Mark], j: Int, missed: Int) {
  require accounts_for_all(marks, j + 1, j) and is_prompt(sent, keys, marks)
  require tally(marks).mistakes <= 1 and misses_only(sent, keys, missed) and missed >= 0
  claim every mark in marks { forgives(mark, missed) }

  if marks.last() is some(last) {
    before = marks[..marks.size - 1]
    if last.verdict is :right {
      keeps_the_miss(sent, keys, before, last.key, missed)
    } else {
      pairs_off(sent, keys, before, last.letter, last.key)
    }
  }
}

// None of the mistake's letters can be marked right, so the one wrong mark has to be the mistake.
proof fn keeps_the_mistake(
  sent: [SentLetter],
  keys: [Keypress],
  marks: [Mark],
  i: Int,
  j: Int,
  mistake: Mark,
) {
  require accounts_for_all(marks, i, j) and is_prompt(sent, keys, marks)
  require tally(marks).mistakes <= 1
    and is_only_mistake(sent, keys, mistake)
    and is_after(mistake, i, j)
  claim reports_only(marks, mistake)

  if marks.last() is some(last) {
    before = marks[..marks.size - 1]
    if last.verdict is :right {
      keeps_the_mistake(sent, keys, before, last.letter, last.key, mistake)
    } else {
      pairs_off(sent, keys, before, last.letter, last.key)
    }
  }
}
