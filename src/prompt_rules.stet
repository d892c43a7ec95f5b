// What a prompt reading is, and when a copy is marked by one. None of this is run.
part of marking

// Letter i is the last that had begun when the key came.
spec fn is_own_letter(sent: [Sent], key: Keypress, i: Int) -> Bool {
  0 <= i < sent.size
    and sent[i].start <= key.at
    and every later in i + 1..sent.size { key.at < sent[later].start }
}

// The verdict is true of the letters from position i and the keys from position j. Unless it's for
// an extra key, its last letter is the own letter of each of its keys.
spec fn holds_promptly(sent: [Sent], keys: [Keypress], verdict: Verdict, i: Int, j: Int) -> Bool {
  holds(sent, keys, verdict, i, j) and match verdict {
    :right | :misread => is_own_letter(sent, keys[j], i)
    :run_together => is_own_letter(sent, keys[j], i + 1)
    :split => is_own_letter(sent, keys[j], i) and is_own_letter(sent, keys[j + 1], i)
    :extra | :missed => true
  }
}

spec fn is_prompt(sent: [Sent], keys: [Keypress], marks: [Mark]) -> Bool {
  every mark in marks {
    holds_promptly(sent, keys, mark.verdict, mark.letter, mark.key)
  }
}

spec data Tally { right: Int, mistakes: Int }

spec fn tally(marks: [Mark]) -> Tally {
  Tally {
    right: marks.count(mark => mark.verdict is :right),
    mistakes: marks.count(mark => mark.verdict is not :right),
  }
}

spec fn Tally.with_mark(self, verdict: Verdict) -> Tally {
  if verdict is :right {
    Tally { ..self, right: @right + 1 }
  } else {
    Tally { ..self, mistakes: @mistakes + 1 }
  }
}

spec fn Tally.beats(self, other: Tally) -> Bool {
  @right > other.right or (@right == other.right and @mistakes < other.mistakes)
}

spec fn better(first: Tally, second: Tally) -> Tally {
  if second.beats(first) { second } else { first }
}

// The tally of the best prompt reading of the first i letters and the first j keys.
spec fn best_prompt(sent: [Sent], keys: [Keypress], i: Int, j: Int) -> Tally {
  decreases max(i, 0) + max(j, 0)

  if i <= 0 or j <= 0 { return Tally { right: 0, mistakes: i + j } }

  var best = best_prompt(sent, keys, i - 1, j).with_mark(:missed)
  best = better(best, best_prompt(sent, keys, i, j - 1).with_mark(:extra))
  if holds_promptly(sent, keys, :right, i - 1, j - 1) {
    best = better(best, best_prompt(sent, keys, i - 1, j - 1).with_mark(:right))
  }

  if holds_promptly(sent, keys, :misread, i - 1, j - 1) {
    best = better(best, best_prompt(sent, keys, i - 1, j - 1).with_mark(:misread))
  }

  if holds_promptly(sent, keys, :run_together, i - 2, j - 1) {
    best = better(best, best_prompt(sent, keys, i - 2, j - 1).with_mark(:run_together))
  }

  if holds_promptly(sent, keys, :split, i - 1, j - 2) {
    best = better(best, best_prompt(sent, keys, i - 1, j - 2).with_mark(:split))
  }

  best
}

// The marks are a best prompt reading, unless they have fewer mistakes than that. Then they have as
// many letters right as any lining-up.
pub spec fn is_best_explanation(sent: [Sent], keys: [Keypress], marks: [Mark]) -> Bool {
  prompt = best_prompt(sent, keys, sent.size, keys.size)
  if tally(marks).mistakes < prompt.mistakes {
    tally(marks).right == most_right(sent, keys, sent.size, keys.size)
  } else {
    tally(marks) == prompt and is_prompt(sent, keys, marks)
  }
}

// No prompt reading has more letters right than `best_prompt` says, or as many with fewer mistakes.
pub proof fn none_beats_the_best(sent: [Sent], keys: [Keypress], marks: [Mark], i: Int, j: Int) {
  require accounts_for_all(marks, i, j) and is_prompt(sent, keys, marks)
  claim not tally(marks).beats(best_prompt(sent, keys, i, j))

  if marks.last() is some(last) {
    none_beats_the_best(sent, keys, marks[..marks.size - 1], last.letter, last.key)
  }
}
