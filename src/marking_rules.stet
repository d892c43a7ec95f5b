// What it means for a copy to be marked fairly, and why it is. None of this is run.
part of marking

// Every letter and every key has exactly one mark, and the marks are in order.
pub spec fn accounts_for_all(marks: [Mark], letters: Int, keys: Int) -> Bool {
  last = marks.last() else return letters == 0 and keys == 0
  marks[0].letter == 0
    and marks[0].key == 0
    and ends_at(last, letters, keys)
    and every at in 1..marks.size { ends_at(marks[at - 1], marks[at].letter, marks[at].key) }
}

spec fn ends_at(mark: Mark, letter: Int, key: Int) -> Bool {
  mark.letter + mark.verdict.letters == letter and mark.key + mark.verdict.keys == key
}

pub spec fn is_true(sent: [SentLetter], keys: [Keypress], mark: Mark) -> Bool {
  holds(sent, keys, mark.verdict, mark.letter, mark.key)
}

// What each verdict says about the letters from position i, and the keys from position j.
spec fn holds(sent: [SentLetter], keys: [Keypress], verdict: Verdict, i: Int, j: Int) -> Bool {
  0 <= i
    and i + verdict.letters <= sent.size
    and 0 <= j
    and j + verdict.keys <= keys.size
    and match verdict {
      :right => copies(keys[j], sent[i])
      :misread => keys[j].letter != sent[i].letter and keys[j].at >= sent[i].start
      :run_together => keys[j].letter.flashes()
          == sent[i].letter.flashes() + sent[i + 1].letter.flashes()
        and keys[j].at >= sent[i + 1].start
        and not sent[i + 1].starts_word
      :split => keys[j].letter.flashes() + keys[j + 1].letter.flashes() == sent[i].letter.flashes()
        and keys[j].at >= sent[i].start
      :extra | :missed => true
    }
}

spec fn copies(key: Keypress, sent: SentLetter) -> Bool {
  key.letter == sent.letter and key.at >= sent.start
}

// The most of the first i letters that the first j keys could be said to copy, in order. This is
// the length of their longest common subsequence.
pub spec fn most_right(sent: [SentLetter], keys: [Keypress], i: Int, j: Int) -> Int {
  claim 0 <= result <= max(min(i, j), 0)
  decreases max(i, 0) + max(j, 0)

  if i <= 0 or j <= 0 or i > sent.size or j > keys.size { return 0 }
  paired = most_right(sent, keys, i - 1, j - 1)
    + if copies(keys[j - 1], sent[i - 1]) { 1 } else { 0 }
  max(paired, max(most_right(sent, keys, i - 1, j), most_right(sent, keys, i, j - 1)))
}

// The learner copied every letter but the one at `missed`, with any lag.
pub spec fn misses_only(sent: [SentLetter], keys: [Keypress], missed: Int) -> Bool {
  keys.size + 1 == sent.size and every at, key in keys {
    copies(key, sent[if at < missed { at } else { at + 1 }])
  }
}

// No key is marked wrong, and nor is any letter after the missed one.
pub spec fn forgives(mark: Mark, missed: Int) -> Bool {
  mark.verdict is :right or (mark.verdict is :missed and mark.letter <= missed)
}

// The reading's last verdict is true, and what comes before that has as many letters right as it
// can.
spec fn is_possible(
  sent: [SentLetter],
  keys: [Keypress],
  i: Int,
  j: Int,
  reading: Reading,
) -> Bool {
  (from_i, from_j) = (i - reading.last.letters, j - reading.last.keys)
  gained = if reading.last is :right { 1 } else { 0 }
  holds(sent, keys, reading.last, from_i, from_j)
    and reading.right == most_right(sent, keys, from_i, from_j) + gained
}

spec fn is_best_at_any_lag(
  sent: [SentLetter],
  keys: [Keypress],
  i: Int,
  j: Int,
  reading: Reading,
) -> Bool {
  reading.right == most_right(sent, keys, i, j)
    and (if i > 0 or j > 0 { is_possible(sent, keys, i, j, reading) })
    and (reading.last is :right) == holds(sent, keys, :right, i - 1, j - 1)
    and is_priced(i, j, reading)
    and is_preferred(sent, keys, :misread, i, j, reading)
    and is_preferred(sent, keys, :run_together, i, j, reading)
    and is_preferred(sent, keys, :split, i, j, reading)
}

spec fn is_best(
  sent: [SentLetter],
  keys: [Keypress],
  pace: Pace,
  i: Int,
  j: Int,
  reading: Reading,
) -> Bool {
  match pace {
    :prompt => is_best_promptly(sent, keys, i, j, reading)
    :any_lag => is_best_at_any_lag(sent, keys, i, j, reading)
  }
}

spec fn is_best_row(
  sent: [SentLetter],
  keys: [Keypress],
  pace: Pace,
  i: Int,
  row: [Reading],
) -> Bool {
  every j, reading in row { is_best(sent, keys, pace, i, j, reading) }
}

// What's known of each of a copy's two markings, before one is chosen.
spec fn is_best_at_pace(sent: [SentLetter], keys: [Keypress], pace: Pace, marks: [Mark]) -> Bool {
  accounts_for_all(marks, sent.size, keys.size)
    and (every mark in marks { is_true(sent, keys, mark) })
    and match pace {
      :prompt => is_prompt(sent, keys, marks)
        and tally(marks) == best_prompt(sent, keys, sent.size, keys.size)
      :any_lag => tally(marks).right == most_right(sent, keys, sent.size, keys.size)
        and gives_simple_answers(sent, keys, marks)
    }
}

// If the copy is perfect, or has just one mistake, that's what the marks say.
spec fn gives_simple_answers(sent: [SentLetter], keys: [Keypress], marks: [Mark]) -> Bool {
  (if is_perfect(sent, keys) { tally(marks).mistakes == 0 })
    and (every missed in 0..sent.size {
      if misses_only(sent, keys, missed) {
        tally(marks).mistakes == 1 and every mark in marks { forgives(mark, missed) }
      }
    })
    and every mistake: Mark {
      if is_only_mistake(sent, keys, mistake) { reports_only(marks, mistake) }
    }
}

// One more letter, or one more key, adds no more than one letter that's right.
proof fn grows_slowly(sent: [SentLetter], keys: [Keypress], i: Int, j: Int) {
  require 0 <= i <= sent.size and 0 <= j <= keys.size
  claim if i > 0 {
    0 <= most_right(sent, keys, i, j) - most_right(sent, keys, i - 1, j) <= 1
  }

  claim if j > 0 {
    0 <= most_right(sent, keys, i, j) - most_right(sent, keys, i, j - 1) <= 1
  }

  decreases i + j

  if i > 0 { grows_slowly(sent, keys, i - 1, j) }
  if j > 0 { grows_slowly(sent, keys, i, j - 1) }
}

// Reading from the end, the keys are one behind the letters until the miss has been marked.
spec fn is_in_step(i: Int, j: Int, missed: Int) -> Bool { i == j + 1 or (i == j and j <= missed) }

proof fn stays_in_step(
  sent: [SentLetter],
  keys: [Keypress],
  missed: Int,
  i: Int,
  j: Int,
  reading: Reading,
) {
  require misses_only(sent, keys, missed) and is_in_step(i, j, missed) and missed >= 0
  require 0 < i <= sent.size
    and 0 <= j <= keys.size
    and is_best_at_any_lag(sent, keys, i, j, reading)
  claim reading.last is :right or (reading.last is :missed and i - 1 <= missed)
  claim is_in_step(i - reading.last.letters, j - reading.last.keys, missed)

  if j <= missed { all_are_right(sent, keys, j) }
}

// The first `count` keys copy the first `count` letters, one for one.
pub spec fn starts_right(sent: [SentLetter], keys: [Keypress], count: Int) -> Bool {
  0 <= count <= min(sent.size, keys.size) and every at in 0..count { copies(keys[at], sent[at]) }
}

pub spec fn is_perfect(sent: [SentLetter], keys: [Keypress]) -> Bool {
  keys.size == sent.size and starts_right(sent, keys, keys.size)
}

pub proof fn all_are_right(sent: [SentLetter], keys: [Keypress], count: Int) {
  require starts_right(sent, keys, count)
  claim most_right(sent, keys, count, count) == count

  if count > 0 { all_are_right(sent, keys, count - 1) }
}
