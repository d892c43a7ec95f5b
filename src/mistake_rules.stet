// Why a copy's one mistake is never taken for another. None of this is run.
part of marking

// The learner misread one letter, ran two together or split one. They copied all the others, with
// any lag.
pub spec fn is_only_mistake(sent: [SentLetter], keys: [Keypress], mistake: Mark) -> Bool {
  (i, j) = (mistake.letter + mistake.verdict.letters, mistake.key + mistake.verdict.keys)
  mistake.verdict is :misread | :run_together | :split
    and is_true(sent, keys, mistake)
    and mistake.letter == mistake.key
    and starts_right(sent, keys, mistake.letter)
    and sent.size - i == keys.size - j
    and every at in j..keys.size { copies(keys[at], sent[at - j + i]) }
}

pub spec fn reports_only(marks: [Mark], mistake: Mark) -> Bool {
  marks.has(mistake)
    and tally(marks).mistakes == 1
    and every mark in marks { mark == mistake or mark.verdict is :right }
}

// What a reading must cost, going by how many of its letters and keys aren't right.
spec fn is_priced(i: Int, j: Int, reading: Reading) -> Bool {
  wrong = i + j - 2 * reading.right
  if wrong == 0 {
    reading.cost == 0
  } else {
    wrong > 0 and reading.cost >= if wrong == 1 { unpaired_cost } else { misread_cost }
  }
}

// This mistake could be true here, with all before it right and none of its own keys.
spec fn is_first_mistake(
  sent: [SentLetter],
  keys: [Keypress],
  verdict: Verdict,
  i: Int,
  j: Int,
) -> Bool {
  count = i - verdict.letters
  verdict is :misread | :run_together | :split
    and count == j - verdict.keys
    and holds(sent, keys, verdict, count, count)
    and most_right(sent, keys, count, count) == count
    and most_right(sent, keys, i, j) == count
}

spec fn is_preferred(
  sent: [SentLetter],
  keys: [Keypress],
  verdict: Verdict,
  i: Int,
  j: Int,
  reading: Reading,
) -> Bool {
  if is_first_mistake(sent, keys, verdict, i, j) { reading.last == verdict }
}

// Only the reading that ends with a first mistake has that many letters right at so low a cost.
spec fn is_ranked(sent: [SentLetter], keys: [Keypress], i: Int, j: Int, reading: Reading) -> Bool {
  every verdict: Verdict {
    if is_first_mistake(sent, keys, verdict, i, j) {
      count = i - verdict.letters
      limit = if verdict is :misread { 2 * unpaired_cost } else { misread_cost + unpaired_cost }
      reading.right <= count
        and (reading.last == verdict) == (reading.right == count and reading.cost < limit)
    }
  }
}

// Reading from the end, the letters and keys keep in step after the mistake, and then before it.
spec fn is_after(mistake: Mark, i: Int, j: Int) -> Bool {
  i - mistake.verdict.letters == j - mistake.verdict.keys >= mistake.letter
}

spec fn is_before(mistake: Mark, i: Int, j: Int) -> Bool { i == j <= mistake.letter }

spec fn steps_past(mistake: Mark, i: Int, j: Int, mark: Mark) -> Bool {
  (if is_before(mistake, i, j) { mark.verdict is :right })
    and if is_after(mistake, i, j) {
      if ends_at(mistake, i, j) { mark == mistake } else { mark.verdict is :right }
    }
}

proof fn finds_the_mistake(
  sent: [SentLetter],
  keys: [Keypress],
  mistake: Mark,
  i: Int,
  j: Int,
  reading: Reading,
) {
  require is_only_mistake(sent, keys, mistake) and is_best_at_any_lag(sent, keys, i, j, reading)
  require 0 <= i <= sent.size and 0 <= j <= keys.size and i + j > 0
  claim if is_before(mistake, i, j) { reading.last is :right }
  claim if is_after(mistake, i, j) {
    reading.last == if ends_at(mistake, i, j) { mistake.verdict } else { :right }
  }

  all_are_right(sent, keys, mistake.letter)
  gains_nothing(sent, keys, mistake)
}

// None of the mistake's keys could be taken as right instead.
proof fn gains_nothing(sent: [SentLetter], keys: [Keypress], mistake: Mark) {
  require is_only_mistake(sent, keys, mistake)

  spec at = mistake.letter
  claim most_right(sent, keys, at + mistake.verdict.letters, at + mistake.verdict.keys) == at

  all_are_right(sent, keys, at)
}
