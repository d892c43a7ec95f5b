// Matches the keys that were typed to the letters that were sent.
//
// It reads the copy twice, as if the learner kept up and as if they might be any way behind. The
// first reading is taken unless the second has fewer mistakes.
part marking_rules, mistake_rules, prompt_rules

import ./lamp { Millis, SentLetter }
import ./morse { Letter }
import ./slip

pub data Keypress { letter: Letter, at: Millis }

// The columns say how many letters and keys a verdict accounts for.
pub table Verdict | letters: Size | keys: Size {
  right           | 1             | 1
  misread         | 1             | 1
  run_together    | 2             | 1
  split           | 1             | 2
  extra           | 0             | 1
  missed          | 1             | 0
}

// A verdict on the letters and the keys that begin at these positions.
pub data Mark { verdict: Verdict, letter: Size, key: Size }

// Which letters a key may be marked against.
type Pace =
  | prompt   // Only its own letter, which is the last that had begun when it came.
  | any_lag  // Any letter that had begun.

// A way to line up the first few letters with the first few keys, and the last verdict in it.
data Reading { right: Int, mistakes: Int, cost: Int, last: Verdict }

// A cost says how unlikely a mistake is. Even with the most that lag can add, a misread letter
// costs less than a missed letter and an extra key, and two letters that ran together cost less
// than one that was miscounted and one that was missed.
const unpaired_cost = 100
const wrong_pause_cost = 60
const misread_cost = 40
const wrong_flash_cost = 20
const unrelated_cost = 120
const max_lag_cost = 70
const lag_per_cost: Millis = 50

pub fn mark_copy(sent: [SentLetter], keys: [Keypress]) -> List<Mark> {
  claim is_best_explanation(sent, keys, result)
  claim tally(result).mistakes <= tally(mark_at_pace(sent, keys, :any_lag)).mistakes
  claim accounts_for_all(result, sent.size, keys.size)
  claim every mark in result { is_true(sent, keys, mark) }
  claim tally(result).right <= most_right(sent, keys, sent.size, keys.size)
  claim if is_perfect(sent, keys) { tally(result) == Tally { right: sent.size, mistakes: 0 } }
  claim every missed in 0..sent.size {
    if misses_only(sent, keys, missed) {
      every mark in result { forgives(mark, missed) }
    }
  }

  claim every mistake: Mark {
    if is_only_mistake(sent, keys, mistake) { reports_only(result, mistake) }
  }

  prompt = mark_at_pace(sent, keys, :prompt)
  lagging = mark_at_pace(sent, keys, :any_lag)
  proof if is_perfect(sent, keys) { all_are_right(sent, keys, sent.size) }
  proof keeps_simple_answers(sent, keys, prompt)
  if count_mistakes(prompt) <= count_mistakes(lagging) { prompt } else { lagging }
}

fn count_mistakes(marks: [Mark]) -> Size { marks.count(mark => mark.verdict is not :right) }

fn mark_at_pace(sent: [SentLetter], keys: [Keypress], pace: Pace) -> List<Mark> {
  claim is_best_at_pace(sent, keys, pace, result)

  // The letters that are right show how far behind the learner was, which helps to place the rest.
  draft = line_up(sent, keys, pace, 0)
  line_up(sent, keys, pace, usual_lag(sent, keys, draft) else return draft)
}

// Returns the median time from the end of a letter to its key, over the letters that are right.
pub fn usual_lag(sent: [SentLetter], keys: [Keypress], marks: [Mark]) -> Millis? {
  lags = marks.filter(mark => mark.verdict is :right).map(mark => lag(sent, keys, mark)).sorted()
  lags.get(lags.size / 2)
}

fn lag(sent: [SentLetter], keys: [Keypress], mark: Mark) -> Millis {
  keys[mark.key + mark.verdict.keys - 1].at - sent[mark.letter + mark.verdict.letters - 1].end
}

fn line_up(sent: [SentLetter], keys: [Keypress], pace: Pace, expected_lag: Millis) -> List<Mark> {
  claim is_best_at_pace(sent, keys, pace, result)

  best = best_readings(sent, keys, pace, expected_lag)
  var marks = List<Mark>(), i = sent.size, j = keys.size
  while i > 0 or j > 0 {
    invariant if marks.last() is some(last) {
      last.letter == i and last.key == j and ends_at(marks[0], sent.size, keys.size)
    } else {
      i == sent.size and j == keys.size
    }

    invariant every at in 1..marks.size {
      ends_at(marks[at], marks[at - 1].letter, marks[at - 1].key)
    }

    invariant every mark in marks { is_true(sent, keys, mark) }
    invariant if pace is :prompt {
      is_prompt(sent, keys, marks)
        and tally(marks).plus(best_prompt(sent, keys, i, j))
          == best_prompt(sent, keys, sent.size, keys.size)
    } else {
      tally(marks).right + most_right(sent, keys, i, j)
        == most_right(sent, keys, sent.size, keys.size)
    }

    invariant if pace is :any_lag and is_perfect(sent, keys) {
      i == j and tally(marks).mistakes == 0
    }

    invariant every missed in 0..sent.size {
      if pace is :any_lag and misses_only(sent, keys, missed) {
        is_in_step(i, j, missed)
          and tally(marks).mistakes == j + 1 - i
          and every mark in marks { forgives(mark, missed) }
      }
    }

    invariant every mistake: Mark {
      if pace is :any_lag and is_only_mistake(sent, keys, mistake) {
        (is_before(mistake, i, j) and reports_only(marks, mistake))
          or (is_after(mistake, i, j) and every mark in marks { mark.verdict is :right })
      }
    }

    mark = mark_ending_at(best[i][j].last, i, j)
    prove every mistake: Mark {
      if pace is :any_lag and is_only_mistake(sent, keys, mistake) {
        steps_past(mistake, i, j, mark)
      }
    } by {
      finds_the_mistake(sent, keys, mistake, i, j, best[i][j])
    }

    prove every missed in 0..sent.size {
      if pace is :any_lag and misses_only(sent, keys, missed) and is_in_step(i, j, missed) {
        forgives(mark, missed) and is_in_step(mark.letter, mark.key, missed)
      }
    } by {
      stays_in_step(sent, keys, missed, i, j, best[i][j])
    }

    marks.push(mark)
    (i, j) = (mark.letter, mark.key)
  }

  marks.reversed()
}

// Row i and column j have the best reading of the first i letters and the first j keys.
fn best_readings(
  sent: [SentLetter],
  keys: [Keypress],
  pace: Pace,
  expected_lag: Millis,
) -> List<List<Reading>> {
  claim result.size == sent.size + 1
  claim every i, row in result {
    row.size == keys.size + 1 and is_best_row(sent, keys, pace, i, row)
  }

  var best = List<List<Reading>>()
  for i in 0..sent.size + 1 {
    invariant best.size == i

    var row = List<Reading>()
    for j in 0..keys.size + 1 {
      invariant row.size == j and is_best_row(sent, keys, pace, i, row)

      row.push(best_reading(sent, keys, pace, expected_lag, best, row))
    }

    best.push(row)
  }

  best
}

// Works out the next entry of `row`, which follows the finished rows in `best`.
fn best_reading(
  sent: [SentLetter],
  keys: [Keypress],
  pace: Pace,
  expected_lag: Millis,
  best: [List<Reading>],
  row: [Reading],
) -> Reading {
  proved require best.size <= sent.size and row.size <= keys.size
  proved require every at, above in best {
    above.size == keys.size + 1 and is_best_row(sent, keys, pace, at, above)
  }

  proved require is_best_row(sent, keys, pace, best.size, row)
  claim is_best(sent, keys, pace, best.size, row.size, result)

  (i, j) = (best.size, row.size)
  if i == 0 {
    return Reading { right: 0, mistakes: j, cost: j * unpaired_cost, last: :extra }
  }

  proof grows_slowly(sent, keys, i - 1, j)
  proof grows_slowly(sent, keys, i, max(j - 1, 0))
  proof match_is_best(sent, keys, i, j)

  // Taking a match never loses one elsewhere. And since the marks are read off from the end, when
  // one of a double letter is missed, the blame falls on the first and never on what follows it.
  if can_end_with(sent, keys, pace, :right, i, j) {
    before = best[i - 1][j - 1]
    return Reading { ..before, right: before.right + 1, last: :right }
  }

  var chosen = Reading {
    right: best[i - 1][j].right,
    mistakes: best[i - 1][j].mistakes + 1,
    cost: best[i - 1][j].cost + unpaired_cost,
    last: :missed,
  }

  for tried, verdict in [Verdict.extra, :split, :run_together, :misread] {
    spec verdicts = [Verdict.extra, :split, :run_together, :misread]

    invariant chosen.last is not :right
    invariant if pace is :prompt {
      is_possible_promptly(sent, keys, i, j, chosen)
        and is_as_good_as(sent, keys, :missed, i, j, chosen)
        and every at in 0..tried { is_as_good_as(sent, keys, verdicts[at], i, j, chosen) }
    }

    // It's as good as missing the last letter, and then as good as an extra key too.
    invariant if pace is :any_lag {
      is_possible(sent, keys, i, j, chosen)
        and chosen.right >= most_right(sent, keys, i - 1, j)
        and (if tried > 0 { chosen.right >= most_right(sent, keys, i, j - 1) })
        and is_priced(i, j, chosen)
        and is_ranked(sent, keys, i, j, chosen)
        and every at in 0..tried { is_preferred(sent, keys, verdicts[at], i, j, chosen) }
    }

    if not can_end_with(sent, keys, pace, verdict, i, j) { continue }

    mark = mark_ending_at(verdict, i, j)
    before = if mark.letter == i { row[mark.key] } else { best[mark.letter][mark.key] }
    cost = before.cost + cost_of(sent, keys, mark, expected_lag)
    reading = Reading { right: before.right, mistakes: before.mistakes + 1, cost, last: verdict }
    prove if pace is :any_lag { is_ranked(sent, keys, i, j, reading) }

    // In a tie with a miss, a key that came after the letter began is the later mistake. So of two
    // letters that are swapped, the blame falls on the first and never on what follows it.
    wins_tie = verdict is :extra and keys[j - 1].at >= sent[i - 1].start
    if reading.is_better(chosen, pace, wins_tie) { chosen = reading }
  }

  proof if pace is :prompt { all_were_tried(sent, keys, i, j, chosen) }
  chosen
}

// The most letters right come first, and then for a prompt reading the fewest mistakes. After that
// it's the likeliest mistakes, going by the flashes and by how far behind the learner was.
fn Reading.is_better(self, other: Reading, pace: Pace, wins_tie: Bool) -> Bool {
  if @right != other.right { return @right > other.right }
  if pace is :prompt and @mistakes != other.mistakes { return @mistakes < other.mistakes }
  @cost < other.cost or (@cost == other.cost and wins_tie)
}

fn mark_ending_at(verdict: Verdict, i: Size, j: Size) -> Mark {
  Mark { verdict, letter: i - verdict.letters, key: j - verdict.keys }
}

// Whether this verdict could be true of the last of the first i letters and j keys. A key can't
// come before its letter has begun.
fn can_end_with(
  sent: [SentLetter],
  keys: [Keypress],
  pace: Pace,
  verdict: Verdict,
  i: Size,
  j: Size,
) -> Bool {
  proved require i <= sent.size and j <= keys.size
  claim result == match pace {
    :prompt => holds_promptly(sent, keys, verdict, i - verdict.letters, j - verdict.keys)
    :any_lag => holds(sent, keys, verdict, i - verdict.letters, j - verdict.keys)
  }

  if i < verdict.letters or j < verdict.keys { return false }
  if verdict is :missed | :extra { return true }

  last = sent[i - 1]
  key = keys[j - verdict.keys]
  if key.at < last.start { return false }
  if pace is :prompt and keys[j - verdict.keys..j].any(typed => own_letter(sent, typed) != i - 1) {
    return false
  }

  match verdict {
    :right => key.letter == last.letter
    :misread => key.letter != last.letter
    :run_together =>
      not last.starts_word and slip.is_joined(sent[i - 2].letter, last.letter, key.letter)
    :split => slip.is_joined(key.letter, keys[j - 1].letter, last.letter)
    :missed | :extra => true
  }
}

fn own_letter(sent: [SentLetter], key: Keypress) -> Size? {
  sent.find_last_where(letter => letter.start <= key.at)
}

fn cost_of(sent: [SentLetter], keys: [Keypress], mark: Mark, expected_lag: Millis) -> Int {
  claim match mark.verdict {
    :right => result == 0
    :missed | :extra => result == unpaired_cost
    :run_together | :split => misread_cost <= result < misread_cost + unpaired_cost
    :misread => misread_cost <= result < 2 * unpaired_cost
  }

  cost = match mark.verdict {
    :right => return 0
    :missed | :extra => return unpaired_cost
    :run_together | :split => wrong_pause_cost
    :misread => match slip.diagnose(sent[mark.letter].letter, keys[mark.key].letter) {
      :lost(flashes) | :added(flashes) | :misjudged(flashes) =>
        misread_cost + wrong_flash_cost * flashes.size
      :reversed => misread_cost + wrong_flash_cost
      :unrelated => unrelated_cost
    }
  }

  cost + min((lag(sent, keys, mark) - expected_lag).abs() / lag_per_cost, max_lag_cost)
}
