// What a marked copy scores. None of this is run.
part of review

// The most letters that these keys could be said to copy, in order.
pub spec fn letters_copied(transmission: Transmission, keys: [Keypress]) -> Int {
  marking.most_right(transmission.letters, keys, transmission.letters.size, keys.size)
}

// The score is the letters that are right, out of those sent plus any extra keys.
pub spec fn is_score_of(marked: Review, score: Score) -> Bool {
  sent = marked.transmission.letters
  score.right == marked.marks.count(mark => mark.verdict is :right)
    and score.out_of == sent.size + marked.marks.count(mark => mark.verdict is :extra)
    and every letter: Letter { score.fumbled.has(letter) == is_fumbled(marked, letter) }
}

// Somewhere in the message, this letter is in a mark that isn't right.
pub spec fn is_fumbled(marked: Review, letter: Letter) -> Bool {
  any mark in marked.marks { mark.verdict is not :right and covers(marked, mark, letter) }
}

pub spec fn covers(marked: Review, mark: Mark, letter: Letter) -> Bool {
  opaque
  any at, sent in marked.transmission.letters {
    mark.letter <= at < mark.letter + mark.verdict.letters and sent.letter == letter
  }
}

// Each mistake costs at least one point, and has at most two keys.
proof fn marks_add_up(marks: [Mark], letters: Int, keys: Int) {
  require marking.accounts_for_all(marks, letters, keys)

  spec right = marks.count(mark => mark.verdict is :right)
  spec extra = marks.count(mark => mark.verdict is :extra)
  claim right <= letters and extra <= keys - right <= 2 * (letters + extra - right)
  claim if right == letters {
    every mark in marks { mark.verdict is :right | :extra }
  }

  if marks.last() is some(last) { marks_add_up(marks[..marks.size - 1], last.letter, last.key) }
}
