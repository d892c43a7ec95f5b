// A copy that has been marked.
part review_rules

import ./lamp { SentLetter, Transmission }
import ./marking { Keypress, Mark }
import ./morse { Letter }
import ./progress { Score }

pub type Review {
  pub readonly transmission: Transmission,
  pub readonly keys: List<Keypress>,
  pub readonly marks: List<Mark>,
}
  // The marks are those of this message and these keys.
  claim @marks == marking.mark_copy(@transmission.letters, @keys)
  claim marking.accounts_for_all(@marks, @transmission.letters.size, @keys.size)
  claim every mark in @marks { marking.is_true(@transmission.letters, @keys, mark) }
  claim @marks.count(mark => mark.verdict is :right) <= letters_copied(@transmission, @keys)
  claim marking.is_best_explanation(@transmission.letters, @keys, @marks)

pub fn Review.new(take transmission: Transmission, take keys: List<Keypress>) -> Review {
  claim result.transmission == transmission and result.keys == keys

  marks = marking.mark_copy(transmission.letters, keys)
  Review { transmission, keys, marks }
}

pub fn Review.sent_for(self, mark: Mark) -> [SentLetter] {
  @transmission.letters[mark.letter..mark.letter + mark.verdict.letters]
}

pub fn Review.letters_for(self, mark: Mark) -> List<Letter> {
  claim every letter: Letter { result.has(letter) == covers(self, mark, letter) }

  @sent_for(mark).map(sent => sent.letter)
}

pub fn Review.typed_for(self, mark: Mark) -> List<Letter> {
  @keys[mark.key..mark.key + mark.verdict.keys].map(key => key.letter)
}

pub fn Review.score(self) -> Score {
  claim is_score_of(self, result)

  // However the mistakes are explained, a score doesn't flatter a copy, and wrong keys cost points.
  claim result.right <= letters_copied(@transmission, @keys)
  claim result.out_of >= @transmission.letters.size
  claim @keys.size - result.right <= 2 * (result.out_of - result.right)

  // Nor is it harsh. Only a wrong key adds to `out_of`, and a full score fumbles nothing.
  claim result.out_of <= @transmission.letters.size + @keys.size - result.right
  claim if result.right == @transmission.letters.size { result.fumbled.is_empty() }

  proof marks_add_up(@marks, @transmission.letters.size, @keys.size)
  mistakes = @marks.filter(mark => mark.verdict is not :right)
  fumbled = mistakes.flat_map(mark => @letters_for(mark))
  prove every mark in mistakes {
    every letter in @letters_for(mark) { fumbled.has(letter) }
  }

  prove every letter in fumbled {
    any mark in mistakes { @letters_for(mark).has(letter) }
  }

  prove every mark in @marks {
    if mark.verdict is not :right { mistakes.has(mark) }
  }

  prove every letter in fumbled { is_fumbled(self, letter) }
  prove every letter: Letter {
    if is_fumbled(self, letter) { fumbled.has(letter) }
  }

  Score {
    right: @marks.size - mistakes.size,
    out_of: @transmission.letters.size + mistakes.count(mark => mark.verdict is :extra),
    fumbled,
  }
}
