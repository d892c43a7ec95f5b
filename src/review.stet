// A copy that has been marked.
import ./lamp { Sent, Transmission }
import ./marking { Keypress, Mark }
import ./morse { Letter }
import ./progress { Score }

pub type Review {
  pub readonly transmission: Transmission,
  pub readonly keys: List<Keypress>,
  pub readonly marks: List<Mark>,
}

pub fn Review.new(take transmission: Transmission, take keys: List<Keypress>) -> Review {
  marks = marking.mark_copy(transmission.letters, keys)
  Review { transmission, keys, marks }
}

pub fn Review.sent_for(self, mark: Mark) -> [Sent] {
  @transmission.letters[mark.letter..mark.letter + mark.verdict.letters]
}

pub fn Review.typed_for(self, mark: Mark) -> List<Letter> {
  @keys[mark.key..mark.key + mark.verdict.keys].map(key => key.letter)
}

pub fn Review.score(self) -> Score {
  mistakes = @marks.filter(mark => mark.verdict is not :right)
  Score {
    right: @marks.size - mistakes.size,
    out_of: @transmission.letters.size + mistakes.count(mark => mark.verdict is :extra),
    fumbled: mistakes.flat_map(mark => @sent_for(mark).map(sent => sent.letter)),
  }
}
