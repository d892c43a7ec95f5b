// What a learner has been getting wrong lately.
part record_rules

import ./morse { Letter }
import ./review { Review }

const tries_counted = 10
const wrong_when_weak = 3

// One letter that was sent in a marked copy.
pub type Try = right | wrong

pub type Record {
  pub readonly copies: Size,
  tries: [List<Try>; 26],  // Each letter's latest, oldest first.
}
  claim every latest in @tries { latest.size <= 10 }

pub fn Record.new() -> Record {
  claim result.copies == 0 and every letter: Letter { result.tries_of(letter).is_empty() }

  Record { copies: 0, tries: [List<Try>(); 26] }
}

pub fn Record.add(edit self, marked: Review) {
  claim has_added(old self, marked, self)

  @copies += 1
  for letter in Letter.all {
    all = @tries[Int(letter)] + tries_in(marked, letter)
    @tries[Int(letter)] = all.last_items(tries_counted)
  }
}

fn tries_in(marked: Review, letter: Letter) -> List<Try> {
  claim result == tries_among(marked, letter, marked.transmission.letters.size)

  var tries = List<Try>()
  for at, sent in marked.transmission.letters {
    invariant tries == tries_among(marked, letter, at)

    if sent.letter != letter { continue }
    is_right = marked.marks.any(mark => mark.letter == at and mark.verdict is :right)
    tries.push(if is_right { :right } else { :wrong })
  }

  tries
}

pub fn Record.tries_of(self, letter: Letter) -> [Try] { @tries[Int(letter)] }

pub fn Record.times_wrong(self, letter: Letter) -> Size {
  @tries_of(letter).count(outcome => outcome is :wrong)
}

// The weakest comes first.
pub fn Record.weak_letters(self) -> List<Letter> {
  claim every letter: Letter { result.has(letter) == is_weak(self, letter) }
  claim every later in 0..result.size {
    every earlier in 0..later { is_as_weak(self, result[earlier], result[later]) }
  }

  Letter.all
    .filter(letter => @times_wrong(letter) >= wrong_when_weak)
    .sorted_by(letter => (-@times_wrong(letter), Int(letter)))
}

// Whether all that was sent is among this many of the first letters.
pub fn Record.is_within(self, letters: Int) -> Bool {
  Letter.all.all(letter => Int(letter) < letters or @tries_of(letter).is_empty())
}
