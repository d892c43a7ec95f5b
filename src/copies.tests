// Marked copies for other tests to use.
import ./lamp { Timing, Transmission }
import ./logbook { Logbook }
import ./marking { Keypress }
import ./morse { Letter }
import ./progress { LetterCount, Progress }
import ./record { Record }
import ./review { Review }

// `typed` has a word for each letter that's sent, with the keys that come 400 ms after its end, or
// a dot for none.
pub fn copied(text: Str, typed: Str) -> Review {
  message = lamp.parse_message(text) else panic("not a message")
  transmission = Transmission.new(message, Timing { short_flash: 250, pause: 6 })
  var keys = List<Keypress>()
  for at, word in typed.words().list() {
    for letter in word.char_list().filter_map(char => Letter.from_char(char)) {
      keys.push(Keypress { letter, at: transmission.letters[at].end + 400 })
    }
  }

  Review.new(transmission, keys)
}

// Ann has seven letters. She takes S for I, and runs T and E together.
pub fn by_ann() -> List<Review> {
  [
    copied("mess tent", "m e i i . n n t"),
    copied("i see mist", "i i e e m i s t"),
    copied("mess tent", "m e s s . n n t"),
    copied("mess tent", "m e s s . n n t"),
  ]
}

// The same Ann, if her fourth copy had earned a star.
pub fn by_ann_with_star() -> List<Review> {
  by_ann()[..3] + [copied("mess tent", "m e s s t e n t")]
}

// The logbook of a scout who started at pause 6, and made these copies.
pub fn logbook_after(letters: LetterCount, made: [Review]) -> Logbook {
  var state = Progress.new(letters, 6), kept = Record.new()
  for marked in made {
    _ = state.apply_score(marked.score())
    kept.add(marked)
  }

  Logbook.new(state, 250, false, kept)
}
