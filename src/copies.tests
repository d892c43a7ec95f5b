// Marked copies for other tests to use.
import ./lamp { Millis, Pause, Timing, Transmission }
import ./logbook { Logbook }
import ./marking { Keypress }
import ./morse { Letter }
import ./progress { LetterCount, Progress }
import ./record { Record }
import ./review { Review }

// When a letter's keys come.
pub type Lag = after_letter(Millis) | after_message(Millis)

pub fn transmission_of(text: Str, pause: Pause = 6) -> Transmission {
  message = lamp.parse_message(text) else panic("not a message")
  Transmission.new(message, Timing { short_flash: 250, pause })
}

// `typed` has a word for each letter that's sent, with its keys, or a dot for none. It may stop
// early. So "m . s tq" is a copy of "mist" with a miss and an extra key.
pub fn copied(text: Str, typed: Str, lag: Lag = :after_letter(400), pause: Pause = 6) -> Review {
  transmission = transmission_of(text, pause)
  sent = transmission.letters
  var keys = List<Keypress>()
  for at, word in typed.words().list() {
    if word == "." { continue }

    time = match lag {
      :after_letter(delay) => sent[at].end + delay
      :after_message(delay) => sent[sent.size - 1].end + delay
    }

    for char in word.chars {
      keys.push(Keypress { letter: Letter.from_char(char) else panic("not a letter"), at: time })
    }
  }

  Review.new(transmission, keys)
}

// Ann has seven letters. She takes S for I, and runs T and E together.
pub fn by_ann() -> List<Review> {
  [
    copied("mess tent", "m e i i . n n t"),
    copied("i see mist", "i i e e m i s t"),
    copied("mess tent", "m e s s . n n t"),
    copied("mess tent", "m e s s . n n t"),
  ]
}

// The same Ann, if her fourth copy had earned a star.
pub fn by_ann_with_star() -> List<Review> {
  by_ann()[..3] + [copied("mess tent", "m e s s t e n t")]
}

// The logbook of a scout who started at pause 6, and made these copies.
pub fn logbook_after(letters: LetterCount, made: [Review]) -> Logbook {
  var state = Progress.new(letters, 6), kept = Record.new()
  for marked in made {
    _ = state.apply_score(marked.score())
    kept.add(marked)
  }

  Logbook.new(state, 250, false, kept)
}
