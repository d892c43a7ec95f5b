import ./lamp { Timing }

// The keys all come after the last flash.
fn score_of(text: Str, typed: Str) -> Score {
  message = lamp.parse_message(text) else panic("not a message")
  transmission = Transmission.new(message, Timing { short_flash: 250, pause: 3 })
  at = transmission.letters[message.size - 1].end
  letters = typed.char_list().filter_map(char => Letter.from_char(char))
  Review.new(transmission, letters.map(letter => Keypress { letter, at })).score()
}

test score_of {
  "mist", "mist"  => Score { right: 4, out_of: 4, fumbled: [] }
  "mist", "mst"   => Score { right: 3, out_of: 4, fumbled: [:i] }
  "mist", "miht"  => Score { right: 3, out_of: 4, fumbled: [:s] }
  "mist", "miv"   => Score { right: 2, out_of: 4, fumbled: [:s, :t] }
  "mist", "ttist" => Score { right: 3, out_of: 4, fumbled: [:m] }
  "mist", "miqst" => Score { right: 4, out_of: 5, fumbled: [] }
  "mist", ""      => Score { right: 0, out_of: 4, fumbled: [:m, :i, :s, :t] }
}

test "a learner who keeps up is scored on what they really did, and practices what they lost" {
  message = lamp.parse_message("etna") else panic("not a message")
  transmission = Transmission.new(message, Timing { short_flash: 250, pause: 6 })
  (after_n, after_a) = (transmission.letters[2].end + 400, transmission.letters[3].end + 400)
  keys: List<Keypress> = [
    Keypress { letter: :n, at: after_n },
    Keypress { letter: :e, at: after_a },
    Keypress { letter: :t, at: after_a },
  ]

  score = Review.new(transmission, keys).score()
  expect score == Score { right: 1, out_of: 4, fumbled: [:e, :t, :a] }
}
