// Draws the lamp once for each short flash's time, from the first flash to the last.
fn strip(text: Str, timing: Timing) -> Text {
  transmission = Transmission.new(parse_message(text) else panic("not a message"), timing)
  var time = lead_in, drawn = ""
  while transmission.next_change(time) is not none {
    drawn.add(if transmission.is_lit(time) { "#" } else { "." })
    time += timing.short_flash
  }

  drawn
}

test "at the shortest pause, the timing is standard Morse at any speed" (short_flash: ShortFlash) {
  expect strip("an it", Timing { short_flash, pause: 3 }) == "#.###...###.#.......#.#...###"
}

test "a longer pause stretches the dark between letters and words, and nothing else" {
  expect strip("an e", Timing { short_flash: 250, pause: 6 }) == "#.###......###.#..............#"
}

test "the lamp changes just when it says that it will" (message: List<Symbol>, timing: Timing) {
  transmission = Transmission.new(message.first_items(20), timing)
  var time = 0, changes = 0
  while transmission.next_change(time) is some(next) {
    expect transmission.is_lit(next - 1) == transmission.is_lit(time)
    expect transmission.is_lit(next) != transmission.is_lit(time)
    time = next
    changes += 1
  }

  expect not transmission.is_lit(0) and not transmission.is_lit(time)
  expect changes == 2 * message.first_items(20).sum(symbol => symbol.letter.code.size)
}

test "the first letter of each word starts it, and no other does" {
  message = parse_message(" Tea  at\nten ") else panic("not a message")
  expect message.map(symbol => if symbol.starts_word { "^" } else { "." }).join("") == "^..^.^.."
}

expect parse_message("tent 7") is none
