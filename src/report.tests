import extra/tui { Frame }
import ./lamp { Timing, Transmission }
import ./marking { Keypress }

// The keys all come a second after the last flash.
fn review_of(text: Str, typed: Str) -> Review {
  message = lamp.parse_message(text) else panic("not a message")
  transmission = Transmission.new(message, Timing { short_flash: 250, pause: 3 })
  at = transmission.letters[message.size - 1].end + 1000
  letters = typed.char_list().filter_map(char => Letter.from_char(char))
  Review.new(transmission, letters.map(letter => Keypress { letter, at }))
}

fn render(marked: Review, columns: Size = 80) -> Frame {
  var session = ui.Session.new((columns, 24))
  session.render((edit provider) => with ui.View = edit provider { show(marked, columns) })
}

fn explanations(text: Str, typed: Str) -> Text {
  marked = review_of(text, typed)
  marked.marks.filter_map(mark => explain(marked, mark)).join("\n")
}

test "the copy is lined up below what was sent" {
  expect render(review_of("hot tea", "sotn a")).text().trim_end() == """
    You copied 3 of 6 letters, about 6.5 s behind the lamp.

    sent  H        O      T     T   E  A
          • • • •  – – –  –     – | •  • –
    you   S        O      T     N      A
          • • •                 – •
          ✗1       ✓      ✓     ✗2     ✓

    1 Miscounted: you read H as S, and lost its fourth flash (short).
    2 Run together: you read T and E as N. You saw every flash, but not the pause.
    """
}

test "the flashes that were lost are highlighted, and no others" {
  expect ui.highlighted_text(render(review_of("or", "oi"))).trim() == "–"
  expect ui.highlighted_text(render(review_of("or", "or"))).is_blank()
}

test "a narrow screen gets more lines, and loses no letter" {
  text = render(review_of("the north star", "thenorthstar"), 40).text()
  expect text.count("sent ") == 3 and text.count("✓") == 12
}

test "each kind of mistake has its own words" {
  expect explanations("h", "e")
    == "Miscounted: you read H as E, and lost its second, third and fourth flashes."
  expect explanations("m", "g")
    == "Miscounted: you read M as G, but G's third flash (short) never came."
  expect explanations("s", "r")
    == "Wrong length: you read S as R, and misjudged its second flash (short)."
  expect explanations("a", "n")
    == "Backwards: you read A as N, which has the same flashes in reverse."
  expect explanations("s", "o") == "Misread: you read S as O, which looks quite different."
  expect explanations("a", "et")
    == "Split: you read A as E and T. That dark was too short to end a letter."
  expect explanations("at", "t") == "Missed: you typed nothing for A."
  expect explanations("a", "aq") == "Extra: Q doesn't go with any letter that had been sent."
}

test "any letter read as any other can be shown" {
  for sent in Letter.all {
    for typed in Letter.all {
      expect render(review_of(sent.name, typed.name)).text().contains("✗1") == (sent != typed)
    }
  }
}
