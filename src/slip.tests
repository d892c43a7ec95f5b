expect diagnose(:h, :s) == :lost([3])
expect diagnose(:r, :i) == :lost([1])
expect diagnose(:d, :i) == :lost([0])
expect diagnose(:p, :m) == :lost([0, 3])
expect diagnose(:m, :o) == :added([2])
expect diagnose(:d, :u) == :reversed
expect diagnose(:e, :t) == :misjudged([0])
expect diagnose(:s, :r) == :misjudged([1])
expect diagnose(:s, :o) == :unrelated
expect diagnose(:m, :h) == :unrelated

expect is_joined(:e, :t, :a) and not is_joined(:t, :e, :a)

fn without(code: Str, positions: [Size]) -> Text {
  var kept = ""
  for at, mark in code.char_list() {
    if not positions.has(at) { kept.push_char(mark) }
  }

  kept
}

// Tries every choice of flashes to leave out.
fn can_shrink_to(whole: Str, part: Str) -> Bool {
  positions: List<Size> = [0, 1, 2, 3]
  for choice in 0..16 {
    if without(whole, positions.filter(at => (choice >> at) & 1 == 1)) == part { return true }
  }

  false
}

test "every diagnosis of every pair of letters is true, and no miscount is overlooked" {
  for sent in Letter.all {
    for typed in Letter.all.filter(letter => letter != sent) {
      slip = diagnose(sent, typed)
      expect (slip is :lost(_)) == can_shrink_to(sent.code, typed.code)
      expect (slip is :added(_)) == can_shrink_to(typed.code, sent.code)
      match slip {
        :lost(positions) => expect without(sent.code, positions) == typed.code
        :added(positions) => expect without(typed.code, positions) == sent.code
        :reversed => expect sent.code.bytes.reversed() == typed.code.bytes
        :misjudged(positions) => {
          expect without(sent.code, positions) == without(typed.code, positions)
          expect positions.all(at => sent.code[at] != typed.code[at])
        }
        :unrelated => {}
      }
    }
  }
}
