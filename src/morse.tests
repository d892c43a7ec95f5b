// The usual decoding tree, row by row. From the root, a short flash goes left and a long one right.
const tree = "??etianmsurwdkgohvf?l?pjbxcyzq"

test "every letter has its International Morse code" {
  expect Letter.all.size == 26
  for letter in Letter.all {
    var node = 1
    for flash in letter.flashes() {
      node = 2 * node + if flash is :long { 1 } else { 0 }
    }

    expect tree[node..node + 1] == letter.name
  }
}

test "a key is a letter in either case, and other keys aren't" {
  expect Letter.from_char('q') == :q and Letter.from_char('Q') == :q
  expect Letter.from_char(each(' ', '7', '.', 'é')) is none
}

expect Letter.r.capital() == "R" and Letter.r.pattern() == "• – •"
