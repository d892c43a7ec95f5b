const perfect = Score { right: 8, out_of: 8, fumbled: [] }

test "the second star shortens the pause, and the fourth brings a letter" {
  var progress = Progress.new(3, 12)
  changes = List.filled_by(5, _ => progress.apply_score(perfect))
  expect changes == [:star, :shorter_pause, :star, :new_letter(:n), :star]
  expect progress.known() == [:e, :t, :a, :n] and progress.pause == 11
}

test "good copies lead to the whole alphabet at the standard pause, and stay there" {
  var progress = Progress.new(3, 12)
  changes = List.filled_by(100, _ => progress.apply_score(perfect))
  expect changes[95] == :alphabet_done and changes[96..].all(change => change is :steady)
  expect progress.known() == Letter.all and progress.pause == 3
}

test "once every letter is learned, each good copy shortens the pause" {
  var progress = Progress.new(26, 12)
  for _ in 0..7 { _ = progress.apply_score(perfect) }
  expect progress.pause == 8
}

test "nine in ten earns a star, and under six in ten lengthens the pause" {
  (right, change) =
    each((9, Change.star), (8, Change.steady), (6, Change.steady), (5, Change.longer_pause))
  var progress = Progress.new(5, 7)
  expect progress.apply_score(Score { right, out_of: 10, fumbled: [:e] }) == change
}

test "the pause doesn't grow past the longest" {
  var progress = Progress.new(3, 12)
  expect progress.apply_score(Score { right: 0, out_of: 8, fumbled: [:e] }) == :steady
}

test "there's no star without the newest letter" {
  var progress = Progress.new(5, 7)
  expect progress.apply_score(Score { right: 12, out_of: 13, fumbled: [:i] }) == :steady
}

test "the letters are taught in their order" {
  known = Progress.new(26, 12).known()
  expect known.map(letter => letter.capital()).join("") == "ETANIMSORHDUCLPGWKFBYVJXQZ"
}
