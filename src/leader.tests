import ./copies { copied }
import ./progress { LetterCount }
import ./review { Review }

fn summary_of(letters: LetterCount, made: [Review]) -> Text {
  summary(Name.read("ann") else panic("not a name"), copies.logbook_after(letters, made))
}

test "a scout's weak letters and mix-ups are listed below their progress" {
  expect summary_of(7, copies.by_ann()[..3]) == """
    ANN: letters 7, pause 7, stars 0, copies 3
      weak: S 3/6
      mix-ups: S as I 3, TE as N 2
    """
  expect summary_of(7, copies.by_ann()) == """
    ANN: letters 7, pause 7, stars 0, copies 4
      weak: E 3/8, T 3/7, S 3/8
      mix-ups: S as I 3, TE as N 3
    """
}

test "a line with nothing to list is left out" {
  expect summary_of(4, []) == "ANN: letters 4, pause 6, stars 0, copies 0"
  expect summary_of(12, List.filled(3, copied("hut", ". u t")))
    == "ANN: letters 12, pause 6, stars 0, copies 3\n  weak: H 3/3"
  expect summary_of(3, List.filled(2, copied("tea", "t e et")))
    == "ANN: letters 3, pause 6, stars 0, copies 2\n  mix-ups: A as ET 2"
}
