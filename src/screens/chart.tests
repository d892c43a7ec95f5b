// What the chart shows, and the letters that it blinks.
import system { FakeDisk }
import ../copies
import ../delivery { Delivery }
import ../morse { Letter }
import ../progress
import ./learner { Learner }

with Fs, Disk, FileInfo, FileControl = FakeDisk.new(), Delivery = delivery.Tracker.new()

test "the first screen shows the first letters, and nothing flashes until it's asked to" {
  var learner = Learner.new()
  expect learner.sees("E •        T –        A • –") and learner.sees("quit")
  expect learner.watch().is_empty()
}

test "a chart that's too long for the screen scrolls" {
  var learner = Learner.new(26, size: (60, 20))
  expect not learner.sees("Z – – • •")

  for _ in 0..6 { learner.press("\x1b[B") }
  expect learner.sees("Z – – • •")
}

test "every letter that can be sent can be read on the chart" (
  letters: progress.LetterCount,
  columns: u8,
  rows: u8,
) {
  var learner = Learner.new(letters, size: (40 + columns % 60, 14 + rows % 16))
  var seen = ""
  for _ in 0..letters {
    seen.add(learner.frame.text())
    learner.press("\x1b[B")
  }

  for letter in Letter.all[..letters] {
    expect seen.contains("{letter.capital()} {letter.pattern()}")
  }
}

test "the longest name and every weak letter leave room for the lamp and the chart at 40 by 14" {
  typed = each("", "et")
  missed = List.filled(3, copies.copied("abcdefghijklmnopqrstuvwxyz", typed))
  var learner = Learner.returning("wilhelmina-elizabeth", 26, missed, (40, 14))
  Fs.free_bytes = 0
  learner.copy_missing(Letter.all)
  learner.press("\x1b")
  learner.press("t")
  learner.wait(1100ms)
  expect learner.sees("wasn't saved") and learner.sees("WILHELMINA-ELIZABETH")
  title = learner.frame.text().lines()[2..5].join(" ")
  expect Letter.all.all(letter => title.words().has(letter.capital()))
  expect learner.sees("▄████████▄") and learner.sees("▀████████▀")
  expect learner.sees("tab drill A/ET") == (typed == "et")

  for row in Letter.all.chunks(3) {
    expect row.all(letter => learner.sees("{letter.capital()}! {letter.pattern()}"))
    learner.press("\x1b[B")
  }
}

test "a letter's key blinks it, even on a small terminal" {
  var learner = Learner.new(size: each((80, 24), (30, 9)))
  learner.press("a")
  expect learner.watch() == [250ms, 750ms]
  expect learner.sees("A  • –") and not learner.sees("█")
}

test "a letter that hasn't been introduced isn't blinked" {
  var learner = Learner.new()
  learner.press("q")
  expect learner.watch().is_empty()
}
