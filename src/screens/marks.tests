// What a marked copy shows and earns, and watching it again.
import ../delivery { Delivery }
import ../lamp
import ../morse { Letter }
import ../progress
import ./learner { Learner }

with Delivery = delivery.Tracker.new()

test "a marked copy goes in the record, and a stopped or held-up message or a replay doesn't" {
  var learner = Learner.new()
  learner.copy_perfectly()
  before = learner.app.record
  expect before.copies == 1 and before.tries_of(:a).has(:right)

  learner.press(" ")
  _ = learner.watch()
  learner.press("\r\rtt")
  learner.press("\x1b")
  learner.press("\rtt")
  learner.suspend()
  expect learner.sees("held up") and learner.app.record == before
}

test "typing every letter over and over earns nothing" {
  var learner = Learner.new()
  learner.press("\r")
  _ = learner.watch()
  learner.press("eta".repeat(13) + "\r")
  expect learner.sees("☆ ☆ ☆ ☆")
}

test "a learner who loses a star to an extra key is told so" {
  var learner = Learner.new()
  learner.press("\r")
  _ = learner.watch()
  learner.press("{learner.message()}t\r")
  expect learner.sees("☆ ☆ ☆ ☆") and learner.sees("8 of 8 letters with 1 extra key")
  expect learner.sees("Extra keys count as wrong")
}

test "the numbers on the screen account for the star" (
  letters: progress.LetterCount,
  seed: u64,
  skips_first: Bool,
  strays: List<Letter>,
) {
  var learner = Learner.new(letters, seed)
  learner.see_newest_letter()
  learner.press("\r")
  _ = learner.watch()
  message = learner.message()
  is_skipped = skips_first and not message.starts_with(learner.app.progress.newest().name)
  copied = if is_skipped { message[1..] } else { message[..] }
  learner.press(copied + strays.first_items(3).map(letter => letter.name).join("") + "\r")

  summary = learner.frame.text().lines().filter(line => line.contains("You copied")).join("")
  numbers = summary.words().filter_map(word => word.to_int())
  (right, sent, extra) = (numbers[0], numbers[1], numbers.get(2) else 0)
  expect learner.sees("★") == (10 * right >= 9 * (sent + extra))
}

test "Z's fourth star ends the alphabet, and messages go on" {
  var learner = Learner.new(26, timing: lamp.Timing { short_flash: 250, pause: 3 })
  learner.see_newest_letter()
  for _ in 0..4 { learner.copy_perfectly() }
  expect learner.sees("You can read the whole alphabet") and learner.sees("★ ★ ★ ★")
  learner.copy_perfectly()
  expect learner.sees("Ready when you are") and learner.sees("★ ★ ★ ★")
}

test "marks that are too long for the screen scroll" {
  var learner = Learner.new(size: (80, 14))
  learner.press("\r")
  last = learner.message().size
  _ = learner.watch()
  learner.press("\r")
  expect not learner.sees("{last} Missed")

  for _ in 0..20 { learner.press("\x1b[B") }
  expect learner.sees("{last} Missed")
}

// ---- Replays

test "a marked message can be watched again with its letters, and isn't marked twice" {
  var learner = Learner.new()
  learner.press("\r")
  message = learner.message()
  flashes = learner.watch()
  learner.press("{message}\r ")
  expect learner.watch() == flashes
  expect learner.frame.text().replace(" ", "").contains(message.upper_ascii())

  learner.press("\r")
  expect learner.sees("You copied") and learner.sees("★ ☆ ☆ ☆")
}

test "Space starts a replay again from its first flash, and Esc goes back to the same marks" {
  var learner = Learner.new()
  learner.press("\r")
  whole_message = learner.glimpses()
  learner.press("{learner.message()}\r")
  marks = learner.frame.text()
  expect learner.sees("You copied") and learner.sees("★ ☆ ☆ ☆")

  learner.press(" ")
  learner.stall_at_change(3, 0s)  // The second flash ends, on time.
  learner.press(" ")
  expect learner.glimpses() == whole_message and whole_message[0] == :dark(1s)

  learner.press(" ")
  learner.wait(1100ms)
  expect learner.sees("████")
  learner.press("\x1b")
  expect learner.frame.text() == marks
}
