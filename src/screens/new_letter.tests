// A new letter is blinked to its end before the next message. holding_up.tests has the blinks that
// are held up.
import ../delivery { Delivery }
import ../morse { Letter }
import ../progress
import ./learner { Learner, learner_with_new_letter }

with Delivery = delivery.Tracker.new()

test "a new letter is shown and blinked before any message has it" {
  var learner = learner_with_new_letter()
  expect learner.sees("a new letter: N  – •")
  learner.expect_blink_then_message()
}

test "going to the chart with Esc doesn't skip a new letter's blink" {
  var learner = learner_with_new_letter()
  learner.press("\x1b")
  expect learner.sees("N – •") and learner.sees("Press Enter to see your new letter, N")
  expect learner.watch().is_empty()
  learner.expect_blink_then_message()
}

test "pressing Enter twice doesn't skip a new letter's blink" {
  var learner = learner_with_new_letter()
  learner.press("\r\r")
  expect learner.sees("This is your new letter, N") and learner.watch() == [750ms, 250ms]
}

test "a new letter can be blinked by its own key" {
  var learner = learner_with_new_letter()
  learner.press("\x1b")
  learner.press("n")
  expect learner.watch() == [750ms, 250ms]
  learner.press("\r")
  expect learner.app.stage is :copying(:ordinary, _)
}

test "a new letter is blinked again if another letter cut it short" {
  var learner = learner_with_new_letter()
  learner.press("\ra")
  expect learner.watch() == [250ms, 750ms]
  learner.expect_blink_then_message()
}

test "watching the last message again doesn't stand in for a new letter's blink" {
  var learner = learner_with_new_letter()
  learner.press(" ")
  expect not learner.watch().is_empty()
  learner.press("\r")
  learner.expect_blink_then_message()
}

// ---- Starting afresh

test "a run that starts with four letters blinks N, to its end, before its first message" {
  var learner = Learner.new(4)
  if each(false, true) {
    learner.press("\re")  // E cuts the first blink short.
    expect learner.watch() == [250ms]
  }

  learner.expect_blink_then_message()
}

test "a run's first Enter blinks its newest letter, unless it has only three" {
  letters: progress.LetterCount = each(3..27)
  var learner = Learner.new(letters)
  expect learner.watch().is_empty()

  if letters > 3 {
    newest = Letter.all[letters - 1]
    learner.press("\r")
    expect learner.sees("This is your new letter, {newest.capital()}")
    expect learner.watch() == newest.code.bytes.map(mark => if mark == '-' { 750ms } else { 250ms })
  }

  learner.press("\r")
  expect learner.app.stage is :copying(:ordinary, _)
}
