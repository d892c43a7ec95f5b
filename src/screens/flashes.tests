// The lamp on the screen keeps to its schedule.
import ../delivery { Delivery }
import ../lamp
import ../marking { Keypress }
import ../morse { Letter }
import ../progress
import ./learner { Glimpse, Learner }

with Delivery = delivery.Tracker.new()

test "a message is blinked without giving it away, and marked at Enter" {
  var learner = Learner.new()
  learner.press("\r")
  message = learner.message()
  code = message.char_list()
    .filter_map(char => Letter.from_char(char))
    .flat_map(letter => letter.flashes())
  expect learner.watch() == code.map(flash => if flash is :long { 750ms } else { 250ms })
  expect learner.sees("press Enter") and not learner.sees("•") and not learner.sees("–")

  learner.press("{message}\r")
  expect learner.sees("You copied {message.size} of {message.size}") and learner.sees("★ ☆ ☆ ☆")
}

test "the screen shows every flash and every dark of a message for its time" (
  letters: progress.LetterCount,
  seed: u64,
  timing: lamp.Timing,
) {
  var learner = Learner.new(letters, seed, timing: timing)
  learner.see_newest_letter()
  learner.press("\r")
  short = Duration.from_ms(timing.short_flash)
  word_pause = Duration.from_ms(timing.short_flash * timing.pause * 7 / 3)
  var expected = List<Glimpse>()
  for sent in learner.playing().transmission.letters {
    pause = if expected.is_empty() {
      1s
    } else if sent.starts_word {
      word_pause
    } else {
      short * timing.pause
    }

    for at, mark in sent.letter.code.bytes {
      expected.push(:dark(if at == 0 { pause } else { short }))
      expected.push(:lit(if mark == '-' { short * 3 } else { short }))
    }
  }

  expect learner.glimpses() == expected and not learner.sees("█")
}

test "a late timer doesn't delay the flashes after it" {
  var learner = Learner.new()
  learner.press("a")
  learner.session.advance(1030ms)
  learner.render()
  expect learner.watch() == [220ms, 750ms]
}

test "typing during a flash doesn't change its length" {
  var learner = Learner.new()
  learner.press("\r")
  learner.session.advance(1s)
  learner.render()
  length = learner.session.next_timeout() else panic("the lamp has no timer")
  learner.session.advance(100ms)
  learner.press("t")
  expect learner.sees("████") and learner.session.next_timeout() == length - 100ms
  expect learner.app.stage == :copying(:ordinary, [Keypress { letter: :t, at: 1100 }])
}
