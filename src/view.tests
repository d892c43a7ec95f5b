import system { FakeDisk }
import ./copies
import ./logbook { Logbook }
import ./logbook_files { Name }
import ./screens/learner { Learner, learner_with_new_letter }

with Fs, Disk, FileInfo, FileControl = FakeDisk.new(), Delivery = delivery.Tracker.new()

test "a new letter is blinked again if the lamp was held up" {
  var learner = learner_with_new_letter()
  learner.press("\r")
  learner.session.advance(each(1250ms, 10m))
  learner.render()
  expect learner.watch().is_empty()
  learner.expect_blink_then_message()
}

test "a message doesn't count if the lamp was late by half a short flash" {
  (short_flash, late, is_dropped): (lamp.ShortFlash, Duration, Bool) = each(
    (250, 124ms, false),
    (250, 125ms, true),
    (250, 220ms, true),
    (250, 249ms, true),
    (250, 250ms, true),
    (250, 10m, true),
    (51, 25ms, false),
    (51, 26ms, true),
  )
  var learner = Learner.new(timing: lamp.Timing { short_flash, pause: 6 })
  before = learner.app.progress
  learner.press("\r")
  message = learner.message()
  learner.session.advance(1s + late)
  learner.render()
  expect learner.sees("held up") == is_dropped and learner.watch().is_empty() == is_dropped

  learner.press("{message}\r")
  expect (learner.app.progress == before) == is_dropped
}

test "any change of the lamp drops a message just when it's half a short flash late" (
  seed: u64,
  timing: lamp.Timing,
  change: u8,
) {
  half = Duration.from_ms(timing.short_flash) / 2
  (late, is_dropped) = each((half - 1us, false), (half, true))
  var learner = Learner.new(seed: seed, timing: timing)
  learner.press("\r")
  message = learner.message()
  learner.stall_at_change(change, late)
  expect learner.sees("held up") == is_dropped

  _ = learner.watch()
  learner.press("{message}\r")
  expect learner.app.progress.stars == if is_dropped { 0 } else { 1 }
}

test "any change of the lamp drops a new letter's blink just when it's half a short flash late" {
  (late, is_dropped) = each((124ms, false), (125ms, true))
  var learner = learner_with_new_letter()
  learner.press("\r")
  learner.stall_at_change(each(0..4), late)
  _ = learner.watch()
  learner.press("\r")
  expect learner.sees("This is your new letter, N") == is_dropped
  expect (learner.app.stage is :copying(:ordinary, _)) == not is_dropped
}

type Sending = message | drill | blink

// Asks for this, and returns how many times the lamp will change.
fn Learner.ask_for(edit self, sending: Sending) -> Int {
  @press(if sending is :drill { "\t" } else { "\r" })
  2 * @playing().transmission.letters.sum(sent => sent.pulses.size)
}

test "wherever a stall falls, what's sent is dropped just when a change is half a short flash late" (
  seed: u64,
  timing: lamp.Timing,
  sending: Sending,
  change: u8,
  percent_awake: u8,
) {
  var learner = Learner.returning("ann", 7, copies.by_ann_with_star(), (80, 24))
  var book = if sending is :blink { Logbook.blank(7, 6, 250) } else { learner.app.logbook() }
  book.set_timing(timing.pause, timing.short_flash)
  learner.app = App.new(book, seed)
  learner.scout = Scout.new("books", Name.read("ann") else panic("not a name"), book, none)

  half = Duration.from_ms(timing.short_flash) / 2
  (late, is_dropped) = each((half - 1us, false), (half, true))
  changes = learner.ask_for(sending)
  message = learner.message()
  learner.stall_at_change(each(change, changes - 1), late, late * min(percent_awake, 100) / 100)
  _ = learner.watch()
  if sending is :blink {
    expect learner.sees("Press Enter to see your new letter") == is_dropped
  } else {
    expect learner.sees("held up") == is_dropped
    learner.press("{message}\r")
    expect learner.sees("You copied") == not is_dropped
  }

  is_counted = not is_dropped and sending is not :drill
  expect (learner.app.logbook() != book) == is_counted
  expect Fs.files.has("books/ANN.logbook") == is_counted
}

test "a key that was meant for a message doesn't hide that it was held up" {
  var learner = Learner.new()
  learner.press("\r")
  learner.session.advance(2s)
  learner.press("t")
  learner.press("e")
  expect learner.sees("held up") and learner.watch().is_empty()
}

test "after a message was held up, Enter sends another and Esc goes to the chart" {
  (key, expected) = each(("\r", "Watch the lamp"), ("\x1b", "A • –"))
  var learner = Learner.new()
  learner.press("\r")
  learner.suspend()
  learner.press(key)
  expect learner.sees(expected) and not learner.session.has_quit()
}

test "a message doesn't count after Ctrl-Z in the middle of a flash" {
  var learner = Learner.new()
  learner.press("\r")
  learner.session.advance(1100ms)
  learner.render()
  learner.suspend()
  expect learner.sees("held up") and learner.watch().is_empty()
}

test "Ctrl-Z drops a message at any time until its last flash is over, and not after" (
  letters: progress.LetterCount,
  seed: u64,
  timing: lamp.Timing,
  time: u32,
) {
  var learner = Learner.new(letters, seed, timing: timing)
  learner.see_newest_letter()
  learner.press("\r")
  (message, end) = (learner.message(), learner.last_flash_end())
  at = each(Int(time) % end, end)
  learner.wait(Duration.from_ms(at))
  learner.suspend()
  expect learner.sees("held up") == (at < end) and learner.watch().is_empty()

  learner.press("{message}\r")
  expect learner.app.progress.stars == if at < end { 0 } else { 1 }
}

test "Ctrl-Z at any time in a new letter's blink has it blinked again" (time: u16) {
  var learner = learner_with_new_letter()
  learner.press("\r")
  learner.wait(Duration.from_ms(Int(time) % learner.last_flash_end()))
  learner.suspend()
  expect learner.watch().is_empty()
  learner.expect_blink_then_message()
}
