// A message doesn't count, and a new letter isn't taken as seen, if the lamp was held up.
import system { FakeDisk }
import ../copies
import ../delivery { Delivery }
import ../lamp { Timing }
import ../logbook { Logbook }
import ../progress
import ./learner { Learner, learner_with_new_letter }

with Fs, Disk, FileInfo, FileControl = FakeDisk.new(), Delivery = delivery.Tracker.new()

// ---- Half a short flash late

test "a message doesn't count if the lamp was late by half a short flash" {
  (short_flash, late, is_dropped): (lamp.ShortFlash, Duration, Bool) = each(
    (250, 124ms, false),
    (250, 125ms, true),
    (250, 220ms, true),
    (250, 249ms, true),
    (250, 250ms, true),
    (250, 10m, true),
    (51, 25ms, false),
    (51, 26ms, true),
  )
  var learner = Learner.new(timing: Timing { short_flash, pause: 6 })
  before = learner.app.progress
  learner.press("\r")
  message = learner.message()
  learner.session.advance(1s + late)
  learner.render()
  expect learner.sees("held up") == is_dropped and learner.watch().is_empty() == is_dropped

  learner.press("{message}\r")
  expect (learner.app.progress == before) == is_dropped
}

test "a new letter is blinked again if the lamp was held up" {
  var learner = learner_with_new_letter()
  learner.press("\r")
  learner.session.advance(each(1250ms, 10m))
  learner.render()
  expect learner.watch().is_empty()
  learner.expect_blink_then_message()
}

// A delay that's just under half a short flash, or else just that, and whether it drops what's
// sent.
fn either_side_of_limit(timing: Timing) -> (Duration, Bool) {
  half = Duration.from_ms(timing.short_flash) / 2
  each((half - 1us, false), (half, true))
}

// Stalls at the change that `choice` picks, or else at the last. This much of the delay comes after
// the program has woken for it.
fn Learner.stall_anywhere(edit self, choice: u8, late: Duration, percent_awake: u8) {
  changes = 2 * @playing().transmission.letters.sum(sent => sent.pulses.size)
  @stall_at_change(each(choice, changes - 1), late, late * min(percent_awake, 100) / 100)
}

fn ann_with_timing(timing: Timing, seed: u64) -> Learner {
  var book = copies.logbook_after(7, copies.by_ann_with_star())
  book.set_timing(timing.pause, timing.short_flash)
  Learner.from_logbook(book, "ann", seed)
}

type Sending = beginners_message | anns_message | anns_drill

test "wherever a stall falls, a message is dropped just when a change is half a short flash late" (
  seed: u64,
  timing: Timing,
  sending: Sending,
  change: u8,
  percent_awake: u8,
) {
  (late, is_dropped) = either_side_of_limit(timing)
  var learner = match sending {
    :beginners_message => Learner.new(seed: seed, timing: timing)
    :anns_message | :anns_drill => ann_with_timing(timing, seed)
  }

  before = learner.app.logbook()
  learner.press(if sending is :anns_drill { "\t" } else { "\r" })
  message = learner.message()
  learner.stall_anywhere(change, late, percent_awake)
  expect learner.sees("held up") == is_dropped

  _ = learner.watch()
  expect learner.sees("held up") == is_dropped

  learner.press("{message}\r")
  is_counted = not is_dropped and sending is not :anns_drill
  expect learner.sees("You copied") == not is_dropped
  expect learner.app.progress.stars == before.progress.stars + if is_counted { 1 } else { 0 }
  expect (learner.app.logbook() != before) == is_counted
  expect Fs.files.has("books/ANN.logbook") == (is_counted and sending is :anns_message)
}

test "wherever a stall falls, a blink is dropped just when a change is half a short flash late" (
  timing: Timing,
  is_earned: Bool,
  change: u8,
  percent_awake: u8,
) {
  (late, is_dropped) = either_side_of_limit(timing)
  var learner = if is_earned {
    learner_with_new_letter(timing)
  } else {
    Learner.from_logbook(Logbook.blank(7, timing.pause, timing.short_flash), "ann")
  }

  before = learner.app.logbook()
  learner.press("\r")
  learner.stall_anywhere(change, late, percent_awake)
  _ = learner.watch()
  expect learner.sees("Press Enter to see your new letter") == is_dropped
  expect (learner.app.logbook() == before) == is_dropped
  expect Fs.files.has("books/ANN.logbook") == (not is_dropped and not is_earned)

  learner.press("\r")
  expect learner.sees("This is your new letter, {before.progress.newest().capital()}") == is_dropped
  expect (learner.app.stage is :copying(:ordinary, _)) == not is_dropped
}

// ---- Ctrl-Z

test "a message doesn't count after Ctrl-Z in the middle of a flash" {
  var learner = Learner.new()
  learner.press("\r")
  learner.session.advance(1100ms)
  learner.render()
  learner.suspend()
  expect learner.sees("held up") and learner.watch().is_empty()
}

test "Ctrl-Z drops a message at any time until its last flash is over, and not after" (
  letters: progress.LetterCount,
  seed: u64,
  timing: Timing,
  time: u32,
) {
  var learner = Learner.new(letters, seed, timing: timing)
  learner.see_newest_letter()
  learner.press("\r")
  (message, end) = (learner.message(), learner.last_flash_end())
  at = each(Int(time) % end, end)
  learner.wait(Duration.from_ms(at))
  learner.suspend()
  expect learner.sees("held up") == (at < end) and learner.watch().is_empty()

  learner.press("{message}\r")
  expect learner.app.progress.stars == if at < end { 0 } else { 1 }
}

test "Ctrl-Z at any time in a new letter's blink has it blinked again" (time: u16) {
  var learner = learner_with_new_letter()
  learner.press("\r")
  learner.wait(Duration.from_ms(Int(time) % learner.last_flash_end()))
  learner.suspend()
  expect learner.watch().is_empty()
  learner.expect_blink_then_message()
}

// ---- The notice

test "a key that was meant for a message doesn't hide that it was held up" {
  var learner = Learner.new()
  learner.press("\r")
  learner.session.advance(2s)
  learner.press("t")
  learner.press("e")
  expect learner.sees("held up") and learner.watch().is_empty()
}

test "after a message was held up, Enter sends another and Esc goes to the chart" {
  (key, expected) = each(("\r", "Watch the lamp"), ("\x1b", "A • –"))
  var learner = Learner.new()
  learner.press("\r")
  learner.suspend()
  learner.press(key)
  expect learner.sees(expected) and not learner.session.has_quit()
}
