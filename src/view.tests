import system { FakeDisk }
import ./copies
import ./logbook { Logbook }
import ./logbook_files { Name }
import ./marking { Verdict }
import ./screens/learner {
  Glimpse, Learner, ann_with_star, learner_with_new_letter, scout_who_splits,
}

with Fs, Disk, FileInfo, FileControl = FakeDisk.new(), Delivery = delivery.Tracker.new()

test "every screen says that a save failed, until one succeeds" {
  var bo = Learner.returning("bo", 3, [], each((80, 24), (40, 14)))
  Fs.free_bytes = 0
  bo.copy_perfectly()
  Fs.free_bytes = 1_000_000

  // These go through the replay, the marks, the chart and the next message.
  for key in [" ", "\r", "\x1b", "\r"] {
    bo.press(key)
    expect bo.sees("Your logbook wasn't saved")
  }

  bo.suspend()
  expect bo.sees("held up") and bo.sees("Your logbook wasn't saved")

  bo.copy_perfectly()
  name = bo.scout?.name else panic("there's no scout")
  expect not bo.sees("saved") and logbook_files.read("books", name)?.book.record.copies == 2
}

test "a new letter is blinked again if the lamp was held up" {
  var learner = learner_with_new_letter()
  learner.press("\r")
  learner.session.advance(each(1250ms, 10m))
  learner.render()
  expect learner.watch().is_empty()
  learner.expect_blink_then_message()
}

test "a message doesn't count if the lamp was late by half a short flash" {
  (short_flash, late, is_dropped): (lamp.ShortFlash, Duration, Bool) = each(
    (250, 124ms, false),
    (250, 125ms, true),
    (250, 220ms, true),
    (250, 249ms, true),
    (250, 250ms, true),
    (250, 10m, true),
    (51, 25ms, false),
    (51, 26ms, true),
  )
  var learner = Learner.new(timing: lamp.Timing { short_flash, pause: 6 })
  before = learner.app.progress
  learner.press("\r")
  message = learner.message()
  learner.session.advance(1s + late)
  learner.render()
  expect learner.sees("held up") == is_dropped and learner.watch().is_empty() == is_dropped

  learner.press("{message}\r")
  expect (learner.app.progress == before) == is_dropped
}

test "any change of the lamp drops a message just when it's half a short flash late" (
  seed: u64,
  timing: lamp.Timing,
  change: u8,
) {
  half = Duration.from_ms(timing.short_flash) / 2
  (late, is_dropped) = each((half - 1us, false), (half, true))
  var learner = Learner.new(seed: seed, timing: timing)
  learner.press("\r")
  message = learner.message()
  learner.stall_at_change(change, late)
  expect learner.sees("held up") == is_dropped

  _ = learner.watch()
  learner.press("{message}\r")
  expect learner.app.progress.stars == if is_dropped { 0 } else { 1 }
}

test "any change of the lamp drops a new letter's blink just when it's half a short flash late" {
  (late, is_dropped) = each((124ms, false), (125ms, true))
  var learner = learner_with_new_letter()
  learner.press("\r")
  learner.stall_at_change(each(0..4), late)
  _ = learner.watch()
  learner.press("\r")
  expect learner.sees("This is your new letter, N") == is_dropped
  expect (learner.app.stage is :copying(:ordinary, _)) == not is_dropped
}

type Sending = message | drill | blink

// Asks for this, and returns how many times the lamp will change.
fn Learner.ask_for(edit self, sending: Sending) -> Int {
  @press(if sending is :drill { "\t" } else { "\r" })
  2 * @playing().transmission.letters.sum(sent => sent.pulses.size)
}

test "wherever a stall falls, what's sent is dropped just when a change is half a short flash late" (
  seed: u64,
  timing: lamp.Timing,
  sending: Sending,
  change: u8,
  percent_awake: u8,
) {
  var learner = Learner.returning("ann", 7, copies.by_ann_with_star(), (80, 24))
  var book = if sending is :blink { Logbook.blank(7, 6, 250) } else { learner.app.logbook() }
  book.set_timing(timing.pause, timing.short_flash)
  learner.app = App.new(book, seed)
  learner.scout = Scout.new("books", Name.read("ann") else panic("not a name"), book, none)

  half = Duration.from_ms(timing.short_flash) / 2
  (late, is_dropped) = each((half - 1us, false), (half, true))
  changes = learner.ask_for(sending)
  message = learner.message()
  learner.stall_at_change(each(change, changes - 1), late, late * min(percent_awake, 100) / 100)
  _ = learner.watch()
  if sending is :blink {
    expect learner.sees("Press Enter to see your new letter") == is_dropped
  } else {
    expect learner.sees("held up") == is_dropped
    learner.press("{message}\r")
    expect learner.sees("You copied") == not is_dropped
  }

  is_counted = not is_dropped and sending is not :drill
  expect (learner.app.logbook() != book) == is_counted
  expect Fs.files.has("books/ANN.logbook") == is_counted
}

test "a key that was meant for a message doesn't hide that it was held up" {
  var learner = Learner.new()
  learner.press("\r")
  learner.session.advance(2s)
  learner.press("t")
  learner.press("e")
  expect learner.sees("held up") and learner.watch().is_empty()
}

test "after a message was held up, Enter sends another and Esc goes to the chart" {
  (key, expected) = each(("\r", "Watch the lamp"), ("\x1b", "A • –"))
  var learner = Learner.new()
  learner.press("\r")
  learner.suspend()
  learner.press(key)
  expect learner.sees(expected) and not learner.session.has_quit()
}

test "a message doesn't count after Ctrl-Z in the middle of a flash" {
  var learner = Learner.new()
  learner.press("\r")
  learner.session.advance(1100ms)
  learner.render()
  learner.suspend()
  expect learner.sees("held up") and learner.watch().is_empty()
}

test "Ctrl-Z drops a message at any time until its last flash is over, and not after" (
  letters: progress.LetterCount,
  seed: u64,
  timing: lamp.Timing,
  time: u32,
) {
  var learner = Learner.new(letters, seed, timing: timing)
  learner.see_newest_letter()
  learner.press("\r")
  (message, end) = (learner.message(), learner.last_flash_end())
  at = each(Int(time) % end, end)
  learner.wait(Duration.from_ms(at))
  learner.suspend()
  expect learner.sees("held up") == (at < end) and learner.watch().is_empty()

  learner.press("{message}\r")
  expect learner.app.progress.stars == if at < end { 0 } else { 1 }
}

test "Ctrl-Z at any time in a new letter's blink has it blinked again" (time: u16) {
  var learner = learner_with_new_letter()
  learner.press("\r")
  learner.wait(Duration.from_ms(Int(time) % learner.last_flash_end()))
  learner.suspend()
  expect learner.watch().is_empty()
  learner.expect_blink_then_message()
}

// Types an answer 400 ms after the end of each word, and then has the copy checked.
fn Learner.answer_words(edit self, answers: [Text]) {
  playing = @playing()
  letters = playing.transmission.letters
  var answered = 0
  for at, sent in letters {
    if letters.get(at + 1)?.starts_word == false { continue }
    @wait(playing.started + Duration.from_ms(sent.end + 400) - @now)
    @press(answers[answered])
    answered += 1
  }

  @press("\r")
}

// Waits for the lamp to finish, and returns each dark of more than a second.
fn Learner.pauses(edit self) -> List<Duration> {
  @glimpses().filter_map(seen => if seen is :dark(length) and length > 1s { length } else { none })
}

fn Learner.verdicts(self) -> List<Verdict> {
  :reviewing(marked, _) = @app.stage else panic("there's no marked copy")
  marked.marks.map(mark => mark.verdict)
}

const drill_news = "That was a drill, so it doesn't count."

test "Tab sends a drill, which is marked and explained, but doesn't count" {
  var ann = ann_with_star()
  before = ann.app.logbook()
  expect ann.sees("tab drill S/I")

  ann.press("\t")
  words = ann.words()
  ann.answer_words(List.filled(6, "i"))
  expect ann.verdicts() == words.map(word => if word == "i" { Verdict.right } else { :misread })
  expect ann.sees("2 Miscounted: you read S as I") and ann.sees(drill_news)
  expect ann.sees("pause 7") and ann.app.logbook() == before and Fs.files.is_empty()
}

test "a perfect drill earns nothing, can be watched again, and is followed by ordinary practice" {
  var ann = ann_with_star()
  ann.press("\t")
  expect ann.pauses() == List.filled(5, 4083ms)

  ann.press("\r\t")
  words = ann.words()
  ann.answer_words(words)
  expect ann.sees("You copied 6 of 6") and ann.sees("pause 7   ★ ☆ ☆ ☆")

  ann.press(" \t")
  expect ann.sees("back to my copy") and ann.words() == words
  expect ann.pauses() == List.filled(5, 4083ms)

  ann.press("\r")
  expect ann.sees(drill_news)
  ann.copy_perfectly()
  expect ann.sees("pause 6   ★ ★ ☆ ☆") and ann.app.record.copies == 5 and not ann.sees(drill_news)
}

test "each drill is drawn afresh" {
  var ann = ann_with_star()
  drills = List.filled_by(200, _ => {
    ann.press("\t")
    words = ann.words()
    ann.press("\x1b")
    words
  })

  expect drills.all(words => words.size == 6)
  expect Set.of(drills.map(words => Int(words.count(word => word == "s")))) == Set.of([2, 3, 4])
  for place in 0..6 {
    expect Set.of(drills.map(words => copy words[place])).keys().sorted() == ["i", "s"]
  }
}

test "a side of two letters is one word, whose letters can run together" {
  var bo = scout_who_splits()
  before = bo.app.logbook()
  expect before.record.common_mix_ups().map(((mix_up, times)) => "{mix_up.name()} {times}")
    == ["A as ET 2", "TE as N 2"]
  expect bo.sees("6 letters   pause 6   ★ ☆ ☆ ☆") and bo.sees("tab drill A/ET")

  bo.press("\t")
  var expected = List<Duration>()
  for at, word in bo.words() {
    if at > 0 { expected.push(3500ms) }
    if word == "et" { expected.push(1500ms) }
  }

  expect bo.pauses() == expected

  bo.press("\r\t")
  words = bo.words()
  bo.answer_words(List.filled(6, "a"))
  expect bo.verdicts() == words.map(word => if word == "a" { Verdict.right } else { :run_together })
  expect bo.app.logbook() == before
}

test "Tab does nothing during a drill, and Esc goes to the chart" {
  var ann = ann_with_star()
  ann.press("\ts")
  (stage, playing) = (ann.app.stage, ann.app.playback)
  ann.press("\t")
  expect ann.app.stage == stage and ann.app.playback == playing and not ann.sees("tab")

  ann.press("\x1b")
  expect ann.sees("quit") and ann.watch().is_empty()
}

test "after a drill is held up, Enter sends an ordinary message" {
  var ann = ann_with_star()
  before = ann.app.logbook()
  ann.press("\t")
  if each(false, true) { ann.suspend() } else { ann.stall_at_change(3, 125ms) }
  ann.press("\t")
  expect ann.sees("held up") and not ann.sees("tab") and ann.app.logbook() == before

  ann.copy_perfectly()
  expect ann.sees("★ ★ ☆ ☆") and ann.app.record.copies == 5
}

test "a drill never has a letter that hasn't been introduced" {
  var made = List.filled(3, copies.copied("sit", "h i t"))
  var ann = Learner.returning("ann", 7, made)
  ann.press("\t")
  expect not ann.sees("tab") and ann.watch().is_empty()

  made.push(copies.copied("tent", "e e n e"))
  expect Learner.returning("ann", 9, made).sees("tab drill T/E")
  expect Learner.returning("ann", 10, made).sees("tab drill S/H")
}

test "a drill waits for the end of a new letter's blink" {
  var ann = ann_with_star()
  for _ in 0..3 { ann.copy_perfectly() }
  ann.press("\t")
  expect ann.sees("a new letter: O") and not ann.sees("tab")

  ann.press("\x1b")
  ann.press("\t")
  expect not ann.sees("tab") and ann.watch().is_empty()

  ann.press("\r\t")
  expect not ann.sees("tab") and ann.watch() == [750ms, 750ms, 750ms]
  expect ann.sees("tab drill S/I")
}

// Asks for messages until one has a T, and reads just its first T as E.
fn Learner.read_t_as_e(edit self) {
  @press("\r")
  while not @message().contains("t") {
    @press("\x1b")
    @press("\r")
  }

  _ = @watch()
  message = @message()
  (before, some(after)) = message.cut('t') else panic("there's no T")
  @press("{before}e{after}\r")
}

test "without --scout, a drill is offered once a mix-up has come twice" {
  var learner = Learner.new(size: (40, 14))
  learner.read_t_as_e()
  learner.press("\t")
  expect learner.sees("You copied") and not learner.sees("tab")

  learner.press("\x1b")
  learner.press("\t")
  expect learner.sees("quit") and not learner.sees("tab") and learner.watch().is_empty()

  learner.read_t_as_e()
  expect learner.sees("tab drill T/E")
  expect learner.reads("enter next message space watch it again escape chart")

  learner.press("\t")
  learner.answer_words(learner.words())
  expect learner.sees(drill_news) and learner.sees("tab drill T/E")
}

test "the offer of a drill leaves room for the chart and the other keys in 14 rows" {
  var bo = scout_who_splits((each(40..81), 14))
  expect bo.reads("enter send me a message escape quit tab drill A/ET")
  expect bo.sees("E •")
  expect bo.sees("Press one of these letters")

  bo.press("\x1b[B")
  expect bo.sees("M – –")
}

type Step =
  | enter
  | escape
  | space
  | tab
  | backspace
  | letter(Letter)
  | wait(u16)
  | watch
  | resize(u8, u8)

test "no keys, waits or sizes break the screen" (
  steps: List<Step>,
  letters: progress.LetterCount,
  seed: u64,
) {
  var learner = Learner.new(letters, seed)
  match each(0..3) {
    0 => {}
    1 => learner.see_newest_letter()
    else => learner = scout_who_splits()
  }

  for step in steps.first_items(20) {
    match step {
      :enter => learner.press("\r")
      :escape => learner.press("\x1b")
      :space => learner.press(" ")
      :tab => learner.press("\t")
      :backspace => learner.press("\x7f")
      :letter(letter) => learner.press(letter.name)
      :wait(ms) => learner.session.advance(Duration.from_ms(ms))
      :watch => _ = learner.watch()
      :resize(columns, rows) => learner.session.resize((columns % 100, rows % 30))
    }

    learner.render()
    expect not (learner.app.stage is :copying(_, _) and learner.app.playback is none)
  }
}
