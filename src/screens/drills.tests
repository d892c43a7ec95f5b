// When a drill is offered, what it sends, and that it never counts.
import system { FakeDisk }
import ../copies
import ../delivery { Delivery }
import ../marking { Verdict }
import ./learner { Learner, ann_with_star, scout_who_splits }

with Fs, Disk, FileInfo, FileControl = FakeDisk.new(), Delivery = delivery.Tracker.new()

const drill_news = "That was a drill, so it doesn't count."

// Types an answer 400 ms after the end of each word, and then has the copy checked.
fn Learner.answer_words(edit self, answers: [Text]) {
  playing = @playing()
  letters = playing.transmission.letters
  var answered = 0
  for at, sent in letters {
    if letters.get(at + 1)?.starts_word == false { continue }
    @wait(playing.started + Duration.from_ms(sent.end + 400) - @now)
    @press(answers[answered])
    answered += 1
  }

  @press("\r")
}

// Asks for messages until one has a T, and reads just its first T as E.
fn Learner.read_t_as_e(edit self) {
  @press("\r")
  while not @message().contains("t") {
    @press("\x1b")
    @press("\r")
  }

  _ = @watch()
  message = @message()
  (before, some(after)) = message.cut('t') else panic("there's no T")
  @press("{before}e{after}\r")
}

// Waits for the lamp to finish, and returns each dark of more than a second.
fn Learner.pauses(edit self) -> List<Duration> {
  @glimpses().filter_map(seen => if seen is :dark(length) and length > 1s { length } else { none })
}

fn Learner.verdicts(self) -> List<Verdict> {
  :reviewing(marked, _) = @app.stage else panic("there's no marked copy")
  marked.marks.map(mark => mark.verdict)
}

// ---- The offer

test "without --scout, a drill is offered once a mix-up has come twice" {
  var learner = Learner.new(size: (40, 14))
  learner.read_t_as_e()
  learner.press("\t")
  expect learner.sees("You copied") and not learner.sees("tab")

  learner.press("\x1b")
  learner.press("\t")
  expect learner.sees("quit") and not learner.sees("tab") and learner.watch().is_empty()

  learner.read_t_as_e()
  expect learner.sees("tab drill T/E")
  expect learner.reads("enter next message space watch it again escape chart")

  learner.press("\t")
  learner.answer_words(learner.words())
  expect learner.sees(drill_news) and learner.sees("tab drill T/E")
}

test "a drill never has a letter that hasn't been introduced" {
  var made = List.filled(3, copies.copied("sit", "h i t"))
  var ann = Learner.returning("ann", 7, made)
  ann.press("\t")
  expect not ann.sees("tab") and ann.watch().is_empty()

  made.push(copies.copied("tent", "e e n e"))
  expect Learner.returning("ann", 9, made).sees("tab drill T/E")
  expect Learner.returning("ann", 10, made).sees("tab drill S/H")
}

test "a drill waits for the end of a new letter's blink" {
  var ann = ann_with_star()
  for _ in 0..3 { ann.copy_perfectly() }
  ann.press("\t")
  expect ann.sees("a new letter: O") and not ann.sees("tab")

  ann.press("\x1b")
  ann.press("\t")
  expect not ann.sees("tab") and ann.watch().is_empty()

  ann.press("\r\t")
  expect not ann.sees("tab") and ann.watch() == [750ms, 750ms, 750ms]
  expect ann.sees("tab drill S/I")
}

test "the offer of a drill leaves room for the chart and the other keys in 14 rows" {
  var bo = scout_who_splits((each(40..81), 14))
  expect bo.reads("enter send me a message escape quit tab drill A/ET")
  expect bo.sees("E •")
  expect bo.sees("Press one of these letters")

  bo.press("\x1b[B")
  expect bo.sees("M – –")
}

// ---- The drill

test "Tab sends a drill, which is marked and explained, but doesn't count" {
  var ann = ann_with_star()
  before = ann.app.logbook()
  expect ann.sees("tab drill S/I")

  ann.press("\t")
  words = ann.words()
  ann.answer_words(List.filled(6, "i"))
  expect ann.verdicts() == words.map(word => if word == "i" { Verdict.right } else { :misread })
  expect ann.sees("2 Miscounted: you read S as I") and ann.sees(drill_news)
  expect ann.sees("pause 7") and ann.app.logbook() == before and Fs.files.is_empty()
}

test "a perfect drill earns nothing, can be watched again, and is followed by ordinary practice" {
  var ann = ann_with_star()
  ann.press("\t")
  expect ann.pauses() == List.filled(5, 4083ms)

  ann.press("\r\t")
  words = ann.words()
  ann.answer_words(words)
  expect ann.sees("You copied 6 of 6") and ann.sees("pause 7   ★ ☆ ☆ ☆")

  ann.press(" \t")
  expect ann.sees("back to my copy") and ann.words() == words
  expect ann.pauses() == List.filled(5, 4083ms)

  ann.press("\r")
  expect ann.sees(drill_news)
  ann.copy_perfectly()
  expect ann.sees("pause 6   ★ ★ ☆ ☆") and ann.app.record.copies == 5 and not ann.sees(drill_news)
}

test "each drill is drawn afresh" {
  var ann = ann_with_star()
  drills = List.filled_by(200, _ => {
    ann.press("\t")
    words = ann.words()
    ann.press("\x1b")
    words
  })

  expect drills.all(words => words.size == 6)
  expect Set.of(drills.map(words => Int(words.count(word => word == "s")))) == Set.of([2, 3, 4])
  for place in 0..6 {
    expect Set.of(drills.map(words => copy words[place])).keys().sorted() == ["i", "s"]
  }
}

test "a side of two letters is one word, whose letters can run together" {
  var bo = scout_who_splits()
  before = bo.app.logbook()
  expect before.record.common_mix_ups().map(((mix_up, times)) => "{mix_up.name()} {times}")
    == ["A as ET 2", "TE as N 2"]
  expect bo.sees("6 letters   pause 6   ★ ☆ ☆ ☆") and bo.sees("tab drill A/ET")

  bo.press("\t")
  var expected = List<Duration>()
  for at, word in bo.words() {
    if at > 0 { expected.push(3500ms) }
    if word == "et" { expected.push(1500ms) }
  }

  expect bo.pauses() == expected

  bo.press("\r\t")
  words = bo.words()
  bo.answer_words(List.filled(6, "a"))
  expect bo.verdicts() == words.map(word => if word == "a" { Verdict.right } else { :run_together })
  expect bo.app.logbook() == before
}

test "Tab does nothing during a drill, and Esc goes to the chart" {
  var ann = ann_with_star()
  ann.press("\ts")
  (stage, playing) = (ann.app.stage, ann.app.playback)
  ann.press("\t")
  expect ann.app.stage == stage and ann.app.playback == playing and not ann.sees("tab")

  ann.press("\x1b")
  expect ann.sees("quit") and ann.watch().is_empty()
}

test "after a drill is held up, Enter sends an ordinary message" {
  var ann = ann_with_star()
  before = ann.app.logbook()
  ann.press("\t")
  if each(false, true) { ann.suspend() } else { ann.stall_at_change(3, 125ms) }
  ann.press("\t")
  expect ann.sees("held up") and not ann.sees("tab") and ann.app.logbook() == before

  ann.copy_perfectly()
  expect ann.sees("★ ★ ☆ ☆") and ann.app.record.copies == 5
}
