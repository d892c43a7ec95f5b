// Runs the view with no terminal, for the tests in this folder. Each file has to provide Delivery,
// and a disk too if it has a scout.
import extra/term_ui as ui
import extra/tui { Frame }
import ../app { App }
import ../copies
import ../delivery { Delivery }
import ../lamp { Timing }
import ../logbook { Logbook }
import ../logbook_files { Name }
import ../morse { Letter }
import ../playback { Playback }
import ../progress { LetterCount }
import ../review { Review }
import ../scout { Scout }
import ../view

pub data Learner { app: App, scout: Scout?, session: ui.Session, frame: Frame, now: Duration = 0s }

// ---- Starting a run

const first_timing = Timing { short_flash: 250, pause: 12 }

// With a name, this is a scout, whose logbook is saved in the folder "books".
pub fn Learner.from_logbook(
  book: Logbook,
  name: Str? = none,
  seed: u64 = 1,
  size: (Int, Int) = (80, 24),
) -> Learner {
  scout = name.map(text => Scout.new("books", Name.read(text) else panic("not a name"), book, none))
  var learner = Learner {
    app: App.new(book, seed),
    scout,
    session: ui.Session.new(size),
    frame: Frame.new(size),
  }

  learner.render()
  learner
}

// Starts afresh, without --scout.
pub fn Learner.new(
  letters: LetterCount = 3,
  seed: u64 = 1,
  size: (Int, Int) = (80, 24),
  timing: Timing = first_timing,
) -> Learner {
  Learner.from_logbook(Logbook.blank(letters, timing.pause, timing.short_flash), none, seed, size)
}

// A scout who comes back after making these copies.
pub fn Learner.returning(
  name: Str,
  letters: LetterCount,
  made: [Review],
  size: (Int, Int) = (80, 24),
) -> Learner {
  Learner.from_logbook(copies.logbook_after(letters, made), name, size: size)
}

// The learner has just been told about N.
pub fn learner_with_new_letter(timing: Timing = first_timing) -> Learner {
  var learner = Learner.new(timing: timing)
  for _ in 0..4 { learner.copy_perfectly() }
  learner
}

// Ann has seven letters, pause 7 and a star, and is offered a drill of S as I.
pub fn ann_with_star() -> Learner { Learner.returning("ann", 7, copies.by_ann_with_star()) }

// This scout has six letters, pause 6 and a star. They've split A twice, and run TE together twice.
pub fn scout_who_splits(size: (Int, Int) = (80, 24)) -> Learner {
  muddled = copies.copied("item in a tin", "i . n m i n et t i n")
  Learner.returning("bo", 6, [muddled, muddled, copies.copied("mint", "m i n t")], size)
}

// ---- Keys and time

// Runs the view, and delivers its frame to the terminal, which takes this long.
pub fn Learner.render(edit self, time_to_deliver: Duration = 0s) {
  @run_view()
  Delivery.begin_write()
  @session.advance(time_to_deliver)
  Delivery.end_write()
  if Delivery.has_receipt() { @run_view() }
}

fn Learner.run_view(edit self) {
  edit app = @app
  edit scout = @scout
  edit now = @now
  @frame = @session.render((edit provider) => with ui.View = edit provider {
    now = ui.elapsed()
    view.show(edit app, edit scout)
  })
}

pub fn Learner.press(edit self, keys: Str) {
  @session.send_keys(keys)
  @render()
}

// Presses Ctrl-Z and comes back. A Session can't be resumed, so a new one takes over. Its clock
// starts where the old one stopped, as the real one does.
pub fn Learner.suspend(edit self) {
  @press("\x1a")
  @session = ui.Session.new((@frame.columns, @frame.rows))
  @session.advance(@now)
  @render()
}

// Lets this much time pass, with each timer on time.
pub fn Learner.wait(edit self, time: Duration) {
  var left = time
  while left > 0ms {
    step = min(@session.next_timeout() else left, left)
    @session.advance(step)
    @render()
    left -= step
  }
}

// Watches until one of the lamp's changes, on or off, which `choice` picks. That one comes late,
// and `awake` is how much of the delay comes after the program has woken for it.
pub fn Learner.stall_at_change(edit self, choice: Size, late: Duration, awake: Duration = 0s) {
  pulses = @playing().transmission.letters.flat_map(sent => sent.pulses)
  pulse = pulses[choice / 2 % pulses.size]
  due = if choice % 2 == 0 { pulse.on } else { pulse.off }
  @wait(Duration.from_ms(due - 1))
  @session.advance(1ms + late - awake)
  @render(awake)
}

// ---- Looking at the screen

pub fn Learner.sees(self, text: Str) -> Bool { @frame.text().contains(text) }

// Whether this is on the screen, even if it's split between two rows.
pub fn Learner.reads(self, text: Str) -> Bool {
  @frame.text().words().list().join(" ").contains(text)
}

pub type Glimpse = lit(Duration) | dark(Duration)

// Waits for the lamp to finish, and returns what was on the screen until then.
pub fn Learner.glimpses(edit self) -> List<Glimpse> {
  var seen = List<Glimpse>()
  while @session.next_timeout() is some(wait) {
    seen.push(if @sees("████") { :lit(wait) } else { :dark(wait) })
    @session.advance(wait)
    @render()
  }

  seen
}

// Waits for the lamp to finish, and returns how long each flash was on the screen.
pub fn Learner.watch(edit self) -> List<Duration> {
  @glimpses().filter_map(seen => if seen is :lit(length) { length } else { none })
}

// ---- Looking at what the lamp is sending

pub fn Learner.playing(self) -> Playback { @app.playback else panic("nothing is being sent") }

// The letters of the message that's being sent.
pub fn Learner.message(self) -> Text {
  @playing().transmission.letters.map(sent => sent.letter.name).join("")
}

// The words of the message that's being sent.
pub fn Learner.words(self) -> List<Text> {
  var words = List<Text>()
  for sent in @playing().transmission.letters {
    if sent.starts_word { words.push("") }
    words[words.size - 1].add(sent.letter.name)
  }

  words
}

// When the last flash of what's being sent ends.
pub fn Learner.last_flash_end(self) -> lamp.Millis {
  letters = @playing().transmission.letters
  letters[letters.size - 1].end
}

// ---- Practicing

// Watches the letter that a run begins by blinking, if it has one.
pub fn Learner.see_newest_letter(edit self) {
  if not @app.owes_blink { return }
  @press("\r")
  _ = @watch()
}

// Presses Enter, and expects N to be blinked. The next Enter has to send a message that has it.
pub fn Learner.expect_blink_then_message(edit self) {
  @press("\r")
  expect @watch() == [750ms, 250ms] and @sees("A • –      N – •")
  @press("\r")
  expect @app.stage is :copying(:ordinary, _) and @message().contains("n")
}

pub fn Learner.copy_perfectly(edit self) {
  @press("\r")
  _ = @watch()
  @press("{@message()}\r")
}

// Asks for a message and keeps up with it, but types nothing for these letters.
pub fn Learner.copy_missing(edit self, missed: [Letter]) {
  @press("\r")
  playing = @playing()
  for sent in playing.transmission.letters {
    @wait(playing.started + Duration.from_ms(sent.end + 400) - @now)
    if not missed.has(sent.letter) { @press(sent.letter.name) }
  }

  @press("\r")
}

// Asks for thirty messages, and stops each of them.
pub fn Learner.sample_messages(edit self) -> List<Text> {
  @see_newest_letter()
  List.filled_by(30, _ => {
    @press("\r")
    message = @message()
    @press("\x1b")
    message
  })
}
