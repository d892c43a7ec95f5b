// What holds on every screen.
import system { FakeDisk }
import ../delivery { Delivery }
import ../logbook_files
import ../morse { Letter }
import ../progress
import ./learner { Learner, scout_who_splits }

with Fs, Disk, FileInfo, FileControl = FakeDisk.new(), Delivery = delivery.Tracker.new()

type Step =
  | enter
  | escape
  | space
  | tab
  | backspace
  | letter(Letter)
  | wait(u16)
  | watch
  | resize(u8, u8)

test "no keys, waits or sizes break the screen" (
  steps: List<Step>,
  letters: progress.LetterCount,
  seed: u64,
) {
  var learner = Learner.new(letters, seed)
  match each(0..3) {
    0 => {}
    1 => learner.see_newest_letter()
    else => learner = scout_who_splits()
  }

  for step in steps.first_items(20) {
    match step {
      :enter => learner.press("\r")
      :escape => learner.press("\x1b")
      :space => learner.press(" ")
      :tab => learner.press("\t")
      :backspace => learner.press("\x7f")
      :letter(letter) => learner.press(letter.name)
      :wait(ms) => learner.session.advance(Duration.from_ms(ms))
      :watch => _ = learner.watch()
      :resize(columns, rows) => learner.session.resize((columns % 100, rows % 30))
    }

    learner.render()
    expect not (learner.app.stage is :copying(_, _) and learner.app.playback is none)
  }
}

test "every screen says that a save failed, until one succeeds" {
  var bo = Learner.returning("bo", 3, [], each((80, 24), (40, 14)))
  Fs.free_bytes = 0
  bo.copy_perfectly()
  Fs.free_bytes = 1_000_000

  // These go through the replay, the marks, the chart and the next message.
  for key in [" ", "\r", "\x1b", "\r"] {
    bo.press(key)
    expect bo.sees("Your logbook wasn't saved")
  }

  bo.suspend()
  expect bo.sees("held up") and bo.sees("Your logbook wasn't saved")

  bo.copy_perfectly()
  name = bo.scout?.name else panic("there's no scout")
  expect not bo.sees("saved") and logbook_files.read("books", name)?.book.record.copies == 2
}
