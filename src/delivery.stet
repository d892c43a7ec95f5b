// Tells the view when a frame has been delivered to the terminal. The view's clock says when the
// program woke, and it may stall between then and the write. A timer can't stand in for this, since
// it comes a millisecond after the write, and only waits half a second for a write.
import screen_io { ScreenIo }
import tasks

pub shared port Delivery = Tracker {
  track_next_frame,
  begin_write,
  end_write,
  has_receipt,
  take_receipt,
}

type Step = untracked | awaited | being_written | delivered

pub type Tracker { step: Step }

pub fn Tracker.new() -> Tracker { Tracker { step: :untracked } }

// A frame that's already being written is too old to count.
fn Tracker.track_next_frame(edit self) { @step = :awaited }

fn Tracker.begin_write(edit self) {
  if @step is :awaited { @step = :being_written }
}

fn Tracker.end_write(edit self) {
  if @step is :being_written { @step = :delivered }
}

fn Tracker.has_receipt(self) -> Bool { @step is :delivered }

// Returns true once, after the tracked frame has been delivered.
fn Tracker.take_receipt(edit self) -> Bool {
  if not @has_receipt() { return false }
  @step = :untracked
  true
}

// Wraps the screen, and wakes `on_receipt` as soon as a tracked frame has been delivered.
pub data TrackedScreen { on_receipt: tasks.Notify }

pub TrackedScreen is ScreenIo {
  forward size, palette, is_full_screen, hold, release, write, wait_for_resize, suspend

  fn draw(self, text: Str) -> ScreenIo.draw {
    Delivery.begin_write()
    outcome = ScreenIo.draw(text)
    if outcome is :done { Delivery.end_write() }
    if Delivery.has_receipt() { @on_receipt.wake_all() }
    outcome
  }

  // The view is run again as soon as a read returns. `on_receipt` takes a millisecond longer, which
  // would be counted as lateness, so it's only relied on if a read has already begun.
  fn read(self, max_bytes: Size) -> ScreenIo.read {
    if Delivery.has_receipt() { :bytes([]) } else { ScreenIo.read(max_bytes) }
  }
}
