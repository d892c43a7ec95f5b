// A transmission that's being shown. It moves on only when it's told the time, so the lamp and its
// timer always agree.
import ./lamp { Millis, Sent, Transmission }

pub type Playback {
  pub readonly transmission: Transmission,
  pub readonly started: Duration,  // How long the program had been running.
  pub readonly shown: Millis = 0,  // The time in the transmission that's being drawn.
  pub readonly sent: Millis = 0,   // The latest such time that the terminal is known to have.
}

pub fn Playback.new(take transmission: Transmission, now: Duration) -> Playback {
  claim result.transmission == transmission and result.started == now and result.shown == 0
  claim result.sent == 0

  Playback { transmission, started: now }
}

pub fn Playback.time_at(self, now: Duration) -> Millis { (now - @started).ms() }

pub fn Playback.advance(edit self, now: Duration) {
  claim self == Playback { ..old self, shown: (now - @started).ms() }

  @shown = @time_at(now)
}

pub fn Playback.note_sent(edit self) {
  claim self == Playback { ..old self, sent: old @shown }

  @sent = @shown
}

// Whether the end of the last flash has been sent to the terminal.
pub fn Playback.is_over(self) -> Bool {
  claim result == lamp.is_over(@transmission, @sent)

  @transmission.next_change(@sent) is none
}

// Whether the first change that hasn't been sent is so late that a flash, or the dark after one,
// could be misread. That can happen on a busy machine.
pub fn Playback.is_overdue(self, now: Duration) -> Bool {
  // The change, on or off, is half a short flash late or more. This counts in microseconds.
  claim result == any change: Int {
    lamp.is_next_change(@transmission, @sent, change)
      and (now - @started).micros() - 1000 * change >= 500 * @transmission.timing.short_flash
  }

  due = @transmission.next_change(@sent) else return false
  late = now - @started - Duration.from_ms(due)
  late >= Duration.from_ms(@transmission.timing.short_flash) / 2
}

pub fn Playback.is_lit(self) -> Bool {
  claim result == lamp.is_flash_due(@transmission, @shown)

  @transmission.is_lit(@shown)
}

// Returns how long until the lamp changes, or none if the last flash is over. Each wait is worked
// out from the schedule, so a timer that's late doesn't delay the flashes after it.
pub fn Playback.next_wait(self) -> Duration? {
  claim match @transmission.next_change(@shown) {
    some(next) => result == Duration.from_ms(next - @shown)
    none => result is none
  }

  Duration.from_ms(try @transmission.next_change(@shown) - @shown)
}

pub fn Playback.letters_begun(self) -> List<Sent> {
  @transmission.letters.filter(sent => sent.start <= @shown)
}
