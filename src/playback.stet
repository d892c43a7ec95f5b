// A transmission that's being played. It moves on only when it's told the time, so the lamp and its
// timer always agree.
import ./lamp { Millis, SentLetter, Transmission }

pub type Playback {
  pub readonly transmission: Transmission,
  pub readonly started: Duration,      // How long the program had been running.
  pub readonly position: Millis = 0,   // The time in the transmission that the next frame draws.
  pub readonly delivered: Millis = 0,  // The latest position that has reached the terminal.
}

pub fn Playback.new(take transmission: Transmission, now: Duration) -> Playback {
  claim result.transmission == transmission and result.started == now and result.position == 0
  claim result.delivered == 0

  Playback { transmission, started: now }
}

pub fn Playback.time_at(self, now: Duration) -> Millis { (now - @started).ms() }

pub fn Playback.advance(edit self, now: Duration) {
  claim self == Playback { ..old self, position: (now - @started).ms() }

  @position = @time_at(now)
}

pub fn Playback.note_delivered(edit self) {
  claim self == Playback { ..old self, delivered: old @position }

  @delivered = @position
}

// Whether the end of the last flash has been delivered to the terminal.
pub fn Playback.is_over(self) -> Bool {
  claim result == lamp.is_over(@transmission, @delivered)

  @transmission.next_change(@delivered) is none
}

// Whether the first change that hasn't been delivered is so late that a flash, or the dark after
// one, could be misread. That can happen on a busy machine.
pub fn Playback.is_overdue(self, now: Duration) -> Bool {
  // The change, on or off, is half a short flash late or more. This counts in microseconds.
  claim result == any change: Int {
    lamp.is_next_change(@transmission, @delivered, change)
      and (now - @started).micros() - 1000 * change >= 500 * @transmission.timing.short_flash
  }

  due = @transmission.next_change(@delivered) else return false
  late = now - @started - Duration.from_ms(due)
  late >= Duration.from_ms(@transmission.timing.short_flash) / 2
}

pub fn Playback.is_lit(self) -> Bool {
  claim result == lamp.is_flash_due(@transmission, @position)

  @transmission.is_lit(@position)
}

// Returns how long until the lamp changes, or none if the last flash is over. Each wait is worked
// out from the schedule, so a timer that's late doesn't delay the flashes after it.
pub fn Playback.next_wait(self) -> Duration? {
  claim match @transmission.next_change(@position) {
    some(next) => result == Duration.from_ms(next - @position)
    none => result is none
  }

  Duration.from_ms(try @transmission.next_change(@position) - @position)
}

pub fn Playback.letters_begun(self) -> List<SentLetter> {
  @transmission.letters.filter(sent => sent.start <= @position)
}
