// The state of the trainer, and what the learner can do to it. It knows nothing about the screen,
// and the caller says what time it is.
import ./lamp { Symbol, Timing, Transmission }
import ./morse { Letter }
import ./playback { Playback }

pub type App {
  pub readonly known: List<Letter>,
  pub readonly timing: Timing,
  pub readonly playback: Playback? = none,
}

pub fn App.new() -> App {
  App { known: [:e, :t, :a], timing: Timing { short_flash: 250, pause: lamp.longest_pause } }
}

// Blinks a letter, if it's one that has been introduced.
pub fn App.demonstrate(edit self, letter: Letter, now: Duration) {
  if not @known.has(letter) { return }
  @playback = Playback.new(Transmission.new([Symbol { letter, starts_word: true }], @timing), now)
}

// Call this when the lamp is due to change.
pub fn App.tick(edit self, now: Duration) {
  if edit @playback is some(playing) { playing.advance(now) }
}
