// The leader's report of who needs help.
import ./logbook { Logbook }
import ./logbook_files { Name }

// One scout's lines.
pub fn summary(name: Name, book: Logbook) -> Text {
  (state, kept) = (book.progress, book.record)
  weak = kept.weak_letters()
    .map(letter => "{letter.capital()} {kept.times_wrong(letter)}/{kept.tries_of(letter).size}")
  mix_ups = kept.common_mix_ups().map(((mix_up, times)) => "{mix_up.name()} {times}")

  var lines = "{name}: letters {state.letters}, pause {state.pause}, stars {state.stars}, copies {kept.copies}"
  if not weak.is_empty() { lines.add("\n  weak: {weak.join(", ")}") }
  if not mix_ups.is_empty() { lines.add("\n  mix-ups: {mix_ups.join(", ")}") }
  lines
}
