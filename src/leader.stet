// The leader's report of who needs help.
import ./complaint { refuse }
import ./logbook { Logbook }
import ./logbook_files { Name }

// Prints every scout in the folder, or just the one that's named. Returns the exit code.
pub fn print_report(folder: Path, only: Name?) -> u8 {
  if only is some(name) { return print_summary(folder, name) }

  names = logbook_files.names(folder) catch e { return refuse(1, e.unquoted()) }
  if names.is_empty() { Console.print("No scouts yet.") }

  var code: u8 = 0
  for name in names { code = max(code, print_summary(folder, name)) }
  code
}

// Returns the exit code.
fn print_summary(folder: Path, name: Name) -> u8 {
  saved = logbook_files.read(folder, name) catch e { return refuse(1, e.message(name)) }
  book = saved?.book else return refuse(1, "there's no scout called {name}")
  Console.print(summary(name, book))
  0
}

// One scout's lines.
fn summary(name: Name, book: Logbook) -> Text {
  (state, kept) = (book.progress, book.record)
  weak = kept.weak_letters()
    .map(letter => "{letter.capital()} {kept.times_wrong(letter)}/{kept.tries_of(letter).size}")
  mix_ups = kept.common_mix_ups().map(((mix_up, times)) => "{mix_up.name()} {times}")

  var lines = "{name}: letters {state.letters}, pause {state.pause}, stars {state.stars}, copies {kept.copies}"
  if not weak.is_empty() { lines.add("\n  weak: {weak.join(", ")}") }
  if not mix_ups.is_empty() { lines.add("\n  mix-ups: {mix_ups.join(", ")}") }
  lines
}
