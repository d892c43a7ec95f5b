// flashlight [--scout NAME] [--logbooks DIR] [--letters N] [--pause N] [--flash N]
// flashlight --report [--scout NAME] [--logbooks DIR]
//
// Runs the trainer on the terminal until the learner quits, or prints the leader's report.
import cli
import io
import screen_io { ScreenIo }
import settings
import shlex
import system
import tasks
import terminal
import extra/term_ui as ui
import ./app { App }
import ./delivery { Delivery, TrackedScreen, Tracker }
import ./lamp
import ./leader
import ./logbook { Logbook }
import ./logbook_files { Name }
import ./progress
import ./saving
import ./scout { Scout }
import ./view

// Teaches you to read Morse code from a blinking lamp.
data Options {
  scout: Name?,                    // practice as this scout, and keep their logbook
  logbooks: cli.File?,             // the folder of logbooks, ~/.flashlight by default
  letters: progress.LetterCount?,  // letters to start with, 3 by default
  pause: lamp.Pause?,              // short flashes of dark between letters, 12 at first
  flash: lamp.ShortFlash?,         // milliseconds in a short flash, 250 at first
  report: Bool,                    // print how every scout is doing, or just the one that's named
}
  where not report or (letters is none and pause is none and flash is none),
    "--report can't be used with --letters, --pause or --flash"

Options is cli.Cli { scout as "--scout NAME", logbooks as "--logbooks DIR" }

type Practice { app: App, scout: Scout? }

// Nothing writes a logbook but a scout's own save.
claim never uses files except [files.read, logbook_files.lock, Scout.save]

// At this length, the lamp flashes no more than twice a second.
const default_flash = 250

// How long the program has to finish after a signal such as SIGTERM.
const time_to_stop = 5s

// The view runs again as soon as a change of the lamp has been delivered, to see how late that was.
fn run_view(edit state: Practice) -> ui.Ending {
  on_receipt = tasks.Notify.new()
  options = ui.Options { redraw_on: on_receipt, frame_interval: 0s }
  with Delivery = Tracker.new(), ScreenIo = TrackedScreen { on_receipt } {
    ui.run(edit state, options, (edit draft, edit provider) => with ui.View = edit provider {
      view.show(edit draft.app, edit draft.scout)
    })
  }
}

// Takes over the terminal, runs the view until it ends, and then puts the terminal back.
fn run_on_screen(edit state: Practice) -> ui.Ending {
  (ending, received) = terminal.full_screen(time_to_stop, screen => with ScreenIo = screen.io() {
    run_view(edit state)
  })

  // If a signal stopped the program, it exits by that signal once main has returned.
  if received is some(signal) { Signals.exit_with_signal(signal) }
  ending
}

fn refuse(code: u8, reason: Str) -> u8 {
  io.report(code, "flashlight: {system.unquoted_line(reason)}")
}

fn Options.folder(self) -> Path {
  if @logbooks is some(given) { return given.path() }
  settings.path("HOME/.flashlight") else fail settings.invalid("HOME", "it isn't set")
}

fn Options.blank_logbook(self) -> Logbook {
  Logbook.blank(
    @letters else progress.first_letters,
    @pause else lamp.longest_pause,
    @flash else default_flash,
  )
}

// Bash reads this back as the folder's very bytes, even after it has been copied from a screen.
fn shell_word(folder: cli.File) -> Text {
  // Bytes that aren't UTF-8 come as characters that are unsafe to print.
  if folder.text().char_list().all(char => char == '\n' or not char.is_unsafe_to_print()) {
    return shlex.quote(folder.text())
  }

  spelled = folder.setting().exact_bytes().map(byte => match byte {
    ' '..='~' if byte is not '\'' | '\\' | '!' => "{Char(byte)}"
    else => "\\x{byte.hex(2)}"
  })

  "$'{spelled.join("")}'"
}

fn command_to_resume(options: Options, state: Practice) -> Text {
  var command = "flashlight"
  if state.scout is some(named) {
    command.add(" --scout {named.name}")
    if options.logbooks is some(folder) {
      // As a word of its own, a folder that begins with a dash would be taken for an option.
      separator = if folder.text().starts_with("-") { "=" } else { " " }
      command.add(" --logbooks{separator}{shell_word(folder)}")
    }

    if named.has_logbook() { return command }
  }

  book = state.app.logbook()
  command.add(" --letters {book.progress.letters} --pause {book.progress.pause}")
  if book.short_flash == default_flash { command } else { "{command} --flash {book.short_flash}" }
}

fn practice(options: Options, book: Logbook, take scout: Scout?) -> u8 {
  var state = Practice { app: App.new(book, Random.bytes(8).load_le64(0)), scout }
  ending = run_on_screen(edit state) catch e {
    _ = saving.at_exit(state.app, edit state.scout)
    return io.report(1, "flashlight: can't use the terminal: {e}")
  }

  is_saved = saving.at_exit(state.app, edit state.scout)
  Console.print("To carry on next time: {command_to_resume(options, state)}")
  if not is_saved { return 1 }

  match ending {
    :quit => 0
    :interrupted => 130  // as a shell reports Ctrl-C
  }
}

fn practice_as(name: Name, options: Options) -> u8 {
  // If the logbook were read first, another run could save more before this one had the lock.
  claim before logbook_files.read(_, whose) { logbook_files.lock(_, whose) returned _ }

  folder = options.folder() catch e { return refuse(1, "{e}") }
  _lock = logbook_files.lock(folder, name) catch e { return refuse(1, e.message(name)) }
  saved = logbook_files.read(folder, name) catch e { return refuse(1, e.message(name)) }
  if saved is not none and options.letters is not none {
    return refuse(2, "--letters is only for a new scout, and {name} has a logbook")
  }

  var book = if saved is some(found) { copy found.book } else { options.blank_logbook() }
  book.set_timing(options.pause, options.flash)
  practice(options, book, Scout.new(folder, name, book, saved))
}

// Returns the exit code.
fn print_summary(folder: Path, name: Name) -> u8 {
  saved = logbook_files.read(folder, name) catch e { return refuse(1, e.message(name)) }
  book = saved?.book else return refuse(1, "there's no scout called {name}")
  Console.print(leader.summary(name, book))
  0
}

fn print_report(options: Options) -> u8 {
  // The report changes nothing, and takes no lock.
  claim never uses files except [files.read]

  folder = options.folder() catch e { return refuse(1, "{e}") }
  if options.scout is some(name) { return print_summary(folder, name) }

  names = logbook_files.names(folder) catch e { return refuse(1, e.unquoted()) }
  if names.is_empty() { Console.print("No scouts yet.") }

  var code: u8 = 0
  for name in names { code = max(code, print_summary(folder, name)) }
  code
}

pub fn main() -> u8 {
  options = cli.read<Options>("flashlight") catch e { return cli.report(e) }
  if options.report { return print_report(options) }

  match options.scout {
    some(name) => practice_as(name, options)
    none => practice(options, options.blank_logbook(), none)
  }
}
