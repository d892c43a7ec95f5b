// flashlight [--scout NAME] [--logbooks DIR] [--letters N] [--pause N] [--flash N]
// flashlight --report [--scout NAME] [--logbooks DIR]
//
// Runs the trainer on the terminal until the learner quits, or prints the leader's report.
import cli
import io
import screen_io { ScreenIo }
import settings
import tasks
import terminal
import extra/term_ui as ui
import ./app { App }
import ./carry_on
import ./complaint { refuse }
import ./delivery { Delivery, TrackedScreen, Tracker }
import ./lamp
import ./leader
import ./logbook { Logbook }
import ./logbook_files { Name }
import ./progress
import ./saving
import ./scout { Scout }
import ./view

// Teaches you to read Morse code from a blinking lamp.
data Options {
  scout: Name?,                    // practice as this scout, and keep their logbook
  logbooks: cli.File?,             // the folder of logbooks, ~/.flashlight by default
  letters: progress.LetterCount?,  // letters to start with, 3 by default
  pause: lamp.Pause?,              // short flashes of dark between letters, 12 at first
  flash: lamp.ShortFlash?,         // milliseconds in a short flash, 250 at first
  report: Bool,                    // print how every scout is doing, or just the one that's named
}
  where not report or (letters is none and pause is none and flash is none),
    "--report can't be used with --letters, --pause or --flash"

Options is cli.Cli { scout as "--scout NAME", logbooks as "--logbooks DIR" }

type Practice { app: App, scout: Scout? }

// Nothing writes a logbook but a scout's own save.
claim never uses files except [files.read, logbook_files.lock, Scout.save]

// How long the program has to finish after a signal such as SIGTERM.
const time_to_stop = 5s

// The view runs again as soon as a change of the lamp has been delivered, to see how late that was.
fn run_view(edit state: Practice) -> ui.Ending {
  on_receipt = tasks.Notify.new()
  options = ui.Options { redraw_on: on_receipt, frame_interval: 0s }
  with Delivery = Tracker.new(), ScreenIo = TrackedScreen { on_receipt } {
    ui.run(edit state, options, (edit draft, edit provider) => with ui.View = edit provider {
      view.show(edit draft.app, edit draft.scout)
    })
  }
}

// Takes over the terminal, runs the view until it ends, and then puts the terminal back.
fn run_on_screen(edit state: Practice) -> ui.Ending {
  (ending, received) = terminal.full_screen(time_to_stop, screen => with ScreenIo = screen.io() {
    run_view(edit state)
  })

  // If a signal stopped the program, it exits by that signal once main has returned.
  if received is some(signal) { Signals.exit_with_signal(signal) }
  ending
}

fn Options.folder(self) -> Path {
  if @logbooks is some(given) { return given.path() }
  settings.path("HOME/.flashlight") else fail settings.invalid("HOME", "it isn't set")
}

fn Options.blank_logbook(self) -> Logbook {
  Logbook.blank(
    @letters else progress.first_letters,
    @pause else lamp.longest_pause,
    @flash else lamp.default_flash,
  )
}

fn practice(options: Options, book: Logbook, take scout: Scout?) -> u8 {
  var state = Practice { app: App.new(book, Random.bytes(8).load_le64(0)), scout }
  ending = run_on_screen(edit state) catch e {
    _ = saving.at_exit(state.app, edit state.scout)
    return io.report(1, "flashlight: can't use the terminal: {e}")
  }

  is_saved = saving.at_exit(state.app, edit state.scout)
  command = carry_on.line(state.app.logbook(), state.scout, options.logbooks)
  Console.print("To carry on next time: {command}")
  if not is_saved { return 1 }

  match ending {
    :quit => 0
    :interrupted => 130  // as a shell reports Ctrl-C
  }
}

fn practice_as(name: Name, options: Options) -> u8 {
  // If the logbook were read first, another run could save more before this one had the lock.
  claim before logbook_files.read(_, whose) { logbook_files.lock(_, whose) returned _ }

  folder = options.folder() catch e { return refuse(1, "{e}") }
  _lock = logbook_files.lock(folder, name) catch e { return refuse(1, e.message(name)) }
  saved = logbook_files.read(folder, name) catch e { return refuse(1, e.message(name)) }
  if saved is not none and options.letters is not none {
    return refuse(2, "--letters is only for a new scout, and {name} has a logbook")
  }

  var book = if saved is some(found) { copy found.book } else { options.blank_logbook() }
  book.set_timing(options.pause, options.flash)
  practice(options, book, Scout.new(folder, name, book, saved))
}

fn report(options: Options) -> u8 {
  // The report changes nothing, and takes no lock.
  claim never uses files except [files.read]

  folder = options.folder() catch e { return refuse(1, "{e}") }
  leader.print_report(folder, options.scout)
}

pub fn main() -> u8 {
  options = cli.read<Options>("flashlight") catch e { return cli.report(e) }
  if options.report { return report(options) }

  match options.scout {
    some(name) => practice_as(name, options)
    none => practice(options, options.blank_logbook(), none)
  }
}
