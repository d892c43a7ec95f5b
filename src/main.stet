// flashlight [--letters N] [--pause N] [--flash N]
//
// Runs the trainer on the terminal until the learner quits.
import cli
import io
import screen_io { ScreenIo }
import terminal
import extra/term_ui as ui
import ./app { App }
import ./lamp
import ./logbook { Logbook }
import ./progress { Progress }
import ./view

// Teaches you to read Morse code from a blinking lamp.
data Options {
  letters: progress.LetterCount = progress.first_letters,  // letters to start with
  pause: lamp.Pause = lamp.longest_pause,                  // short flashes of dark between letters
  flash: lamp.ShortFlash = default_flash,                  // milliseconds in a short flash
}

Options is cli.Cli

// At this length, the lamp flashes no more than twice a second.
const default_flash = 250

// How long the program has to finish after a signal such as SIGTERM.
const time_to_stop = 5s

// Takes over the terminal, runs the view until it ends, and then puts the terminal back.
fn run_on_screen(edit app: App) -> ui.Ending {
  (ending, received) = terminal.full_screen(time_to_stop, screen => with ScreenIo = screen.io() {
    ui.run(edit app, (edit draft, edit provider) => with ui.View = edit provider {
      view.show(edit draft)
    })
  })

  // If a signal stopped the program, it exits by that signal once main has returned.
  if received is some(signal) { Signals.exit_with_signal(signal) }
  ending
}

// Nothing is saved, so this is how a learner gets back to where they were.
fn command_to_resume(state: Progress, flash: lamp.ShortFlash) -> Text {
  command = "flashlight --letters {state.letters} --pause {state.pause}"
  if flash == default_flash { command } else { "{command} --flash {flash}" }
}

fn main() -> u8 {
  options = cli.read<Options>("flashlight") catch e { return cli.report(e) }
  var app = App.new(
    Logbook.blank(options.letters, options.pause, options.flash),
    Random.bytes(8).load_le64(0),
  )
  ending = run_on_screen(edit app) catch e {
    return io.report(1, "flashlight: can't use the terminal: {e}")
  }

  Console.print("To carry on next time: {command_to_resume(app.progress, options.flash)}")
  match ending {
    :quit => 0
    :interrupted => 130  // as a shell reports Ctrl-C
  }
}
