// These tests run the real main on a fake terminal. Time is simulated, so waiting takes no time.
import sockets { FakeSignals }
import system { FakeEnv, FakeLog, FakeStdin, FakeStdout }
import unix { FakeTerminal }

with Env = FakeEnv.new(),
  Log = FakeLog.new(),
  Signals = FakeSignals.new(),
  Stdin = FakeStdin { input: [], stays_open: true },
  Stdout, Console = FakeStdout.new(),
  Terminal = FakeTerminal.new()

test "Esc quits, and the terminal is put back" {
  // If the Esc were lost, the program would rightly keep running.
  run_as_written()
  Stdin.after(2s, "\x1b")
  expect main() == 0 and Terminal.mode is :normal
  expect Stdout.out.contains("Flashlight")
}

test "Ctrl-C isn't a success" {
  run_as_written()
  Stdin.after(1s, "\x03")
  expect main() == 130
}

test "the terminal is put back after SIGTERM" {
  run_as_written()  // If the signal were lost, the program would rightly keep running.
  Signals.after(1s, :term)
  _ = main()
  expect Terminal.mode is :normal and Signals.exit_signal == :term
}

test "it says so if there's no terminal" {
  Terminal.attached = false
  expect main() == 1 and Log.lines.any(line => line.contains("can't use the terminal"))
}

test "it ends with the options to carry on with" {
  run_as_written()
  Env.arguments = ["--letters", "9", "--pause", "5", "--flash", "120"]
  Stdin.after(1s, "\x1b")
  expect main() == 0 and Stdout.out.contains("9 letters")
  expect Stdout.out.ends_with(
    "To carry on next time: flashlight --letters 9 --pause 5 --flash 120\n"
  )
}

test "--flash sets how fast the lamp blinks" {
  // A is pressed after a second, so its flashes begin at 2 s and 4 s.
  (stop_at, flashes) = each((1990ms, 0), (2010ms, 1), (3990ms, 1), (4010ms, 2))
  run_as_written()
  Env.arguments = ["--flash", "1000"]
  Stdin.after(1s, "a")
  Signals.after(stop_at, :term)
  _ = main()
  expect Stdout.out.utf8_lossy().count("▄████████▄") == flashes
}

test "an option that's out of range is refused" {
  run_as_written()
  Env.arguments = [
    each("--letters=2", "--letters=27", "--pause=2", "--pause=13", "--flash=49", "--flash=2001"),
  ]
  expect main() == 2 and Stdout.out.is_empty()
}
