// Runs the real main for the tests in this folder, on a simulated machine that has a disk and any
// number of terminals.
import json
import extra/tui
import server/scenarios { HostProcess, run_command, wait, write_file }
import ../copies
import ../main
import ../morse { Letter }

pub fn at_camp(scene: fn()) {
  run_as_written()
  scenarios.run(main.main, autostart: false, settings: ["HOME=/camp"], scene)
}

// What the leader's report prints.
pub fn report(arguments: Str = "") -> Text {
  printed = run_command("--report {arguments}")
  expect printed.exit_code == 0 and printed.stderr == ""
  printed.stdout
}

// ---- A run on a terminal

// A run of the program, and what's on its screen.
pub data Tent { process: HostProcess, pane: tui.Pane, bytes_drawn: Size = 0 }

pub fn Tent.new(arguments: Str) -> Tent {
  process = scenarios.start_command(arguments, has_terminal: true)
  wait(200ms)
  Tent { process, pane: tui.Pane.new(80, 24, 0) }
}

pub fn Tent.sees(edit self, text: Str) -> Bool {
  output = @process.terminal_output()
  _ = @pane.push(output.bytes[@bytes_drawn..])
  @bytes_drawn = output.size
  @pane.frame(0).text().contains(text)
}

pub fn Tent.press(self, keys: Str) {
  @process.type_text(keys)
  wait(100ms)
}

// Asks for a message with this key, and reads it from the lamp. Its short flashes have to last 200
// to 250 ms.
pub fn Tent.read_message(edit self, key: Str = "\r") -> Text {
  @press(key)
  var seen = ""
  while not @sees("check my copy") {
    expect @sees("type each letter")
    seen.add(if @sees("████") { "#" } else { " " })
    wait(100ms)
  }

  groups = seen.split_text("     ").filter(group => not group.is_blank())
  codes =
    groups.map(group => group.words().map(lit => if lit.size < 5 { "." } else { "-" }).join(""))
  codes
    .map(
      code => Letter.all.first_where(letter => letter.code == code)?.name else panic("not a letter")
    )
    .join("")
}

pub fn Tent.copy_perfectly(edit self) { @press("{@read_message()}\r") }

pub fn Tent.watch_new_letter(edit self, letter: Letter) {
  @press("\r")
  expect @sees("This is your new letter, {letter.capital()}")
  wait(5s)
  expect @sees("send me a message")
}

// Presses Esc until it ends with this code, and returns the command that it gives to carry on with.
pub fn Tent.quit(self, code: Int = 0) -> Text {
  @press("\x1b")
  if @process.exit_code() is none { @press("\x1b") }
  expect @process.wait_for_exit(1s) == code
  (_, command) = @process.stdout().cut_text("To carry on next time: ")
  (command else panic("there's no carry-on line")).trim()
}

// ---- Logbooks to start from

pub const anns_file = "/camp/.flashlight/ANN.logbook"

// She has seven letters, pause 7 and a star, and is offered a drill of S as I.
pub fn anns_logbook() -> Text {
  json.encode(copies.logbook_after(7, copies.by_ann_with_star()))
}

pub fn ann_practicing() -> Tent {
  write_file(anns_file, anns_logbook())
  expect report().starts_with("ANN: letters 7, pause 7, stars 1, copies 4\n")
  Tent.new("--scout ann")
}

pub fn logbook_of_twenty() -> Text { json.encode(copies.logbook_after(20, [])) }
