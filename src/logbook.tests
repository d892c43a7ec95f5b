import ./copies

fn after_two_copies() -> Logbook { copies.logbook_after(7, copies.by_ann()[..2]) }

// Later versions have to go on reading this.
const saved: Text = `{"progress":{"letters":7,"pause":7,"stars":0,"shaky":["s"]},"short_flash":250,`
  + `"owes_blink":false,"record":{"copies":2,"tries":[["right","wrong","right","right"],`
  + `["wrong","right","right"],[],["right"],["right","right"],["right","right"],`
  + `["wrong","wrong","wrong","right"],[],[],[],[],[],[],[],[],[],[],[],[],[],[],[],[],[],[],[]],`
  + `"mix_ups":[[{"sent":["s"],"typed":["i"]},{"sent":["s"],"typed":["i"]},`
  + `{"sent":["t","e"],"typed":["n"]}],[{"sent":["s"],"typed":["i"]}]]}}`

test "a saved logbook opens as it was" {
  expect json.encode(after_two_copies()) == saved
  expect json.decode_saved<Logbook>(saved) == after_two_copies()
}

test "a logbook that's cut short anywhere is refused" {
  for size in 0..saved.size {
    expect json.decode_saved<Logbook>(saved[..size]) fails json.Error { .. }
  }
}

test "a logbook with a value that's impossible or missing is refused" {
  edits: List<(Str, Str)> = each(
    [(`"letters":7`, `"letters":27`)],
    [(`"letters":7`, `"letters":6`), (`"shaky":["s"]`, `"shaky":[]`)],  // S has been tried.
    [(`"pause":7`, `"pause":2`)],
    [(`"stars":0`, `"stars":3`)],  // There were only two copies.
    [(`"stars":0,`, "")],
    [(`"shaky":["s"]`, `"shaky":["z"]`)],
    [(`"short_flash":250`, `"short_flash":0`)],
    [(`"stars":0`, `"stars":1`), ("false", "true")],
    [(`"copies":2`, `"copies":1`)],
    [(`"copies":2`, `"copies":-2`)],
    [(`"tries":[[`, `"tries":[[` + `"right",`.repeat(7))],
    [(`[],[]],`, `[]],`)],
    [(`"typed":["i"]`, `"typed":["s"]`)],
    [(`"typed":["i"]`, `"typed":[]`)],
    [(`"typed":["n"]`, `"typed":["a"]`)],
    [(`"sent":["s"]`, `"sent":["h"]`)],
  )
  var damaged = saved
  for (from, to) in edits { damaged = damaged.replace(from, to) }
  expect json.decode_saved<Logbook>(damaged) fails json.Error { .. }
}

test "a pause or a flash that's given replaces the saved one" {
  var book = after_two_copies()
  book.set_timing(none, 200)
  expect book.progress.pause == 7 and book.short_flash == 200

  book.set_timing(9, none)
  expect book.progress.pause == 9 and book.short_flash == 200
}
