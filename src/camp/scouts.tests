// Scouts come back to their own logbooks, and practice without --scout saves nothing.
import json
import server/scenarios { CommandResult, read_file, run_command, wait, write_file }
import ../copies
import ../main
import ./tent { Tent, anns_file, anns_logbook, at_camp, report }

with scenarios

test "a scout comes back to their stars after a kill, and to a blink only while it's owed" {
  at_camp(() => {
    var bo = Tent.new("--scout Bo")
    for _ in 0..3 { bo.copy_perfectly() }
    bo.process.signal(:kill)

    bo = Tent.new("--scout BO")
    expect bo.sees("3 letters   pause 11   ★ ★ ★ ☆")
    bo.copy_perfectly()
    expect bo.sees("a new letter: N") and bo.quit() == "flashlight --scout BO"

    bo = Tent.new("--scout bo")
    bo.watch_new_letter(:n)
    _ = bo.quit()

    bo = Tent.new("--scout bo")
    expect bo.read_message().contains("n")
    expect report() == "BO: letters 4, pause 11, stars 0, copies 4\n"
  })
}

test "a returning scout's --pause and --flash are saved with their next copy, and --letters is refused" {
  at_camp(() => {
    saved = json.encode(copies.logbook_after(7, copies.by_ann()))
    write_file(anns_file, saved)

    for arguments in ["--scout ann --letters 9", "--scout ../ann", "--scout 7up"] {
      expect run_command(arguments) is CommandResult { exit_code: 2, stdout: "", .. }
    }

    expect Tent.new("--scout ann --pause 9 --flash 200").quit() == "flashlight --scout ANN"
    expect read_file(anns_file) == saved

    var ann = Tent.new("--scout ann --pause 9 --flash 200")
    expect ann.sees("ANN  weak (!): E T S")
    ann.copy_perfectly()
    _ = ann.quit()
    lines = report("--scout Ann")
    expect lines.starts_with("ANN: letters 7, pause 9, stars 1, copies 5\n")
    expect lines.ends_with("  mix-ups: S as I 3, TE as N 3\n")

    ann = Tent.new("--scout ann")
    expect ann.sees("7 letters   pause 9   ★ ☆ ☆ ☆")
    ann.process.type_text("t")
    wait(1550ms)
    expect ann.sees("████")
    wait(100ms)
    expect not ann.sees("████")
  })
}

test "drills leave a logbook byte for byte as it was, and the next message counts" {
  at_camp(() => {
    write_file(anns_file, anns_logbook())
    expect report().starts_with("ANN: letters 7, pause 7, stars 1, copies 4\n")
    expect report().ends_with("  mix-ups: S as I 3, TE as N 2\n")

    // A save would write the new flash length.
    var ann = Tent.new(each("--scout ann", "--scout ann --flash 200"))
    expect ann.sees("tab drill S/I")
    first = ann.read_message("\t")
    ann.press("iiiiii\r")
    expect ann.sees("You copied {first.count("i")} of 6") and ann.sees("doesn't count")
    expect read_file(anns_file) == anns_logbook()

    ann.press("{ann.read_message("\t")}\r")
    expect ann.sees("You copied 6 of 6") and ann.sees("pause 7   ★ ☆ ☆ ☆")
    expect read_file(anns_file) == anns_logbook()

    ann.copy_perfectly()
    expect report().starts_with("ANN: letters 7, pause 6, stars 2, copies 5\n")
  })
}

test "different scouts practice at once, but one who's already practicing is refused" {
  at_camp(() => {
    var ann = Tent.new("--scout ann"), bo = Tent.new("--scout bo")
    refusal = CommandResult { exit_code: 1, stderr: "flashlight: ANN is already practicing\n" }
    expect run_command("--scout ANN") == refusal

    (for_ann, for_bo) = (ann.read_message(), bo.read_message())
    ann.process.type_text("{for_ann}\r")
    bo.press("{for_bo}\r")
    bo.copy_perfectly()
    expect run_command("--scout ANN") == refusal
    expect report().lines() == [
      "ANN: letters 3, pause 12, stars 1, copies 1",
      "BO: letters 3, pause 11, stars 2, copies 2",
    ]

    ann.process.signal(:kill)
    bo.process.signal(:kill)
    (ann, bo) = (Tent.new("--scout ann"), Tent.new("--scout bo"))
    expect ann.sees("★ ☆ ☆ ☆") and bo.sees("★ ★ ☆ ☆")
  })
}

test "practice without --scout changes no files, and nor does a report on a missing folder" {
  at_camp(() => {
    before = scenarios.main_host().edit_disk(disk => disk.changes_tried)
    var tent = Tent.new("--logbooks books")
    tent.copy_perfectly()
    expect tent.quit() == "flashlight --letters 3 --pause 12"
    expect report("--logbooks books") == "No scouts yet.\n"
    expect scenarios.main_host().edit_disk(disk => disk.changes_tried) == before
  })
}

// ---- Folders and logbooks that are refused

test "a logbook that's cut short is refused, and left as it is" {
  at_camp(() => {
    for name in ["ann", "bo"] {
      var tent = Tent.new("--scout {name} --logbooks books --letters 4")
      tent.watch_new_letter(:n)
      _ = tent.quit()
    }

    whole = read_file("books/ANN.logbook") else panic("Ann wasn't saved")
    for cut in [whole[..whole.size / 2], ""] {
      write_file("books/ANN.logbook", cut)
      refused = run_command("--scout ann --logbooks books")
      expect refused.exit_code == 1 and refused.stderr.contains("ANN's logbook is damaged")
      expect run_command("--report --logbooks books")
        == CommandResult { ..refused, stdout: "BO: letters 4, pause 12, stars 0, copies 0\n" }
      expect read_file("books/ANN.logbook") == cut
    }
  })
}

test "without HOME, the folder of logbooks has to be named" {
  run_as_written()
  scenarios.run(main.main, autostart: false, () => {
    for arguments in ["--scout ann", "--report"] {
      expect run_command(arguments)
        == CommandResult { exit_code: 1, stderr: "flashlight: HOME: it isn't set\n" }
    }

    write_file("books/ANN.logbook", anns_logbook())
    expect report("--logbooks books").starts_with("ANN: letters 7, pause 7, stars 1, copies 4\n")
  })
}

test "a file that's named as the folder of logbooks is refused, and left as it is" {
  (arguments, refusal) = each(
    ("--scout ann", "flashlight: can't lock ANN's logbook: notes: it isn't a folder\n"),
    ("--report", "flashlight: notes: it isn't a folder\n"),
  )
  at_camp(() => {
    write_file("notes", "Bring a torch.")
    expect run_command("{arguments} --logbooks notes")
      == CommandResult { exit_code: 1, stderr: refusal }
    expect read_file("notes") == "Bring a torch."
  })
}
