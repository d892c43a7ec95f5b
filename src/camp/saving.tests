// Saves that fail, and logbooks that something else changes during practice.
import io
import json
import sim
import server/scenarios { read_file, wait, write_file }
import ../copies
import ../main
import ./tent { Tent, ann_practicing, anns_file, anns_logbook, at_camp, logbook_of_twenty, report }

with scenarios

const changed_notice = "Your logbook wasn't saved: it changed while you were practicing"

// A save makes fewer calls to the disk than this.
const calls_in_a_save = 64

type DiskCall = Int where 0 <= it < calls_in_a_save

fn disk_fails_after(calls: Int?) {
  scenarios.main_host().edit_disk(disk => {
    disk.failing_calls = if calls is some(count) { [count] } else { [] }
  })
}

// Has an empty copy checked, which is the quickest way to a save. The disk fails after this many
// calls, if there are that many.
fn Tent.save(edit self, failing_call: Int? = none) {
  @press("\r")
  wait(2m)
  disk_fails_after(failing_call)
  @press("\r")
  disk_fails_after(none)
  expect @sees("You copied 0")
}

// Replaces the folder with a copy of it, whose lock nobody holds, and starts another Ann there.
fn second_ann() -> Tent {
  scenarios.main_host().run_function(() => io.rename("/camp/.flashlight", "/camp/old"))
  for file in ["ANN.logbook", "ANN.lock"] {
    write_file("/camp/.flashlight/{file}", read_file("/camp/old/{file}") else panic("it's missing"))
  }

  Tent.new("--scout ann")
}

// ---- A disk that fails

test "quitting tries a failed save again, and exits 1 if that fails too" {
  (key, is_mended, code) =
    each(("\x1b", true, 0), ("\x1b", false, 1), ("\x03", true, 130), ("\x03", false, 1))
  at_camp(() => {
    var bo = Tent.new("--scout bo --letters 4")
    scenarios.set_disk_fault(:full)
    bo.watch_new_letter(:n)
    expect bo.sees("Your logbook wasn't saved")

    if is_mended { scenarios.set_disk_fault(:ok) }
    bo.press(key)
    expect bo.process.wait_for_exit(1s) == code
    expect bo.sees("BO's logbook wasn't saved") == not is_mended
    expect bo.sees("--scout BO --letters 4") == not is_mended
    expect (read_file("/camp/.flashlight/BO.logbook") is not none) == is_mended
  })
}

test "a signal that stops the run tries a failed save again" {
  at_camp(() => {
    var bo = Tent.new("--scout bo --letters 4")
    scenarios.set_disk_fault(:full)
    bo.watch_new_letter(:n)
    scenarios.set_disk_fault(:ok)
    bo.process.signal(:term)
    expect bo.process.wait_for_exit(1s) == 143
    expect read_file("/camp/.flashlight/BO.logbook") is not none
  })
}

test "whatever fails during a save, the logbook opens with the last good save, and others' stay" {
  set_time_limit(120s)
  scenarios.run(main.main, autostart: false, settings: ["HOME=/camp"], () => {
    sim.set_max_delay(1ms)  // The lamp is read by the clock.
    saved = json.encode(copies.logbook_after(3, [copies.copied("tea", "t e a")]))
    for name in ["ANN", "BO"] { write_file("/camp/.flashlight/{name}.logbook", saved) }

    var bo = Tent.new("--scout bo")
    bo.press(bo.read_message())
    simulate(() => {
      bo.press("\r")
      wait(1s)
    })

    seems_saved = bo.sees("You copied") and not bo.sees("wasn't saved")
    scenarios.power_loss()

    lines = report("--scout bo")
    expect lines == "BO: letters 3, pause 5, stars 2, copies 2\n"
      or (lines == "BO: letters 3, pause 6, stars 1, copies 1\n" and not seems_saved)
    expect Tent.new("--scout bo").quit() == "flashlight --scout BO"
    expect read_file(anns_file) == saved
  })
}

test "whichever step of a save fails, the next copy is saved" {
  set_time_limit(120s)
  call: DiskCall = each(0..calls_in_a_save)
  at_camp(() => {
    var ann = ann_practicing()
    message = ann.read_message()
    disk_fails_after(call)
    ann.press("{message}\r")
    if call == 0 { expect ann.sees("wasn't saved") }
    if call == calls_in_a_save - 1 { expect not ann.sees("saved") }

    disk_fails_after(none)
    ann.copy_perfectly()
    expect not ann.sees("saved")
    expect report().starts_with("ANN: letters 7, pause 6, stars 3, copies 6\n")
  })
}

test "whichever step of a save fails, quitting saves it through to the disk" {
  set_time_limit(120s)
  call: DiskCall = each(0..calls_in_a_save)
  at_camp(() => {
    var ann = ann_practicing()
    ann.save(call)
    _ = ann.quit(0)
    scenarios.power_loss()
    expect report().starts_with("ANN: letters 7, pause 8, stars 1, copies 5\n")
  })
}

test "whichever step of a save fails, the old logbook is only replaced if it never left" {
  set_time_limit(120s)
  call: DiskCall = each(0..calls_in_a_save)
  at_camp(() => {
    var ann = ann_practicing()
    ann.save(call)
    was_replaced = read_file(anns_file) != anns_logbook()
    write_file(anns_file, anns_logbook())
    ann.save()
    expect (read_file(anns_file) == anns_logbook()) == was_replaced
  })
}

// ---- A logbook that's changed

test "a logbook that's put in during practice is left as it is, even a damaged one" {
  put_in = each(logbook_of_twenty(), "\{")
  at_camp(() => {
    var ann = ann_practicing()
    write_file(anns_file, put_in)
    ann.copy_perfectly()
    expect read_file(anns_file) == put_in
    expect ann.sees("★ ★ ☆ ☆") and ann.sees(changed_notice)

    _ = ann.quit(1)
    expect ann.sees("flashlight: ANN's logbook wasn't saved: it changed while you were practicing")
    expect read_file(anns_file) == put_in
  })
}

test "saving goes on once the old logbook is put back, or the other is removed" {
  is_removed = each(false, true)
  at_camp(() => {
    var ann = ann_practicing()
    write_file(anns_file, logbook_of_twenty())
    ann.copy_perfectly()
    expect ann.sees(changed_notice)

    if is_removed {
      scenarios.remove_file(anns_file)
    } else {
      write_file(anns_file, anns_logbook())
    }

    ann.copy_perfectly()
    expect not ann.sees("saved")
    expect report().starts_with("ANN: letters 7, pause 6, stars 3, copies 6\n")
    _ = ann.quit(0)
  })
}

test "a folder in a logbook's place is a change, and quitting tries that save again, but a drill doesn't" {
  at_camp(() => {
    var ann = ann_practicing()
    expect report().contains("S as I 3")
    anns_path: Path = "/camp/.flashlight/ANN.logbook"
    scenarios.remove_file(anns_file)
    scenarios.main_host().run_function(() => io.make_folders(anns_path))
    ann.copy_perfectly()
    expect ann.sees(changed_notice)

    scenarios.main_host().run_function(() => io.remove(anns_path))
    ann.press("{ann.read_message("\t")}\r")
    expect ann.sees("That was a drill") and ann.sees(changed_notice)
    expect read_file(anns_file) is none

    _ = ann.quit(0)
    expect report().starts_with("ANN: letters 7, pause 6, stars 2, copies 5\n")
  })
}

test "a new scout doesn't overwrite a logbook that's put in, and carries on with it" {
  at_camp(() => {
    var cy = Tent.new("--scout cy")
    message = cy.read_message()
    write_file("/camp/.flashlight/CY.logbook", logbook_of_twenty())
    cy.press("{message}\r")
    expect cy.sees(changed_notice) and cy.quit(1) == "flashlight --scout CY"

    cy = Tent.new("--scout CY")
    expect cy.sees("20 letters")
  })
}

test "a run doesn't overwrite what a second one saved in a copy of the folder" {
  at_camp(() => {
    var first = ann_practicing(), second = second_ann()
    for _ in 0..2 { second.copy_perfectly() }
    first.copy_perfectly()
    expect report().starts_with("ANN: letters 7, pause 6, stars 3, copies 6\n")
    expect first.sees(changed_notice)

    second.copy_perfectly()
    expect report().starts_with("ANN: letters 8, pause 6, stars 0, copies 7\n")
  })
}

test "of two runs that save one logbook at the same time, one is saved and the other is told" {
  at_camp(() => {
    var first = ann_practicing(), second = second_ann()
    first.press(first.read_message())
    _ = second.read_message()
    scenarios.set_disk_fault(:slow(1s))
    first.process.type_text("\r")
    second.process.type_text("\r")
    wait(1m)
    expect first.sees(changed_notice) != second.sees(changed_notice)
    expect report().contains("stars 2") == second.sees(changed_notice)
  })
}

type Step =
  | save
  | save_on_failing_disk(DiskCall)
  | put_in(List<u8>)
  | put_back(age: u8)  // One of the logbooks that have been there.
  | remove

test "whatever is done to a logbook, a run replaces just what it last read or wrote" (
  is_returning: Bool,
  steps: List<Step>,
) {
  set_time_limit(120s)
  at_camp(() => {
    // These aren't the bytes that the program would write for the same logbook.
    if is_returning { write_file(anns_file, "{anns_logbook()}\n") }
    var ann = Tent.new("--scout ann --flash 50"), own = scenarios.read_file_bytes(anns_file)
    var versions: List<List<u8>> = [own else []]
    for step in steps.first_items(6) + [Step.save] {
      before = scenarios.read_file_bytes(anns_file)
      match step {
        :save => ann.save()
        :save_on_failing_disk(call) => ann.save(call)
        :put_in(bytes) => write_file(anns_file, bytes)
        :put_back(age) => write_file(anns_file, versions[versions.size - 1 - age % versions.size])
        :remove => if before is not none { scenarios.remove_file(anns_file) }
      }

      after = scenarios.read_file_bytes(anns_file)
      if after is some(bytes) { versions.push_unique(bytes) }
      if step is not :save | :save_on_failing_disk(_) { continue }

      if before is not none and before != own {
        expect after == before
          and ann.sees(if step is :save { changed_notice } else { "wasn't saved" })
      } else {
        expect not ann.sees(changed_notice)
        if step is :save { expect after != before and not ann.sees("saved") }
        if after != before { own = after }
      }
    }
  })
}
