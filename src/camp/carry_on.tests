// Which options the carry-on line has. test/carry_on.py gives such lines to bash.
import server/scenarios { CommandResult, run_command, write_file }
import ./tent { Tent, ann_practicing, at_camp, logbook_of_twenty, report }

with scenarios

test "until a scout is saved, the carry-on line has all of their options" {
  at_camp(() => {
    for folder in [" books", " 'our books'", "=-books", " 'café'", " 'two\nlines'"] {
      arguments = "--scout ANNE --logbooks{folder} --letters 5 --pause 6 --flash 200"
      for _ in 0..2 {
        expect Tent.new(arguments).quit() == "flashlight {arguments}"
      }
    }

    expect report("--logbooks books") == "No scouts yet.\n"
    expect run_command("--report --logbooks books --scout anne")
      == CommandResult { exit_code: 1, stderr: "flashlight: there's no scout called ANNE\n" }
  })
}

test "a new scout who's given a logbook, and saves nothing, carries on with it" {
  at_camp(() => {
    cy = Tent.new("--scout cy")
    write_file("/camp/.flashlight/CY.logbook", logbook_of_twenty())
    expect cy.quit() == "flashlight --scout CY"
  })
}

test "if the disk can't be read at the end, only a new scout's line has their options" {
  at_camp(() => {
    (ann, cy) = (ann_practicing(), Tent.new("--scout cy"))
    scenarios.main_host().edit_disk(disk => { disk.failing_calls = List.filled(64, 0) })
    expect ann.quit() == "flashlight --scout ANN"
    expect cy.quit() == "flashlight --scout CY --letters 3 --pause 12"
  })
}
