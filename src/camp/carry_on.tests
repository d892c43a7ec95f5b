// Which options the carry-on line has. test/carry_on.py gives such lines to bash.
import server/scenarios { CommandResult, run_command, write_file }
import ./tent { Tent, at_camp, logbook_of_twenty, report }

with scenarios

test "until a scout is saved, the carry-on line has all of their options" {
  at_camp(() => {
    for folder in [" books", " 'our books'", "=-books", " 'café'", " 'two\nlines'"] {
      arguments = "--scout ANNE --logbooks{folder} --letters 5 --pause 6 --flash 200"
      for _ in 0..2 {
        expect Tent.new(arguments).quit() == "flashlight {arguments}"
      }
    }

    expect report("--logbooks books") == "No scouts yet.\n"
    expect run_command("--report --logbooks books --scout anne")
      == CommandResult { exit_code: 1, stderr: "flashlight: there's no scout called ANNE\n" }
  })
}

test "a new scout who's given a logbook, and saves nothing, carries on with it" {
  at_camp(() => {
    cy = Tent.new("--scout cy")
    write_file("/camp/.flashlight/CY.logbook", logbook_of_twenty())
    expect cy.quit() == "flashlight --scout CY"
  })
}
