// Which logbooks the leader's report lists, and the options that it takes.
import file_details
import json
import server/scenarios { read_file, run_command, write_file }
import ../copies
import ./tent { Tent, anns_logbook, at_camp, report }

with scenarios

test "the report goes in order of name, and ignores other files" {
  at_camp(() => {
    for file in ["BO.logbook", "ANN-B.logbook", "ANN.logbook", "CY.logbook.bak", "7UP.logbook"] {
      write_file("books/{file}", json.encode(copies.logbook_after(3, [])))
    }

    printed = report("--logbooks books")
    expect printed.lines().map(line => line.cut(':').0) == ["ANN", "ANN-B", "BO"]
  })
}

test "the folder may be a link, and the report ignores a logbook that's named in small letters" {
  at_camp(() => {
    write_file("books/ANN.logbook", anns_logbook())
    scenarios.main_host().run_function(() => file_details.make_symlink("books", "troop"))
    var ann = Tent.new("--scout ann --logbooks troop")
    ann.copy_perfectly()
    _ = ann.quit()

    write_file("books/bo.logbook", read_file("books/ANN.logbook") else panic("it's missing"))
    lines = report("--logbooks troop").lines()
    expect lines[0] == "ANN: letters 7, pause 6, stars 2, copies 5"
    expect lines[1..].all(line => line.starts_with("  "))
  })
}

test "the report refuses the options for practice" {
  option = each("--letters 5", "--pause 5", "--flash 200")
  at_camp(() => { expect run_command("--report {option}").exit_code == 2 })
}
