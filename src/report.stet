// What the program tells its user: CSV tables on standard output, and remarks on standard error.
import csv
import system
import ./depth { meters }
import ./register { Register }

pub fn remark(message: Str) { Log.line("refile: {system.unquoted_line(message)}") }

pub fn pictures(register: Register) -> Text {
  var table = new_table(["measured", "depth", "picture"])
  for picture in register.pictures {
    table.write_row([meters(picture.label.measured), meters(picture.depth), picture.place.path()])
  }

  table.take_text()
}

fn new_table(headings: [Text]) -> csv.Writer {
  var table = csv.Writer.for_people(',', line_ending: :lf)
  table.write_row(headings)
  table
}
