// What the program tells its user: CSV tables on standard output, and remarks on standard error.
import csv
import system
import ./depth { meters }
import ./layer_changes { unreported }
import ./layers { Layers }
import ./moves { Move }
import ./register { Register }

pub fn remark(message: Str) { Log.line("refile: {system.unquoted_line(message)}") }

pub fn pictures(register: Register) -> Text {
  var table = new_table(["measured", "depth", "picture"])
  for picture in register.pictures {
    table.write_row([picture.label.measured.meters(), picture.depth.meters(), picture.place.path()])
  }

  table.take_text()
}

// A sample has one row, unless its pictures come from several folders.
pub fn layer_changes(register: Register) -> Text {
  var table = new_table(["measured", "depth", "old layer", "new layer", "pictures"])
  for change, tally in unreported(register) {
    table.write_row([
      change.measured.meters(),
      tally.depth.meters(),
      change.from,
      change.to,
      "{tally.pictures}",
    ])
  }

  table.take_text()
}

// A sample has a row for each boundary that it crosses, however many pictures it has.
pub fn boundaries(register: Register, layers: Layers) -> Text {
  var table = new_table(["measured", "depth", "layer", "top"])
  for sample in register.pictures.chunks_by(picture => picture.label.measured) {
    (measured, corrected) = (sample[0].label.measured, sample[0].depth)
    for layer in layers.beginning_in(corrected) {
      table.write_row([measured.meters(), corrected.meters(), layer.name, meters(layer.top)])
    }
  }

  table.take_text()
}

pub fn renames(moves: [Move]) -> Text {
  var table = new_table(["from", "to"])
  for move in moves { table.write_row([move.from.path(), move.to.path()]) }
  table.take_text()
}

fn new_table(headings: [Text]) -> csv.Writer {
  var table = csv.Writer.for_people(',', line_ending: :lf)
  table.write_row(headings)
  table
}
