// Reads the two CSV tables that a specialist supplies: the pairs of depths, and the layers' tops.
import csv
import ./correction { BadPairs, Correction, Pair }
import ./depth { Depth, parse_meters }
import ./layer_name { LayerName }
import ./layers { BadLayers, Layer, Layers }

pub data BadTable { message: Text }

pub fn parse_pairs(text: Str) -> Correction {
  pairs = rows(text, "old", "new").map(row => Pair {
    measured: depth_in(row.first, row.line),
    corrected: depth_in(row.second, row.line),
  })

  Correction(pairs) catch e { fail BadTable { message: e.message() } }
}

pub fn parse_layers(text: Str) -> Layers {
  layers = rows(text, "layer", "top").map(row => Layer {
    name: layer_name_in(row.first, row.line),
    top: depth_in(row.second, row.line),
  })

  Layers(layers) catch e { fail BadTable { message: e.message() } }
}

data Row { line: Int, first: Text, second: Text }

// Returns the cells under two headings. Other columns are the user's own.
fn rows(text: Str, first_heading: Str, second_heading: Str) -> List<Row> {
  var found = List<Row>()
  {
    var reader = csv.named_reader(text, ',')
    reader.rename_columns(name => name.trim().lower_ascii())
    first_column = column(reader.names, first_heading)
    second_column = column(reader.names, second_heading)
    while reader.next() {
      if reader.row.all(cell => cell.is_blank()) { continue }
      found.push(Row {
        line: reader.line,
        first: reader.row[first_column].trim(),
        second: reader.row[second_column].trim(),
      })
    }
  } catch csv.ParseError(e) {
    fail BadTable { message: "{e}" }
  }

  found
}

fn column(headings: [Text], wanted: Str) -> Int {
  headings.find_where(heading => heading == wanted)
    else fail BadTable { message: "the first line has no column called \"{wanted}\"" }
}

fn depth_in(cell: Str, line: Int) -> Depth {
  parse_meters(cell) else fail BadTable {
    message: "line {line}: \"{cell}\" isn't a depth in meters with at most three decimals",
  }
}

fn layer_name_in(cell: Str, line: Int) -> LayerName {
  layer_name.parse(cell) catch e { fail BadTable { message: "line {line}: {e.message()}" } }
}
