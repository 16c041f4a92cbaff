test "a table may come straight from a spreadsheet" {
  correction = parse_pairs("\u{feff}Note, New ,OLD\r\n\"ash, grey\", 12.5 ,10\r\n,,\r\n")
  expect correction.pairs == [Pair { measured: 10_000, corrected: 12_500 }]
  expect parse_layers("layer,top\n\"Chalk, upper\",0.001\n").all
    == [Layer { name: "Chalk, upper", top: 1 }]
}

test "a mistake in a table is pointed out" {
  expect parse_pairs("10,12\n") fails BadTable {
    message: `the first line has no column called "old"`,
  }

  expect parse_pairs("old,new\n1,2\n3,4.0001\n") fails BadTable {
    message: `line 3: "4.0001" isn't a depth in meters with at most three decimals`,
  }

  expect parse_pairs("old,new\n") fails BadTable { message: "there are no pairs of depths" }
  expect parse_layers("layer,top\n../up,1\n") fails BadTable {
    message: `line 2: "../up" can't name a folder`,
  }

  expect parse_layers("layer,top\nA,1\nB,1.0\n") fails BadTable {
    message: "A and B both begin at 1.000 m",
  }
}

test "a layer's name can't have a control character" {
  // The first is what "Åsgard" becomes when it's encoded twice.
  name = each("Ã\u{85}sgard", "A\u{7f}", "A\u{80}", "A\u{9f}", "A\tB")
  expect parse_layers("layer,top\n{name},1\n") fails BadTable { .. }
}

test "a decimal comma isn't taken for another column" {
  expect parse_pairs("old,new\n10,5,12,5\n") fails BadTable { .. }
}

test "a damaged table is read or refused, without a panic" (position: u8, inserted: Text) {
  var text = "old,new,layer,top\n1,2,\"A\",3\n4.5,6.789,B,10\n"
  text.insert(Int(position) % text.size, inserted)
  _ = parse_pairs(text) catch _ {}
  _ = parse_layers(text) catch _ {}
}
