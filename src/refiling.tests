import ./depth { meters }
import ./register { register_of }
import ./tables { parse_layers, parse_pairs }

fn Register.by(self, pairs: Str) -> Register {
  refiled(self, parse_pairs("old,new\n{pairs}"), parse_layers("layer,top\nA,1\nB,12\n"))
}

fn Register.paths(self) -> List<Text> { @pictures.map(picture => picture.place.path()) }

test "every picture is named by its corrected depth, in its new layer" {
  expect register_of(["10m.jpg", "10m_b.jpg", "W_11m.jpg"]).by("10,11").paths()
    == ["A/0011.000m.jpg", "A/0011.000m_b.jpg", "B/W_0012.000m.jpg"]
}

test "samples that land on one depth are marked in order, each with its own files" {
  expect register_of(["2m.jpg", "2m.xmp", "3m_a.jpg"]).by("2,5\n3,5").paths()
    == ["A/0005.000m~1.jpg", "A/0005.000m~1.xmp", "A/0005.000m~2_a.jpg"]
}

test "pictures of one sample whose names would clash all survive" {
  expect register_of(["2m.jpg", "2.0m.jpg", "02m.JPG"]).by("2,5").paths()
    == ["A/0005.000m~1.jpg", "A/0005.000m~2.jpg", "A/0005.000m~3.JPG"]
}

test "a set has one mark, even if its extensions differ only in case" {
  expect register_of(["2m.jpg", "2.0m.jpg", "2m.JPG"]).by("2,5").paths()
    == ["A/0005.000m~1.jpg", "A/0005.000m~2.jpg", "A/0005.000m~1.JPG"]
  expect register_of(["2m.jpg", "2m.JPG", "2m"]).by("2,5").paths()
    == ["A/0005.000m.jpg", "A/0005.000m.JPG", "A/0005.000m"]
}

test "sets are marked just when their stems would clash, whatever their extensions" {
  expect register_of(["2m_a.jpg", "2m_A.xmp"]).by("2,5").paths()
    == ["A/0005.000m~1_a.jpg", "A/0005.000m~2_A.xmp"]
  expect register_of(["2m_a.jpg", "2m_a .jpg"]).by("2,5").paths()
    == ["A/0005.000m_a.jpg", "A/0005.000m_a .jpg"]
}

test "a mark that a name already had isn't confused with a new one" {
  expect register_of(["2m.jpg", "2m~1.jpg"]).by("2,5").paths()
    == ["A/0005.000m.jpg", "A/0005.000m~1.jpg"]
  expect register_of(["2m.jpg", "2m~1.jpg", "2.0m.jpg"]).by("2,5").paths()
    == ["A/0005.000m~1.jpg", "A/0005.000m~1~1.jpg", "A/0005.000m~2.jpg"]
}

test "prefixes clash whatever their case, and however an accent is encoded" {
  expect register_of(["Å_2m", "å_2m", "A\u{30a}_2m", "A_2m"]).by("2,5").paths()
    == ["A/Å_0005.000m~1", "A/å_0005.000m~2", "A/A\u{30a}_0005.000m~3", "A/A_0005.000m~1"]
}

test "a picture that would have no layer stops the correction" {
  expect register_of(["2m.jpg"]).by("2,0.999") fails Unfileable.above_layers(_, :single(999))
  expect register_of(["2m.jpg"]).by("10,1") fails Unfileable.out_of_range(_)
}

test "an interval is filed by its base, and its top only has to be below the surface" {
  expect register_of(["1-12.999m", "1-13m"]).by("1,0").paths()
    == ["A/0000.000-0011.999m", "B/0000.000-0012.000m"]
  expect register_of(["0.999-13m"]).by("1,0") fails Unfileable.out_of_range(_)
  expect register_of(["1-1.999m"]).by("1,0") fails Unfileable.above_layers(_, _)
}

test "both ends are padded to the width of the deepest base" {
  expect register_of(["1-2m", "9990-9999m"]).by("0,1").paths()
    == ["A/00002.000-00003.000m", "B/09991.000-10000.000m"]
}

test "intervals are marked among those with both their ends, whatever lies between them" {
  expect register_of(["1-4m", "3-4m", "4m", "1-5m", "2-5m", "3-5m", "5m"]).by("3,3\n5,3").paths()
    == [
      "A/0001.000-0003.000m~1", "A/0003.000-0003.000m~1", "A/0003.000m~1", "A/0001.000-0003.000m~2",
      "A/0002.000-0003.000m", "A/0003.000-0003.000m~2", "A/0003.000m~2",
    ]
}

test "names sort from top to bottom, whatever came before" (count: u8, first: u8, second: u8) {
  file_names = List.filled_by(count, i => "{i}m.jpg")
  register = register_of(file_names.map(name => name[..]))
  pairs = "0,9999.99\n255,{meters(9_999_990 + Int(second))}"
  expect register.by(pairs).paths().is_sorted()
  expect register.by("0,1\n255,{1 + Int(first)}").by(pairs) == register.by(pairs)
}
