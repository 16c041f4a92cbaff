// Compares the program with a simple model, which shares no code with it.
import server/scenarios { remove_file, run_command, write_file }
import ../main { with_machine }
import ./helpers/disk { files, ignore_case, is_taken, move_by_hand }
import ./helpers/runs { add_corrected, apply, no_changes, run_unchanging }

// The model works in a well a few millimeters deep, so that ties and boundaries are common.
type Shallow = Int where 0 <= it <= 20

table Prefix | text: Str {
  bare       | ""
  upper      | "A_"
  lower      | "a_"
  number     | "7 "
}

table Suffix   | tail: Str | extension: Str {
  lower        | ""        | ".jpg"
  upper        | ""        | ".JPG"
  marked       | "~1"      | ".jpg"
  second_mark  | "~2"      | ".jpg"
  zoomed       | "_x40"    | ".jpg"
  upper_zoomed | "_X40"    | ".tif"
  notes        | ""        | ".xmp"
  long_notes   | ""        | ".jpg.xmp"
  bare         | ""        | ""
}

table Spelling | joint: Str {
  hyphen       | "-"
  unit_hyphen  | "m-"
  word         | " to "
  unit_word    | "m to "
}

type Length = Int where 0 <= it <= 3

// A single depth has no top.
data Ends { top: Int?, base: Int }

fn Ends.order(self) -> (Int, Int) { (@base, @top else Int.max_value()) }

fn Ends.written(self, meters: Str = "0", joint: Str = "-") -> Text {
  base = "{meters}.{@base.zero_pad(3)}"
  if @top is some(top) { "{meters}.{top.zero_pad(3)}{joint}{base}" } else { base }
}

// A picture as it comes from the microscope. A padded name looks like one that's been corrected.
data Shot {
  prefix: Prefix,
  base: Shallow,
  length: Length?,  // none for a single depth
  spelling: Spelling,
  is_padded: Bool,
  suffix: Suffix,
  companion: Suffix,  // gives the extension of a second file, unless that's the picture's own
}

// A file that's named at a corrected depth. That's a recorded picture's, or else the shot's own.
data Crop { of: u8?, shot: Shot, is_in_upper: Bool }

data Round {
  deleted: u8?,
  added: Shot?,
  annotated: u8?,
  cropped: Crop?,
  dragged: u8?,
  pairs: List<(Shallow, Shallow)>,
  boundary: Shallow,
  swaps_layers: Bool,  // whether the two layers trade names
} where 1 <= pairs.size <= 3

// Searches for the nearest millimeter, in place of dividing.
fn model_depth(pairs: [(Shallow, Shallow)], measured: Int) -> Int {
  above = pairs.filter(pair => pair.0 <= measured).max()
  below = pairs.filter(pair => pair.0 > measured).min()
  if above is some((a, new_a)) and below is some((b, new_b)) {
    exact = new_a * (b - measured) + new_b * (measured - a)
    return List
        .filled_by(21, depth => depth)
        .min_by(depth => ((depth * (b - a) - exact).abs(), -depth))
      else panic("there are depths to try")
  }

  (from, to) = above else below else panic("there is a pair")
  measured - from + to
}

// The model keeps its pictures in the order in which they were recorded. Each file holds its id.
data Filed {
  id: Int,
  prefix: Prefix,
  tail: Text,  // what followed the depth in its original stem, or in that of the set that it joined
  measured: Ends,
  depth: Ends,
  layer: Text,
  stem: Text,
  extension: Text,
}

fn Filed.clashes_with(self, other: Filed) -> Bool {
  @measured == other.measured
    and @prefix.text.equals_no_case_ascii(other.prefix.text)
    and @tail.equals_no_case_ascii(other.tail)
}

fn Filed.name(self) -> Text { @stem + @extension }
fn Filed.path(self) -> Text { "{@layer}/{@name()}" }

fn first_of_set(model: [Filed], picture: Filed) -> Int {
  model.find_where(
    other => other.measured == picture.measured
      and other.layer == picture.layer
      and other.stem == picture.stem
  ) else panic("a picture is in its own set")
}

// A set's number comes after those of the samples above it at its depth, and of its namesakes.
fn model_number(firsts: [Filed], first: Filed) -> Int {
  earlier = firsts.filter(
    other => other.depth == first.depth
      and (other.measured.order() < first.measured.order()
        or (other.id < first.id and other.clashes_with(first)))
  )
  1 + (earlier.map(other => model_number(firsts, other)).max() else 0)
}

fn model_stem(firsts: [Filed], first: Filed) -> Text {
  numbers =
    firsts.filter(other => other.depth == first.depth).map(other => model_number(firsts, other))
  digits = if numbers.has(10) { 2 } else { 1 }
  mark = if numbers.has(2) { "~{model_number(firsts, first).zero_pad(digits)}" } else { "" }
  "{first.prefix.text}{first.depth.written("0000")}m{mark}{first.tail}"
}

fn Shot.ends(self) -> Ends {
  Ends { top: @length.map(length => max(@base - length, 0)), base: @base }
}

fn Shot.file(self, id: Int, ends: Ends, layer: Str) -> Filed {
  written = ends.written(if @is_padded { "0000" } else { "0" }, @spelling.joint)
  Filed {
    id,
    prefix: @prefix,
    tail: @suffix.tail,
    measured: ends,
    depth: ends,
    layer,
    stem: "{@prefix.text}{written}m{@suffix.tail}",
    extension: @suffix.extension,
  }
}

fn shoot(edit model: List<Filed>, number: Int, shot: Shot, layer: Str) {
  for i, extension in [shot.suffix.extension, shot.companion.extension].sorted() {
    save_new(edit model, Filed { ..shot.file(4 * number + i, shot.ends(), layer), extension })
  }
}

fn annotate(edit model: List<Filed>, number: Int, at: Int) {
  save_new(edit model, Filed { ..model[at], id: 4 * number + 2, extension: ".txt" })
}

fn save_crop(edit model: List<Filed>, number: Int, crop: Crop) {
  ends = if crop.of is some(choice) { model[choice % model.size].depth } else { crop.shot.ends() }
  file = crop.shot.file(4 * number + 3, ends, if crop.is_in_upper { "L0" } else { "L1" })
  save_new(edit model, file, is_corrected: true)
}

fn save_new(edit model: List<Filed>, take file: Filed, is_corrected: Bool = false) {
  if is_taken(file.path()) { return }
  add = if is_corrected { add_corrected } else { "add w" }
  var is_stray = false
  members = model.filter(other => other.layer == file.layer and other.stem == file.stem)
  if members.min_by(other => (other.measured.order(), other.id)) is some(member) {
    file = Filed { ..member, id: file.id, extension: file.extension }
  } else if is_corrected {
    there = model.filter(other => other.depth == file.depth).map(other => other.measured)
    is_stray = Set.of(there).size != 1 or file.tail.starts_with("~")
    if not is_stray { file.measured = there[0] }
  }

  write_file("w/{file.path()}", "{file.id}")
  if is_stray
      or model.any(other => other.name() == file.name() and other.measured != file.measured) {
    outcome = run_unchanging(add)
    expect outcome.exit_code == 1 and outcome.stderr.contains(file.path())
    remove_file("w/{file.path()}")
    return
  }

  if file.prefix is :number {
    expect run_unchanging(add).exit_code == 1
    expect run_command("{add} --as-read").exit_code == 0
  }

  model.push(file)
}

fn drag(edit model: List<Filed>, at: Int, layer: Str) {
  picture = model[at]
  to = "{layer}/{picture.name()}"
  if is_taken(to) { return }
  move_by_hand(picture.path(), to)
  model[at].layer = layer
}

fn correct(edit model: List<Filed>, round: Round) {
  (upper, lower) = if round.swaps_layers { ("L1", "L0") } else { ("L0", "L1") }
  write_file("layers", "layer,top\n{upper},0\n{lower},{round.boundary + 1}e-3")
  write_file("pairs", "old,new\n" + round.pairs.map(((a, b)) => "{a}e-3,{b}e-3").join("\n"))
  reverses = round.pairs.any(a => round.pairs.any(b => a.0 <= b.0 and a.1 > b.1))
  if reverses
      or model.any(
        picture => model_depth(round.pairs, picture.measured.top else picture.measured.base) < 0
      ) {
    expect run_unchanging(apply).exit_code == 1
    return
  }

  first_at = model.map(picture => first_of_set(model, picture))
  var rows = Map<Text, Int>(), crossings = Set<Text>()
  for at in List.filled_by(model.size, i => i).sorted_by(i => model[i].measured.order()) {
    edit picture = model[at]
    picture.depth = Ends {
      top: picture.measured.top.map(top => model_depth(round.pairs, top)),
      base: model_depth(round.pairs, picture.measured.base),
    }

    sample = "{picture.measured.written()},{picture.depth.written()}"
    layer = if picture.depth.base <= round.boundary { upper } else { lower }
    if layer != picture.layer { rows.increment("{sample},{picture.layer},{layer}") }
    if picture.depth.top is some(top) and top <= round.boundary and layer == lower {
      crossings.add("{sample},{lower},0.{(round.boundary + 1).zero_pad(3)}")
    }

    picture.layer = layer
  }

  firsts = Set.of(first_at).map(at => model[at])
  for at, first in first_at { model[at].stem = model_stem(firsts, model[first]) }
  listed = no_changes + rows.map((row, count) => "{row},{count}\n").join("")
  expect run_unchanging("preview w pairs layers").stdout == listed
  expect run_unchanging("preview w pairs layers --boundaries").stdout.lines()[1..]
    == crossings.map(row => row[..])
  outcome = run_command(apply)
  expect outcome.exit_code == 0 and outcome.stdout == listed

  // The next run finds every picture, and has nothing left to do.
  expect run_unchanging("preview w pairs layers --renames").stdout == "from,to\n"
}

fn compare_with_model(shots: [Shot], rounds: [Round], ignores_case: Bool) {
  with_machine(() => {
    if ignores_case { ignore_case() }
    var model = List<Filed>()
    for id, shot in shots { shoot(edit model, id, shot, "L{id}") }
    expect run_command("add w").exit_code == 0
    for number, round in rounds {
      if round.deleted is some(choice) {
        remove_file("w/{model.remove(choice % model.size).path()}")
        expect run_command("forget w").exit_code == 0
      }

      if round.added is some(shot) {
        shoot(edit model, shots.size + number, shot, "L0")
        expect run_command("add w").exit_code == 0
      }

      if round.annotated is some(choice) {
        annotate(edit model, shots.size + number, choice % model.size)
        expect run_command("add w").exit_code == 0
      }

      if round.cropped is some(crop) {
        save_crop(edit model, shots.size + number, crop)
        expect run_command(add_corrected).exit_code == 0
      }

      if round.dragged is some(choice) { drag(edit model, choice % model.size, "L1") }
      correct(edit model, round)
      expect files() == model.map(picture => "{picture.path()} {picture.id}").sorted()

      // A refused correction hasn't recorded where the picture was dragged.
      if round.dragged is not none { expect run_command("add w").exit_code == 0 }
      expect run_unchanging("list w").stdout
        == "measured,depth,picture\n"
          + model
            .sorted_by(picture => picture.measured.order())
            .map(
              picture => "{picture.measured.written()},{picture.depth.written()},{picture.path()}\n"
            )
            .join("")
    }
  })
}

test "after any series of corrections, the well is as a simple model says" (
  shots: [Shot; 6],
  rounds: [Round; 4],
  ignores_case: Bool,
) with scenarios {
  compare_with_model(shots, rounds, ignores_case)
}

// This round brings every sample to one depth.
const flat = Round {
  deleted: none,
  added: none,
  annotated: none,
  cropped: none,
  dragged: none,
  pairs: [(0, 5), (20, 5)],
  boundary: 9,
  swaps_layers: false,
}

test "names of every shape survive on one depth, and come apart again" (
  shots: [Shot; 10],
  crop: Crop,
) with scenarios {
  crowded = shots.map(shot => Shot { ..shot, base: shot.base % 3 })
  compare_with_model(crowded, [flat, Round { ..flat, cropped: crop, pairs: [(0, 0)] }], true)
}

test "notes that outlive their picture are named as it would be, whatever its mark" (
  shots: [Shot; 6],
  choice: u8,
) with scenarios {
  alone = shots.map(shot => Shot { ..shot, base: shot.base % 3, companion: shot.suffix })
  at = choice % 6
  rounds = [flat, Round { ..flat, annotated: at }, Round { ..flat, deleted: at }]
  compare_with_model(alone, rounds, false)
}
