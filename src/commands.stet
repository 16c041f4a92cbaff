// What each command does, from opening the well to reporting on it.
import io
import sockets
import ./correction { Correction }
import ./hand_moves
import ./joining { Naming, Stray }
import ./layer_changes
import ./layers { Layers }
import ./layout { is_passed_over }
import ./moves { Plan }
import ./names { is_left_alone }
import ./obstacles
import ./refiling { is_filed_by, refiled }
import ./register { Picture, Register, has_ambiguous_name, have_same_labels }
import ./report
import ./survey { Survey, are_as_named }
import ./tables { BadTable }
import ./well { Refusal, Well }

pub fn add(path: Path, naming: Naming, accepts_doubtful: Bool) {
  well = open_and_recover(path)
  Inventory { survey, register, missing } = look_at(well)
  refuse_missing(missing)
  files = new_pictures(register, survey)
  additions = joining.additions(register.pictures, files, naming) catch strays {
    fail explain_strays(strays.all)
  }

  added = additions.map(addition => addition.picture)
  extended = register.with_added(added)
  refuse_taken_names(extended, added)
  if not accepts_doubtful { refuse_doubtful(files, naming) }
  well.save(extended)
  for addition in additions {
    if addition.joined is some(joined) { remark_on("joins a {joined}", addition.picture) }
  }

  report.remark("recorded the measured depth of {count(added)}")
  remind_of_changes(register)
}

pub fn forget(path: Path) {
  well = open_and_recover(path)
  Inventory { register, missing, .. } = look_at(well)
  remark_on_missing(missing)
  kept = register.without(missing)
  well.save(kept)
  report.remark("forgot {count(missing)}")
  remind_of_changes(kept)
}

pub fn list(path: Path) {
  register = open_finished(path).load()
  io.write_stdout(report.pictures(register))
}

pub type Revision { correction: Correction, layers: Layers }

pub fn Revision.read(pairs: Path, layers: Path) -> Revision {
  Revision {
    correction: read_table(pairs, tables.parse_pairs),
    layers: read_table(layers, tables.parse_layers),
  }
}

pub fn apply(path: Path, revision: Revision) {
  // Recovery aside, nothing changes until the plan has passed every check.
  claim never uses files except [files.read, open_and_recover, refile]
  claim before refile(_, plan, _) {
    last make_plan returned checked and plan.after == checked.after
  }

  well = open_and_recover(path)
  refile(well, make_plan(well, revision), revision.layers)
}

fn refile(well: Well, plan: Plan, layers: Layers) {
  // The list is printed after the pictures have moved, and then nothing can come in its way.
  claim before io.write_stdout(_) { moves.carry_out returned _ }
  claim after moves.carry_out returned _ { io.write_stdout called }
  claim if succeeds { io.write_stdout returned _ }

  uninterrupted(well, () => moves.carry_out(well, plan))
  list_changes(well, plan.after)
  remove_retired_folders(well, layers)
  report.remark("renamed {plan.summary()}")
}

// Removes the folders of layers that are no longer listed, unless something is left in them.
fn remove_retired_folders(well: Well, layers: Layers) {
  listed = Set.of(layers.all.map(layer => layer.name[..]))
  for name in well.folder.list_names() {
    if is_passed_over(name) or listed.has(name) { continue }
    _ = well.folder.remove_folder_if_empty(name) catch e {
      report.remark("couldn't remove {e.unquoted()}")
    }
  }
}

fn list_changes(well: Well, register: Register) {
  io.write_stdout(report.layer_changes(register))
  well.save(layer_changes.as_reported(register))
}

fn remind_of_changes(register: Register) {
  if layer_changes.are_waiting(register) {
    report.remark("some samples changed layers: `refile recover` lists them")
  }
}

pub type Listing = layer_changes | renames | boundaries

pub fn preview(path: Path, revision: Revision, listing: Listing) {
  claim never uses files except [files.read, Well.open_to_read]

  well = open_finished(path)
  plan = make_plan(well, revision)
  io.write_stdout(match listing {
    :layer_changes => report.layer_changes(plan.after)
    :renames => report.renames(plan.moves)
    :boundaries => report.boundaries(plan.after, revision.layers)
  })

  report.remark("would rename {plan.summary()}")
}

pub fn recover(path: Path) {
  well = open_and_recover(path)
  register = well.load()
  if layer_changes.are_waiting(register) { list_changes(well, register) }
}

fn make_plan(well: Well, revision: Revision) -> Plan {
  claim if succeeds {
    every picture in result.after.pictures {
      is_filed_by(picture, revision.correction, revision.layers)
    }
  }

  // A correction keeps every measurement that was saved.
  claim if succeeds {
    last Well.load returned saved and have_same_labels(saved, result.after)
  }

  Inventory { survey, register: before, missing } = look_at(well)
  refuse_missing(missing)
  refuse_unknown(before, survey)
  after = refiled(before, revision.correction, revision.layers) catch e {
    fail Refusal { message: e.message() }
  }

  plan = Plan(before, after)
  obstacles.check(well, survey, plan.moves)
  plan
}

fn read_table<T: Owned>(path: Path, parse: fn(Str) -> T fails BadTable) -> T {
  text = io.read_text(path)
  parse(text) catch e { fail Refusal { message: "{path}: {e.message}" } }
}

fn open_and_recover(path: Path) -> Well {
  well = Well.open_to_edit(path)
  uninterrupted(well, () => moves.recover(well))
  well
}

// Stopping halfway would leave pictures in the holding folder, where nobody would look for them.
fn uninterrupted<E>(well: Well, move_pictures: fn() fails E) {
  sockets.ignore_signals([:int, :term, :hup], move_pictures) catch failure {
    if (moves.is_unfinished(well) catch _ { true }) {
      report.remark("some pictures may be set aside: `refile recover` puts them in their places")
    }

    fail failure
  }
}

fn open_finished(path: Path) -> Well {
  well = Well.open_to_read(path)
  if moves.is_unfinished(well) {
    fail Refusal { message: "a correction was interrupted: run `refile recover` first" }
  }

  well
}

// What's in the well, its register with any moves by hand, and the pictures that are still missing.
data Inventory { survey: Survey, register: Register, missing: List<Picture> }

fn look_at(well: Well) -> Inventory {
  survey = Survey.of(well.folder)
  for path in survey.left_alone { report.remark("left alone: {path}") }
  register = hand_moves.follow(well.load(), survey.pictures)
  missing = register.missing(survey.pictures)
  refuse_links(missing, survey)
  if survey.pictures.is_empty() {
    fail Refusal { message: "{well.folder.name} has no pictures filed like Chalk/1234.5m.jpg" }
  }

  Inventory { survey, register, missing }
}

// A picture behind a link looks deleted, though it may still exist.
fn refuse_links(missing: [Picture], survey: Survey) {
  claim succeeds == every picture in missing { not survey.may_be_behind_link(picture) }

  links = survey.links_over(missing)
  if links.is_empty() { return }
  remark_on_missing(missing)
  for link in links { report.remark("now a link: {link.path()}") }
  fail Refusal {
    message: "links aren't followed: put the real folder or file back,"
      + " or take out a link that's unrelated",
  }
}

// The survey can't drop the names that are left alone here, since an older version may have
// recorded some, and they would then count as missing.
fn new_pictures(register: Register, survey: Survey) -> List<Picture> {
  claim every picture in result { survey.pictures.has(picture) }
  claim if are_as_named(survey.pictures) { are_as_named(result) }

  unknown = register.unrecorded(survey.pictures)
  for picture in unknown {
    if is_left_alone(picture.place.name, picture.label) {
      report.remark("left alone: {picture.place.path()}")
    }
  }

  unknown.filter(picture => not is_left_alone(picture.place.name, picture.label))
}

// A missing picture may have been renamed by hand. If it were then added as a new one, its
// corrected depth would pass for a measurement.
fn refuse_missing(missing: [Picture]) {
  if missing.is_empty() { return }
  remark_on_missing(missing)
  fail Refusal {
    message: "can't find {count(missing)}: put back what's missing, or run `refile forget`",
  }
}

fn refuse_unknown(register: Register, survey: Survey) {
  unknown = new_pictures(register, survey)
  if unknown.is_empty() { return }
  for picture in unknown { report.remark("new: {picture.place.path()}") }
  fail Refusal {
    message: "no measurement is recorded for {count(unknown)}:"
      + " if the names give original measurements, run `refile add`,"
      + " or if they give corrected depths, `refile add WELL --corrected`",
  }
}

fn explain_strays(strays: [Stray]) -> Refusal {
  for stray in strays { remark_on_reading(stray.fault.words, stray.file) }
  if strays.any(stray => stray.fault is :marked) {
    report.remark(
      "a mark never chooses a sample: name the file by its measurement, without the mark"
    )
  }

  Refusal {
    message: "can't tell the sample of {count(strays)}: rename any that's misnamed, or take it out,"
      + " and add it later under its measured depth, without `--corrected`",
  }
}

// The register has to have the added pictures, since two of those can share a name too, if just one
// of them joins a set.
fn refuse_taken_names(register: Register, added: [Picture]) {
  proved require every picture in added { register.pictures.has(picture) }
  claim succeeds == every picture in added { not has_ambiguous_name(picture, register.pictures) }

  ambiguous = register.ambiguous_names()
  taken = added.filter(picture => ambiguous.has(picture.place.name))
  if taken.is_empty() { return }
  for picture in taken { report.remark("name taken: {picture.place.path()}") }
  fail Refusal {
    message: "can't tell {count(taken)} from a corrected one:"
      + " take out any copy, and put a 0 before the depth of any that's really new",
  }
}

fn refuse_doubtful(added: [Picture], naming: Naming) {
  claim succeeds == every picture in added { not picture.label.may_be_misread() }

  doubtful = added.filter(picture => picture.label.is_doubtful())
  if doubtful.is_empty() { return }
  for picture in doubtful { remark_on_reading("doubtful", picture) }

  // Without `--corrected`, the advice would have corrected depths recorded as measurements.
  options = if naming is :corrected { "--corrected --as-read" } else { "--as-read" }
  fail Refusal {
    message: "can't be sure of the depth of {count(doubtful)}:"
      + " rename any that's misread, or if all are right, run `refile add WELL {options}`",
  }
}

fn remark_on_missing(missing: [Picture]) {
  for picture in missing { remark_on("missing", picture) }
}

fn remark_on(news: Str, picture: Picture) {
  report.remark("{news}: {picture.place.path()}, measured at {picture.label.measured.meters()} m")
}

fn remark_on_reading(news: Str, file: Picture) {
  report.remark("{news}: {file.place.path()}, read as {file.label.measured.meters()} m")
}

fn count<T>(pictures: [T]) -> Text { pictures.size.with_noun("picture", "pictures") }
