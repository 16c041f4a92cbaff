// What each command does, from opening the well to reporting on it.
import io
import ./register { absent_from }
import ./report
import ./survey { Survey }
import ./well { Refusal, Well }

pub fn add(path: Path) {
  well = Well.open_to_edit(path)
  survey = look_at(well)
  register = well.load()
  added = absent_from(register.pictures, survey.pictures)
  well.save(register.with_added(added))
  report.remark("recorded the measured depth of {added.size.with_noun("picture", "pictures")}")
}

pub fn list(path: Path) {
  register = Well.open_to_read(path).load()
  io.write_stdout(report.pictures(register))
}

fn look_at(well: Well) -> Survey {
  survey = Survey.of(well.folder)
  for path in survey.left_alone { report.remark("left alone: {path}") }
  if survey.pictures.is_empty() {
    fail Refusal { message: "{well.folder.name} has no pictures filed like Chalk/1234.5m.jpg" }
  }

  survey
}
