// The command line. The exit code is 1 for a refusal, 2 for a wrong command line, and 3 if a file
// can't be read or written.
import cli
import io
import ./commands { Listing, Revision }
import ./hand_moves
import ./joining { Naming, is_with_its_sample, shares_a_row, takes_after_its_set }
import ./layer_changes
import ./layout { register_file }
import ./moves
import ./names
import ./register {
  are_twins, has_ambiguous_name, has_name, has_one_measurement_per_name, has_place,
  have_same_labels,
}
import ./report
import ./survey { Survey }
import ./well { Refusal, Well }

// No picture is written to or replaced: these are the only ways in which the program changes files.
claim never uses files except [
  files.read,
  io.Folder.open_to_edit,
  io.Folder.lock,
  io.Folder.sync,
  io.Folder.make_folders,
  io.Folder.remove_folder_if_empty,
  io.Folder.rename_new,
  io.Folder.save,
  moves.drop_second_name,
]

claim before io.Folder.save(_, path, _, _, _) { path == register_file }
claim never uses io.Folder.save except [Well.save]

// A command either keeps every measurement, or leaves the record of each picture that it found.
claim before Well.save(_, now) {
  last Well.load returned was
    and (have_same_labels(was, now)
      or last Survey.of returned survey and every picture in was.pictures {
        if has_place(survey.pictures, picture.place) { now.pictures.has(picture) }
      })
}

// If a name has one measurement, that's kept while any file of the name is in a layer's folder.
claim before Well.save(_, now) {
  last Well.load returned was
    and (have_same_labels(was, now)
      or last Survey.of returned survey and every picture in was.pictures {
        if not has_ambiguous_name(picture, was.pictures)
            and has_name(survey.pictures, picture.place.name) {
          any kept in now.pictures { are_twins(kept, picture) }
        }
      })
}

// A picture that may be behind a link never loses its record, wherever it was moved before.
claim before Well.save(_, now) {
  last Well.load returned was
    and (have_same_labels(was, now)
      or last Survey.of returned survey and every picture in was.pictures {
        if survey.may_be_behind_link(picture) { now.shares(picture, was) }
      })
}

// Pictures of one name can't be told apart once they're moved, so they share their measurement.
// Only a register from an older version may break this.
claim before Well.save(_, now) {
  last Well.load returned was
    and (has_one_measurement_per_name(now.pictures)
      or not has_one_measurement_per_name(was.pictures))
}

// A file that's newly recorded beside one with its stem has that one's measurement, and its
// words for new names. Beside any picture of its sample, it makes no row of its own in a list.
claim before Well.save(_, now) {
  last Well.load returned was
    and (have_same_labels(was, now)
      or last hand_moves.follow(was, _) returned known and every picture in now.pictures {
        known.pictures.has(picture)
          or (takes_after_its_set(picture, known.pictures)
            and shares_a_row(picture, known.pictures))
      })
}

// Changes only count as reported once their own list has been printed.
claim before layer_changes.as_reported(register) {
  last report.layer_changes(listed) returned list
    and listed == register
    and io.write_stdout(list) returned _
}

// Renames and regroups a well's slide pictures when its depths are corrected.
type Command =
  | add(well: cli.File, Add)  // record the depths in new pictures' names as original measurements
  | forget(well: cli.File)  // drop the records of pictures that were deleted
  | list(well: cli.File)  // list each picture with its measured and its corrected depth
  | preview(well: cli.File, pairs: cli.File, layers: cli.File, Preview)  // show what apply would do
  // refile, and list the samples that changed layers
  | apply(well: cli.File, pairs: cli.File, layers: cli.File)
  // after an interruption, put the pictures in their places and list any that changed layers
  | recover(well: cli.File)

data Add {
  as_read: Bool,    // also record doubtful names, such as 2_1210m.jpg or an interval of over 30 m
  corrected: Bool,  // the new names give corrected depths: add each file to the sample that's there
}

fn Add.naming(self) -> Naming {
  if @corrected { :corrected } else { :measured }
}

data Preview {
  renames: Bool,     // list every rename, in place of the samples that would change layers
  boundaries: Bool,  // list the boundaries that each interval would cross, in place of those
} where not (renames and boundaries), "--renames and --boundaries can't be given together"

fn Preview.listing(self) -> Listing {
  if @renames { :renames } else if @boundaries { :boundaries } else { :layer_changes }
}

Command is cli.Cli

fn run(command: Command) {
  // A name that may be misread is only newly recorded if the user says so.
  claim before Well.save(_, now) {
    (command is :add(_, options) and options.as_read)
      or last Well.load returned was
        and (have_same_labels(was, now)
          or last hand_moves.follow(was, _) returned known and every picture in now.pictures {
            if names.parse(picture.place.name) is some(label) and label.may_be_misread() {
              known.pictures.has(picture)
            }
          })
  }

  // With `--corrected`, whatever is newly recorded goes with a recorded set or sample.
  claim before Well.save(_, now) {
    if command is :add(_, options) and options.corrected {
      last Well.load returned was
        and last hand_moves.follow(was, _) returned known
        and every picture in now.pictures {
          known.pictures.has(picture) or is_with_its_sample(picture, known.pictures)
        }
    }
  }

  // So it makes up no measurement, and takes no corrected depth for one.
  claim before Well.save(_, now) {
    if command is :add(_, options) and options.corrected {
      last Well.load returned was and every picture in now.pictures {
        any other in was.pictures { other.label.measured == picture.label.measured }
      }
    }
  }

  // `add` changes no measurement that's recorded, even of a picture that was moved by hand.
  claim before Well.save(_, now) {
    if command is :add(_, _) {
      last Well.load returned was and every picture in was.pictures { now.shares(picture, was) }
    }
  }

  match command {
    :add(well, options) => commands.add(well.path(), options.naming(), options.as_read)
    :forget(well) => commands.forget(well.path())
    :list(well) => commands.list(well.path())
    :preview(well, pairs, layers, options) =>
      commands.preview(well.path(), Revision.read(pairs.path(), layers.path()), options.listing())
    :apply(well, pairs, layers) =>
      commands.apply(well.path(), Revision.read(pairs.path(), layers.path()))
    :recover(well) => commands.recover(well.path())
  }
}

fn main() -> u8 {
  command = cli.read<Command>("refile") catch e { return cli.report(e) }
  run(command) catch failure {
    return match failure {
      Refusal(refusal) => stop(1, refusal.message)
      io.Error(e) => stop(3, e.unquoted())
    }
  }

  0
}

fn stop(exit_code: u8, message: Str) -> u8 {
  report.remark(message)
  exit_code
}
