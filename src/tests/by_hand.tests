// Pictures that are moved, renamed, replaced or deleted by hand, and `forget`.
import server/scenarios { CommandResult, remove_file, run_command, write_file }
import ./helpers/disk { edit_register, files, move_by_hand, rename_folder, save_files }
import ./helpers/runs { add_corrected, apply, list_rows, no_changes, refusal, run_unchanging }
import ./helpers/wells { Folder, as_corrected, folders, with_applied_example, with_well }

test "a picture that was renamed by hand isn't taken for a new one" with scenarios {
  with_well(() => {
    expect run_command(apply).exit_code == 0
    move_by_hand("Chalk/0011.000m.jpg", "Chalk/0011.000m_best.jpg")
    missing = "missing: Chalk/0011.000m.jpg, measured at 10.000 m"
    expect run_unchanging(each(apply, "add w")) == refusal(
      "{missing}\nrefile: can't find 1 picture: put back what's missing, or run `refile forget`"
    )
    remove_file("w/Chalk/0011.000m_best.jpg")
    expect run_command("forget w")
      == CommandResult { stderr: "refile: {missing}\nrefile: forgot 1 picture\n" }
    expect run_command(apply).exit_code == 0
    expect files() == as_corrected[1..]
  })
}

test "a picture that was dragged to another folder keeps its measurement" with scenarios {
  with_well(() => {
    expect run_command(apply).exit_code == 0
    move_by_hand("Chalk/0011.000m.jpg", "Shale/0011.000m.jpg")
    expect run_command(apply).stdout == "{no_changes}10.000,11.000,Shale,Chalk,1\n"
    expect files() == as_corrected
  })
}

test "a picture that's saved again under its current name keeps its measurement" with scenarios {
  with_well(() => {
    expect run_command(apply).exit_code == 0
    remove_file("w/Chalk/0011.000m.jpg")
    write_file("w/Chalk/0011.000m.jpg", "retouched")
    expect run_command("add w").stderr == "refile: recorded the measured depth of 0 pictures\n"
    write_file("pairs", "old,new\n10,10\n11,12\n")
    expect run_command(apply).exit_code == 0
    expect files() == ["Chalk/0010.000m.jpg retouched"] + as_corrected[1..]
  })
}

test "a picture whose folder was renamed keeps its measurement, though a copy came or went"
    with scenarios {
  with_applied_example(() => {
    save_files(["Best/1214.000m.jpg"])
    expect run_command(add_corrected).exit_code == 0
    remove_file("w/Best/1214.000m.jpg")
    rename_folder("Marl", "Marlstone")
    save_files(["Talk/1226.500m_x40.jpg"])
    expect run_command("forget w").stderr.lines()
      == ["refile: missing: Best/1214.000m.jpg, measured at 1210.000 m", "refile: forgot 1 picture"]
    expect list_rows() == [
      "1200.000,1202.000,Chalk/1202.000m.jpg",
      "1210.000,1214.000,Marlstone/1214.000m.jpg",
      "1220.500,1226.500,Marlstone/1226.500m_x40.jpg",
    ]

    expect run_unchanging(apply).stderr.starts_with("refile: new: Talk/1226.500m_x40.jpg\n")
    expect run_command(add_corrected).exit_code == 0 and run_command(apply).exit_code == 0
    expect files().has("Marl/1214.000m.jpg Chalk/1210m.jpg")
  })
}

test "one of two pictures with the same name and measurement can be moved by hand" with scenarios {
  with_well(() => {
    write_file("w/Marl/0010.000m.jpg", "twin")
    expect run_command("add w").exit_code == 0
    move_by_hand("Marl/0010.000m.jpg", "Sand/0010.000m.jpg")
    expect run_command(apply).exit_code == 0
    expect files()
      == ["Chalk/0011.000m~1.jpg ten", "Chalk/0011.000m~2.jpg twin"] + as_corrected[1..]
  })
}

test "wherever the files of one name end up, each takes a record while there's one left" (
  recorded: [Folder; 4],
  is_there: [Bool; 5],
) with scenarios {
  with_well(() => {
    var records = List<Folder>()
    for at in recorded {
      if records.has(at) { continue }
      records.push(at)
      save_files(["{folders[at]}/5m.jpg"])
      expect run_command("add w").exit_code == 0
    }

    var unrecorded = List<Int>()
    for at, folder in folders {
      if records.has(at) and not is_there[at] { remove_file("w/{folder}/5m.jpg") }
      if is_there[at] and not records.has(at) {
        save_files(["{folder}/5m.jpg"])
        unrecorded.push(at)
      }
    }

    var kept = List<Int>()
    for at in records {
      if is_there[at] {
        kept.push(at)
      } else if not unrecorded.is_empty() {
        kept.push(unrecorded.remove(0))
      }
    }

    expect run_command("forget w").exit_code == 0
    expect list_rows().filter(row => row.starts_with("5."))
      == kept.map(at => "5.000,5.000,{folders[at]}/5m.jpg")
    expect run_command("add w").stderr
      .ends_with("depth of {unrecorded.size.with_noun("picture", "pictures")}\n")
  })
}

// "ten" has been corrected to this name in Chalk, and an older version has recorded "late" under
// it in Shale.
const shared_name = "0011.000m.jpg"

fn with_namesakes(scene: fn()) {
  with_well(() => {
    expect run_command(apply).exit_code == 0
    write_file("w/Shale/11m.jpg", "late")
    expect run_command("add w").exit_code == 0
    move_by_hand("Shale/11m.jpg", "Shale/{shared_name}")
    edit_register(`"11m.jpg"`, "\"{shared_name}\"")
    expect run_command("add w").exit_code == 0
    scene()
    expect run_command(apply).exit_code == 0
    expect files() == [
      "Chalk/0011.000m.jpg ten",
      "Shale/0012.000m~1.jpg eleven",
      "Shale/0012.000m~2.jpg late",
      "Shale/0013.000m.jpg twelve",
    ]
  })
}

test "two pictures of one name that were both moved by hand aren't guessed at" with scenarios {
  with_namesakes(() => {
    // If "ten" takes the other's place in Shale, it looks as if it alone had moved, to Clay.
    folder = each("Sand", "Shale")
    move_by_hand("Shale/{shared_name}", "Clay/{shared_name}")
    move_by_hand("Chalk/{shared_name}", "{folder}/{shared_name}")
    outcome = run_unchanging(each(apply, "add w"))
    expect outcome.exit_code == 1 and outcome.stderr.contains("missing: Chalk/{shared_name}")

    move_by_hand("{folder}/{shared_name}", "Chalk/{shared_name}")
    move_by_hand("Clay/{shared_name}", "Shale/{shared_name}")
  })
}
