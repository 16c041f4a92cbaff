// Files that are named at the corrected depth, as crops are, and `add --corrected`.
import server/scenarios { CommandResult, check_concurrent, remove_file, run_command, write_file }
import ../main { with_machine }
import ./helpers/disk { files, move_by_hand, replace_with_link, save_files }
import ./helpers/runs { add_corrected, apply, list_rows, refusal, run_unchanging }
import ./helpers/wells { with_added, with_example, with_tied_samples }

// The samples are at 1202 m in Chalk, and at 1202-1214 m, 1214 m and 1226 m in Marl.
fn with_corrected_well(scene: fn()) {
  paths = ["Chalk/1200m.jpg", "Chalk/1200-1210m_DC.jpg", "Chalk/1210m.jpg", "Marl/1220m.jpg"]
  with_added(paths, () => {
    write_file("later", "old,new\n1200,1201\n1220,1222\n")
    expect run_command(apply).stdout.lines()[1..]
      == ["1200.000-1210.000,1202.000-1214.000,Chalk,Marl,1", "1210.000,1214.000,Chalk,Marl,1"]
    scene()
  })
}

const stray_advice = "refile: can't tell the sample of 1 picture: rename any that's misnamed, or"
  + " take it out, and add it later under its measured depth, without `--corrected`"

fn stray(reason: Str, path: Str, depth: Str) -> CommandResult {
  refusal("{reason}: {path}, read as {depth} m\n{stray_advice}")
}

fn marked_stray(path: Str, depth: Str) -> CommandResult {
  refusal(
    "marked: {path}, read as {depth} m\nrefile: a mark never chooses a sample:"
      + " name the file by its measurement, without the mark\n{stray_advice}"
  )
}

test "files that are named at the corrected depth join their samples, and are refiled with them"
    with scenarios {
  with_corrected_well(() => {
    save_files([
      "Marl/1214.000m_crop.jpg",
      "Marl/1214.000m_crop.xmp",
      "Marl/1202 to 1214m_x40.tif",
      "Marl/slide 2 1202m.jpg",
      "Marl/1226.000m.xmp",
    ])
    doubted = run_unchanging(add_corrected)
    expect doubted.exit_code == 1 and doubted.stdout == "" and doubted.stderr.contains("--as-read")

    before = files()
    added = run_command("add w --corrected --as-read")
    expect added.exit_code == 0 and added.stdout == "" and files() == before
    expect added.stderr.lines() == [
      "refile: joins a sample: Marl/1202 to 1214m_x40.tif, measured at 1200.000-1210.000 m",
      "refile: joins a sample: Marl/1214.000m_crop.jpg, measured at 1210.000 m",
      "refile: joins a sample: Marl/1214.000m_crop.xmp, measured at 1210.000 m",
      "refile: joins a set: Marl/1226.000m.xmp, measured at 1220.000 m",
      "refile: joins a sample: Marl/slide 2 1202m.jpg, measured at 1200.000 m",
      "refile: recorded the measured depth of 5 pictures",
    ]
    expect list_rows() == [
      "1200.000,1202.000,Chalk/1202.000m.jpg",
      "1200.000,1202.000,Marl/slide 2 1202m.jpg",
      "1200.000-1210.000,1202.000-1214.000,Marl/1202.000-1214.000m_DC.jpg",
      "1200.000-1210.000,1202.000-1214.000,Marl/1202 to 1214m_x40.tif",
      "1210.000,1214.000,Marl/1214.000m.jpg",
      "1210.000,1214.000,Marl/1214.000m_crop.jpg",
      "1210.000,1214.000,Marl/1214.000m_crop.xmp",
      "1220.000,1226.000,Marl/1226.000m.jpg",
      "1220.000,1226.000,Marl/1226.000m.xmp",
    ]
    expect run_command("apply w later layers").stdout.lines() == [
      "measured,depth,old layer,new layer,pictures",
      "1200.000,1201.000,Marl,Chalk,1",
      "1200.000-1210.000,1201.000-1211.500,Marl,Chalk,2",
      "1210.000,1211.500,Marl,Chalk,3",
    ]

    save_files(["Chalk/1211.500m_x100.jpg", "Chalk/1210m_x100.jpg"])
    expect run_unchanging(add_corrected) == stray("no sample", "Chalk/1210m_x100.jpg", "1210.000")
    expect list_rows() == [
      "1200.000,1201.000,Chalk/1201.000m.jpg",
      "1200.000,1201.000,Chalk/slide 2 1201.000m.jpg",
      "1200.000-1210.000,1201.000-1211.500,Chalk/1201.000-1211.500m_DC.jpg",
      "1200.000-1210.000,1201.000-1211.500,Chalk/1201.000-1211.500m_x40.tif",
      "1210.000,1211.500,Chalk/1211.500m.jpg",
      "1210.000,1211.500,Chalk/1211.500m_crop.jpg",
      "1210.000,1211.500,Chalk/1211.500m_crop.xmp",
      "1220.000,1222.000,Marl/1222.000m.jpg",
      "1220.000,1222.000,Marl/1222.000m.xmp",
    ]
  })
}

test "a corrected depth has to be a sample's, in kind and at both ends" with scenarios {
  with_corrected_well(() => {
    (name, depth) = each(
      ("1214.001m.jpg", "1214.001"),
      ("1214-1214m.jpg", "1214.000-1214.000"),
      ("1203-1214m.jpg", "1203.000-1214.000"),
      ("1202-1213m.jpg", "1202.000-1213.000"),
      ("1200-1210m.jpg", "1200.000-1210.000"),
      ("2 1220m.jpg", "1220.000"),
    )
    save_files(["Marl/{name}"])
    expect run_unchanging(each(add_corrected, "add w --as-read --corrected"))
      == stray("no sample", "Marl/{name}", depth)
  })
}

test "of several samples at a file's depth, none is guessed at, but its set still counts"
    with scenarios {
  with_corrected_well(() => {
    write_file("pairs", "old,new\n1200,1202\n1210,1215\n1220,1215\n")
    expect run_command(apply).exit_code == 0
    save_files(["Marl/1215.000m~2.xmp"])
    expect run_command(add_corrected).exit_code == 0
    expect list_rows().has("1220.000,1215.000,Marl/1215.000m~2.xmp")

    crop = each("Marl/1215m_crop.jpg", "Marl/1215.000m~2_crop.jpg", "Chalk/1215.000m~2.jpg")
    save_files([crop])
    expect run_unchanging(add_corrected)
      == if crop.has('~') {
        marked_stray(crop, "1215.000")
      } else {
        stray("several samples", crop, "1215.000")
      }
  })
}

test "a picture that hasn't been corrected yet counts at the depth that `list` gives it"
    with scenarios {
  with_corrected_well(() => {
    save_files(["Chalk/1210m_late.jpg", "Marl/1226m_late.jpg"])
    expect run_command("add w").exit_code == 0
    save_files(["Chalk/1210m_a.jpg", "Chalk/1214m_b.jpg"])
    expect run_command(add_corrected).exit_code == 0
    expect list_rows().filter(row => row.starts_with("1210.000,")) == [
      "1210.000,1214.000,Marl/1214.000m.jpg",
      "1210.000,1210.000,Chalk/1210m_late.jpg",
      "1210.000,1210.000,Chalk/1210m_a.jpg",
      "1210.000,1214.000,Chalk/1214m_b.jpg",
    ]

    save_files(["Marl/1226m_crop.jpg"])
    expect run_unchanging(add_corrected)
      == stray("several samples", "Marl/1226m_crop.jpg", "1226.000")
  })
}

test "a copy of a corrected picture can join its sample from another folder" with scenarios {
  with_corrected_well(() => {
    save_files(["Chalk/1214.000m.jpg"])
    expect run_unchanging("add w").stderr.contains("name taken")
    expect run_command(add_corrected).exit_code == 0
    expect run_command("apply w later layers").exit_code == 0
    expect files().filter(file => file.starts_with("Chalk/1211"))
      == ["Chalk/1211.500m~1.jpg Chalk/1210m.jpg", "Chalk/1211.500m~2.jpg Chalk/1214.000m.jpg"]
  })
}

test "a file that joined a sample keeps its measurement when the others are forgotten"
    with scenarios {
  with_corrected_well(() => {
    save_files(["Marl/1214m_crop.jpg"])
    expect run_command(add_corrected).exit_code == 0
    remove_file("w/Marl/1214.000m.jpg")
    expect run_command("forget w").exit_code == 0
    expect run_command("apply w later layers").exit_code == 0
    expect files().has("Chalk/1211.500m_crop.jpg Marl/1214m_crop.jpg")
  })
}

test "whatever follows a crop's depth, just a ~ and a digit are taken for a mark" with scenarios {
  with_corrected_well(() => {
    depth = each("1214m", "A_1214.000m", "1202 to 1214m")
    marked = ["~0", "~2.jpg", "~10_crop.jpg", "~2x.tif", "~1~2.jpg"]
    unmarked = ["~", "~.jpg", "~x2.jpg", "~~2.jpg", "_crop~2.jpg", " ~2.jpg", ".jpg~2"]
    for rest in marked[..] + unmarked { save_files(["Chalk/{depth}{rest}"]) }
    outcome = run_unchanging(add_corrected)
    expect outcome.exit_code == 1 and outcome.stderr.count("marked: ") == marked.size
    for rest in marked {
      expect outcome.stderr.contains("marked: Chalk/{depth}{rest},")
      remove_file("w/Chalk/{depth}{rest}")
    }

    expect run_command(add_corrected).stderr.count("joins a sample") == unmarked.size
  })
}

test "--corrected refuses a marked crop where one sample has both marks" with scenarios {
  with_example(() => {
    save_files(["Marl/1210m.jpg"])
    expect run_command("add w").exit_code == 0 and run_command(apply).exit_code == 0
    save_files(["Marl/1214.000m_crop.jpg", "Marl/1214.000m~2_crop.jpg"])
    expect run_unchanging(each(add_corrected, "add w --corrected --as-read"))
      == marked_stray("Marl/1214.000m~2_crop.jpg", "1214.000")
  })
}

test "a marked crop doesn't join another sample once its own is forgotten" with scenarios {
  with_tied_samples(() => {
    move_by_hand("Marl/1215.000m~2.jpg", "Marl/1215.000m~2_crop.jpg")
    expect run_command("forget w").exit_code == 0
    expect run_unchanging(add_corrected) == marked_stray("Marl/1215.000m~2_crop.jpg", "1215.000")

    move_by_hand("Marl/1215.000m~2_crop.jpg", "Marl/1211m_crop.jpg")
    expect run_command("add w").exit_code == 0 and run_command(apply).exit_code == 0
    expect list_rows().has("1211.000,1215.000,Marl/1215.000m~2_crop.jpg")
  })
}

test "the advice about a doubtful name keeps --corrected" with scenarios {
  with_corrected_well(() => {
    save_files(["Marl/2 1214m.jpg"])
    expect run_unchanging(add_corrected) == refusal(
      "doubtful: Marl/2 1214m.jpg, read as 1214.000 m\nrefile: can't be sure of the depth of"
        + " 1 picture: rename any that's misread, or if all are right, run"
        + " `refile add WELL --corrected --as-read`"
    )
  })
}

test "--corrected lifts no other refusal" with scenarios {
  with_corrected_well(() => {
    save_files(["Marl/1214m_crop.jpg"])
    reason = each("name taken", "missing", "now a link")
    match reason {
      "name taken" => {
        // The two join sets of different samples.
        move_by_hand("Marl/1214m_crop.jpg", "Chalk/1214.000m.tif")
        expect run_command("add w").exit_code == 0
        save_files(["Chalk/1214.000m.xmp", "Marl/1214.000m.xmp"])
      }
      "missing" => remove_file("w/Marl/1226.000m.jpg")
      else => replace_with_link("Chalk", "../elsewhere")
    }

    outcome = run_unchanging(each(add_corrected, "add w --corrected --as-read"))
    expect outcome.exit_code == 1 and outcome.stderr.contains(reason)
  })
}

test "--corrected records nothing in a well that has no register" with scenarios {
  with_machine(() => {
    save_files(["Chalk/10m.jpg", "Chalk/10m_crop.jpg", "Marl/12m.jpg"])
    outcome = run_unchanging(add_corrected)
    expect outcome.exit_code == 1 and outcome.stderr.count("no sample") == 3
  })
}

test "--corrected and another command at once act as if one ran after the other" with scenarios {
  with_corrected_well(() => {
    save_files(["Marl/1214m_crop.jpg"])
    check_concurrent(add_corrected, each("apply w later layers", "add w", add_corrected))
  })
}
