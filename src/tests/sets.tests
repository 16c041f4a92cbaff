// Sets: a picture and its notes, and the files that join them later.
import server/scenarios { remove_file, run_command, write_file }
import ./helpers/disk { edit_register, files, move_by_hand, rename_folder, save_files }
import ./helpers/runs { add_corrected, apply, list_rows, no_changes, run_unchanging }
import ./helpers/wells { as_corrected, with_added, with_tied_samples, with_well }

test "a picture's notes get its mark, in this correction and the next" with scenarios {
  renames = [
    ("Chalk/A7_1200m.jpg", "Chalk/A7_1202.000m.jpg"),
    ("Chalk/A7_1200m.xmp", "Chalk/A7_1202.000m.xmp"),
    ("Chalk/1210m.jpg", "Marl/1214.000m~1.jpg"),
    ("Marl/1210m.jpg", "Marl/1214.000m~2.jpg"),
    ("Marl/1210m.jpg.xmp", "Marl/1214.000m~2.jpg.xmp"),
    ("Marl/1210m.xmp", "Marl/1214.000m~2.xmp"),
    ("Marl/1210m_x40.jpg", "Marl/1214.000m~1_x40.jpg"),
    ("Chalk/1220m.jpg", "Marl/1226.000m~1.jpg"),
    ("Marl/1220m.tif", "Marl/1226.000m~2.tif"),
    ("Marl/1220m.xmp", "Marl/1226.000m~2.xmp"),
  ]
  with_added(renames.map(((from, _)) => from), () => {
    expect run_unchanging("preview w pairs layers --renames").stdout
      == "from,to\n" + renames.map(((from, to)) => "{from},{to}\n").join("")
    expect run_command(apply).stdout
      == "{no_changes}1210.000,1214.000,Chalk,Marl,1\n1220.000,1226.000,Chalk,Marl,1\n"
    expect files() == renames.map(((from, to)) => "{to} {from}").sorted()
    expect run_command(apply).stderr == "refile: renamed 0 of 10 pictures\n"

    write_file("squeezed", "old,new\n1200,1202\n1210,1215\n1220,1215\n")
    expect run_unchanging("preview w squeezed layers --renames").stdout.lines() == [
      "from,to",
      "Marl/1214.000m~1.jpg,Marl/1215.000m~1.jpg",
      "Marl/1214.000m~2.jpg,Marl/1215.000m~2.jpg",
      "Marl/1214.000m~2.jpg.xmp,Marl/1215.000m~2.jpg.xmp",
      "Marl/1214.000m~2.xmp,Marl/1215.000m~2.xmp",
      "Marl/1214.000m~1_x40.jpg,Marl/1215.000m~1_x40.jpg",
      "Marl/1226.000m~1.jpg,Marl/1215.000m~3.jpg",
      "Marl/1226.000m~2.tif,Marl/1215.000m~4.tif",
      "Marl/1226.000m~2.xmp,Marl/1215.000m~4.xmp",
    ]
  })
}

test "sets go by where the files are when a correction begins" with scenarios {
  with_well(() => {
    (from, to) = each(("Chalk", "Marl"), ("Marl", "Chalk"))
    write_file("w/{from}/0010.000m.xmp", "notes")
    expect run_command("add w").exit_code == 0
    move_by_hand("{from}/0010.000m.xmp", "{to}/0010.000m.xmp")
    expect run_command(apply).exit_code == 0
    (first, second) = if to == "Chalk" { ("", "") } else { ("~1", "~2") }
    expect files()[..2] == ["Chalk/0011.000m{first}.jpg ten", "Chalk/0011.000m{second}.xmp notes"]
  })
}

test "notes that are added beside a corrected picture take its measurement" with scenarios {
  with_well(() => {
    expect run_command(apply).exit_code == 0
    folder = each("Chalk", "Clay")
    if folder != "Chalk" { rename_folder("Chalk", folder) }
    extension = each(".xmp", ".jpg.xmp", "")
    notes = "{folder}/0011.000m{extension}"
    write_file("w/{notes}", "notes")
    expect run_unchanging(apply).exit_code == 1
    expect run_command("add w").stderr.lines() == [
      "refile: joins a set: {notes}, measured at 10.000 m",
      "refile: recorded the measured depth of 1 picture",
    ]
    expect list_rows().has("10.000,11.000,{notes}")

    write_file("pairs", "old,new\n10,5\n")
    expect run_command(apply).exit_code == 0
    expect files().has("Chalk/0005.000m{extension} notes")
  })
}

test "notes that are added beside a marked picture stay with it" with scenarios {
  with_well(() => {
    write_file("flat", "old,new\n10,11\n11,11\n")
    expect run_command("apply w flat layers").exit_code == 0
    write_file("w/Chalk/0011.000m~2.xmp", "notes")
    expect run_command("add w").exit_code == 0
    expect run_command("apply w flat layers").stderr == "refile: renamed 0 of 4 pictures\n"
    for _ in 0..2 {
      expect run_command(apply).exit_code == 0
      expect files() == (as_corrected + ["Shale/0012.000m.xmp notes"]).sorted()
    }
  })
}

test "a file that joined a marked set is named as the set was, once the others are forgotten"
    with scenarios {
  with_tied_samples(() => {
    save_files(["Marl/1215.000m~2.tif"])
    expect run_command(each("add w", add_corrected)).exit_code == 0
    remove_file("w/Marl/1215.000m~2.jpg")
    expect run_command("forget w").exit_code == 0 and run_command(apply).exit_code == 0
    expect list_rows().has("1211.000,1215.000,Marl/1215.000m~2.tif")

    write_file("pairs", "old,new\n1200,1204\n")
    expect run_command(apply).exit_code == 0
    expect list_rows().has("1211.000,1215.000,Marl/1215.000m.tif")
  })
}

test "a file only joins a set if it has exactly its folder and stem" with scenarios {
  with_well(() => {
    write_file("w/Chalk/9m_a.jpg", "nine")
    expect run_command("add w").exit_code == 0 and run_command(apply).exit_code == 0
    stem = each("Shale/0010.000m_a", "Chalk/00010.000m_a", "Chalk/0010.000m_A", "Chalk/0010.000m")
    write_file("w/{stem}.xmp", "other")
    expect run_command("add w").stderr == "refile: recorded the measured depth of 1 picture\n"
    expect list_rows().has("10.000,10.000,{stem}.xmp")
  })
}

test "of several sets with its folder and stem, a file joins the first in the list" with scenarios {
  with_well(() => {
    // An older version has recorded the picture's notes at the depth in their name.
    expect run_command(apply).exit_code == 0
    write_file("w/Chalk/11m.doc", "notes")
    expect run_command("add w").exit_code == 0
    move_by_hand("Chalk/11m.doc", "Chalk/0011.000m.doc")
    edit_register("11m.doc", "0011.000m.doc")

    write_file("w/Chalk/0011.000m.xmp", "more notes")
    expect run_command("add w").exit_code == 0
    expect list_rows().has("10.000,11.000,Chalk/0011.000m.xmp")
    expect list_rows().has("11.000,11.000,Chalk/0011.000m.doc")
  })
}

test "a file that joins a set can't share its name with one of another measurement" with scenarios {
  with_well(() => {
    expect run_command(apply).exit_code == 0
    write_file("w/Shale/0011.000m.xmp", "other")
    if each(false, true) { expect run_command("add w").exit_code == 0 }
    write_file("w/Chalk/0011.000m.xmp", "notes")
    outcome = run_unchanging("add w")
    expect outcome.exit_code == 1 and outcome.stderr.contains("name taken: Chalk/0011.000m.xmp")
    expect not outcome.stderr.contains("joins")
  })
}

test "a sample's sets are numbered in `list` order, even if two then trade numbers" with scenarios {
  with_added(["Chalk/1210m.jpg", "Marl/1210m.jpg"], () => {
    expect run_command(apply).exit_code == 0
    save_files(["Marl/1214.000m~1.tif"])
    expect run_command("add w").exit_code == 0
    remove_file("w/Marl/1214.000m~1.jpg")
    expect run_command("forget w").exit_code == 0
    expect run_unchanging("preview w pairs layers --renames").stdout.lines() == [
      "from,to",
      "Marl/1214.000m~2.jpg,Marl/1214.000m~1.jpg",
      "Marl/1214.000m~1.tif,Marl/1214.000m~2.tif",
    ]
  })
}
