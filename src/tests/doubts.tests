// Doubtful names, and `add --as-read`.
import server/scenarios { CommandResult, remove_file, run_command, write_file }
import ../main { with_machine }
import ./helpers/disk { rename_folder, replace_with_link, save_files }
import ./helpers/runs { apply, list_rows, refusal, run_unchanging }
import ./helpers/wells { with_new_well, with_well }

test "1210_5m isn't recorded at 5 m without a word" with scenarios {
  with_new_well(() => {
    write_file("w/Chalk/1210_5m.jpg", "misread")
    outcome = run_command("add w")
    expect run_command("list w").stdout == "measured,depth,picture\n"
    expect outcome.exit_code == 1 and outcome.stderr.contains("Chalk/1210_5m.jpg")
  })
}

test "other spellings of an interval, and a decimal comma, are doubtful" with scenarios {
  with_well(() => {
    doubtful = [
      ("1200 To 1210m.jpg", 1210),
      ("1200 – 1210m.jpg", 1210),
      ("1200 — 1210m.jpg", 1210),
      ("1200_to_1210m.jpg", 1210),
      ("1210, 5m.jpg", 5),
    ]
    for (name, _) in doubtful { save_files(["Chalk/{name}"]) }
    save_files(["Chalk/1200 to 1210m.jpg", "Chalk/A7_to_1210m.jpg", "Chalk/slide 2 top 1210m.jpg"])
    outcome = run_unchanging("add w")
    expect outcome.exit_code == 1 and outcome.stderr.contains("depth of 5 pictures")
    for (name, depth) in doubtful {
      expect outcome.stderr.contains("doubtful: Chalk/{name}, read as {depth}.000 m\n")
    }

    expect run_command("add w --as-read").exit_code == 0
    expect list_rows().has("1210.000,1210.000,Chalk/1200_to_1210m.jpg")
  })
}

test "doubtful names are only recorded with --as-read, and aren't asked about again"
    with scenarios {
  with_machine(() => {
    for name in ["1200m.jpg", "Åsgard 2 1210m.jpg", "1 210.5m.jpg"] {
      write_file("w/Chalk/{name}", "")
    }

    expect run_unchanging("add w") == refusal(
      "doubtful: Chalk/1 210.5m.jpg, read as 210.500 m\n"
        + "refile: doubtful: Chalk/Åsgard 2 1210m.jpg, read as 1210.000 m\n"
        + "refile: can't be sure of the depth of 2 pictures:"
        + " rename any that's misread, or if all are right, run `refile add WELL --as-read`"
    )
    expect run_command(each("add w --as-read", "add --as-read w"))
      == CommandResult { stderr: "refile: recorded the measured depth of 3 pictures\n" }
    expect run_command("list w").stdout.lines() == [
      "measured,depth,picture",
      "210.500,210.500,Chalk/1 210.5m.jpg",
      "1200.000,1200.000,Chalk/1200m.jpg",
      "1210.000,1210.000,Chalk/Åsgard 2 1210m.jpg",
    ]

    rename_folder("Chalk", "Marl")
    expect run_command("add w")
      == CommandResult { stderr: "refile: recorded the measured depth of 0 pictures\n" }
  })
}

test "an interval is doubtful if it follows a number, or is longer than 30 m" with scenarios {
  with_well(() => {
    (name, ends) = each(
      ("1200-1230.001m.jpg", "1200.000-1230.001"),
      ("slide 3-1210m.jpg", "3.000-1210.000"),
      ("2 1200 to 1210m.jpg", "1200.000-1210.000"),
      ("1200_1210m.jpg", "1210.000"),
      ("1200 - 1210m.jpg", "1210.000"),
    )
    for file in [name, "1170-1200m.jpg", "IMG_1195-1210m.jpg"] { write_file("w/Chalk/{file}", "") }
    outcome = run_unchanging("add w")
    expect outcome.exit_code == 1 and outcome.stderr.count("doubtful") == 1
    expect outcome.stderr.starts_with("refile: doubtful: Chalk/{name}, read as {ends} m\n")
    expect run_command("add w --as-read").exit_code == 0

    // A row is quoted if a spreadsheet that splits at spaces would find a formula in it.
    quote = if name.contains(" -") { "\"" } else { "" }
    expect list_rows()
      .has([ends, ends, "Chalk/{name}"].map(cell => "{quote}{cell}{quote}").join(","))
  })
}

test "notes beside an interval that was stretched beyond 30 m have a doubtful name" with scenarios {
  with_well(() => {
    write_file("w/Chalk/0-30m.jpg", "cuttings")
    write_file("pairs", "old,new\n0,0\n30,31\n")
    expect run_command("add w").exit_code == 0 and run_command(apply).exit_code == 0
    write_file("w/Shale/0000.000-0031.000m.xmp", "notes")
    expect run_unchanging("add w").stderr.starts_with("refile: doubtful")
    expect run_command("add w --as-read").exit_code == 0
    expect list_rows().has("0.000-30.000,0.000-31.000,Shale/0000.000-0031.000m.xmp")
  })
}

test "a doubtful name only joins a set with --as-read" with scenarios {
  with_well(() => {
    write_file("w/Chalk/2_9m.jpg", "nine")
    expect run_command("add w --as-read").exit_code == 0 and run_command(apply).exit_code == 0
    write_file("w/Chalk/2_0010.000m.xmp", "notes")
    expect run_unchanging("add w").stderr.starts_with("refile: doubtful: Chalk/2_0010.000m.xmp")
    expect run_command("add w --as-read").exit_code == 0
    expect list_rows().has("9.000,10.000,Chalk/2_0010.000m.xmp")
  })
}

test "a file that's left alone isn't asked about, or recorded by --as-read" with scenarios {
  with_well(() => {
    for path in ["1_2m.jpg", "Chalk/1_3m-2m.jpg", "Chalk/.1_2m.jpg", "Chalk/deeper/1_2m.jpg"] {
      write_file("w/{path}", "")
    }

    outcome = run_command(each("add w", "add w --as-read"))
    expect outcome.exit_code == 0 and outcome.stderr.ends_with("depth of 0 pictures\n")
  })
}

test "--as-read lifts no other refusal" with scenarios {
  with_well(() => {
    expect run_command(apply).exit_code == 0
    write_file("w/Chalk/2_9m.jpg", "doubtful")
    reason = each("name taken", "missing", "now a link")
    match reason {
      "name taken" => write_file("w/Shale/0011.000m.jpg", "late")
      "missing" => remove_file("w/Shale/0012.000m.jpg")
      else => replace_with_link("Shale", "../elsewhere")
    }

    outcome = run_unchanging("add w --as-read")
    expect outcome.exit_code == 1 and outcome.stderr.contains(reason)
    expect run_unchanging("add w") == outcome
  })
}
