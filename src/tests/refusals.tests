// Corrections that are refused before anything moves.
import file_details
import server/scenarios { CommandResult, main_host, remove_file, run_command, write_file }
import ./helpers/disk { files, ignore_case, is_folder, make_folder, move_by_hand }
import ./helpers/runs { apply, refusal, run_unchanging }
import ./helpers/wells { as_corrected, as_measured, with_new_well, with_well }

test "a correction that would reverse the order is refused" with scenarios {
  with_well(() => {
    write_file("pairs", "old,new\n10,12\n11,11\n")
    expect run_unchanging(apply) == refusal(
      "pairs: the order would be reversed: 10.000 m goes to 12.000 m,"
        + " but the deeper 11.000 m goes to 11.000 m"
    )
    expect files() == as_measured
  })
}

test "a refusal or a preview doesn't record a move by hand, or remove an empty folder"
    with scenarios {
  with_well(() => {
    move_by_hand("Marl/0012.000m.jpg", "Chalk/0012.000m.jpg")
    expect is_folder("w/Marl")
    expect run_unchanging("preview w pairs layers").exit_code == 0

    (file, text, exit_code, reason) = each(
      ("pairs", "old,new\n10,deep\n", 1, "isn't a depth"),
      ("pairs", "old,new\n10,11\n10,12\n", 1, "is corrected to both"),
      ("pairs", "old,new\n11,0\n", 1, "outside the well"),
      ("layers", "layer,top\nShale,12\n", 1, "above the first layer"),
      ("layers", "layer,top\nShale,0\nshale,12\n", 1, "would be one folder"),
      ("layers", "layer,top\nShale,0\nlost+found,12\n", 1, "lost+found can't be a layer"),
      ("layers", "layer,top\nShale,0\nrefile-register.json,12\n", 1, "can't be a layer"),
      ("layers", "layer,top\nShale,0\n{"x".repeat(256)},12\n", 3, "is invalid"),
      ("w/refile-register.json", "oops", 1, "is damaged"),
    )
    write_file(file, text)
    outcome = run_unchanging(apply)
    expect outcome.exit_code == exit_code and outcome.stderr.contains(reason)
  })
}

test "a layer that's named like the register is a fault in its table, even with no pictures"
    with scenarios {
  with_well(() => {
    write_file("layers", "layer,top\nChalk,0\nrefile-register.json,{each(12, 99)}\n")
    expect run_unchanging(each(apply, "preview w pairs layers"))
      == refusal("layers: refile-register.json can't be a layer, since it's the register's name")
  })
}

test "nobody is told to move the register, on a disk that takes a layer's name for it"
    with scenarios {
  with_well(() => {
    ignore_case()
    write_file("layers", "layer,top\nChalk,0\nRefile-Register.JSON,12\n")
    expect run_unchanging(apply) == refusal(
      "Refile-Register.JSON can't be a layer, since it's the register's name on this disk"
    )
  })
}

test "a new name that something else holds is refused before anything moves" with scenarios {
  with_well(() => {
    (file, obstacle) = each(("Shale", "Shale"), ("Shale/0013.000m.jpg/x", "Shale/0013.000m.jpg"))
    write_file("w/{file}", "other")
    outcome = run_unchanging(apply)
    expect outcome.exit_code == 1 and outcome.stderr.contains("w/{obstacle} is in the way")
    expect files() == as_measured + ["{file} other"]
  })
}

test "a name that would grow too long is refused" with scenarios {
  with_well(() => {
    long = "Marl/5m_{"x".repeat(250)}"
    write_file("w/{long}", "long")
    expect run_command("add w").exit_code == 0
    expect run_unchanging(apply) == refusal("the new name of {long} would be too long")
    expect files() == as_measured + ["{long} long"]
  })
}

test "a new name may have 255 bytes, and no more" with scenarios {
  with_well(() => {
    size = each(255, 256)
    suffix = "_ø{"x".repeat(size - "0006.000m_ø".size)}"
    write_file("w/Marl/5m{suffix}", "long")
    expect run_command("add w").exit_code == 0
    if size == 255 {
      expect run_command(apply).exit_code == 0
      expect files() == ["Chalk/0006.000m{suffix} long"] + as_corrected
    } else {
      expect run_unchanging(apply) == refusal("the new name of Marl/5m{suffix} would be too long")
    }
  })
}

test "a layer's folder on another disk is refused" with scenarios {
  with_well(() => {
    write_file("w/Shale/.keep", "")
    main_host().edit_disk((edit disk) => disk.mount("w/Shale"))
    remove_file("w/Shale/.keep")
    expect run_unchanging(apply).exit_code == 3
    expect files() == as_measured
  })
}

fn make_read_only(folder: Str) {
  main_host().run_function(() => file_details.chmod("w/{folder}", 0x16d))  // r-xr-xr-x
}

test "a read-only folder that a picture would leave or enter is refused" with scenarios {
  with_well(() => {
    make_folder("w/Shale")
    folder = each("Chalk", "Marl", "Shale")
    make_read_only(folder)
    expect run_unchanging(each(apply, "preview w pairs layers"))
      == CommandResult { exit_code: 3, stderr: "refile: w/{folder}: access is denied\n" }
  })
}

test "a read-only folder whose pictures stay as they are is no obstacle" with scenarios {
  with_well(() => {
    make_read_only("Chalk")
    write_file("pairs", "old,new\n11,11\n12,13\n")
    expect run_command(apply).exit_code == 0
    expect files() == as_measured[..2] + as_corrected[2..]
  })
}

test "only `list` and `recover` accept a well with no pictures" with scenarios {
  with_new_well(() => {
    write_file("empty/Chalk/notes.txt", "No pictures yet.\n")
    expect run_unchanging("list empty") == CommandResult { stdout: "measured,depth,picture\n" }
    expect run_unchanging("recover empty") == CommandResult {}
    command =
      each("add empty", "forget empty", "preview empty pairs layers", "apply empty pairs layers")
    expect run_unchanging(command) == refusal(
      "left alone: Chalk/notes.txt\nrefile: empty has no pictures filed like Chalk/1234.5m.jpg"
    )
  })
}
