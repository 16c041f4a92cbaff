// What `apply` does to the pictures and their folders, and what `preview` says of it.
import server/scenarios { CommandResult, run_command, write_file }
import ./helpers/disk { files, ignore_case, is_folder, move_by_hand }
import ./helpers/runs { apply, list_rows, no_changes, run_unchanging }
import ./helpers/wells { as_corrected, as_measured, changes, with_added, with_new_well, with_well }

test "pictures take over each other's names, and a repeated correction doesn't pile up"
    with scenarios {
  with_well(
    () => for _ in 0..2 {
      expect run_command(apply).exit_code == 0
      expect files() == as_corrected
    }
  )
}

test "pictures that land on one depth survive, and can be told apart again" with scenarios {
  with_well(() => {
    write_file("flat", "old,new\n10,5\n11,5\n")
    expect run_command("apply w flat layers").exit_code == 0
    expect files()
      == ["Chalk/0005.000m~1.jpg ten", "Chalk/0005.000m~2.jpg eleven", "Chalk/0006.000m.jpg twelve"]
    expect run_command(apply).exit_code == 0
    expect files() == as_corrected
  })
}

test "on a disk that ignores case, a name can be taken over in another spelling" with scenarios {
  with_new_well(() => {
    move_by_hand("Chalk/0011.000m.jpg", "Chalk/0011.000m.JPG")
    ignore_case()
    expect run_command("add w").exit_code == 0 and run_command(apply).exit_code == 0
    expect files() == [as_corrected[0], "Shale/0012.000m.JPG eleven", as_corrected[2]]
  })
}

test "a preview says what would happen, and changes nothing" with scenarios {
  with_well(() => {
    expect run_unchanging("preview w pairs layers")
      == CommandResult { stdout: changes, stderr: "refile: would rename 3 of 3 pictures\n" }
    expect run_unchanging("preview w pairs layers --renames").stdout.lines() == [
      "from,to",
      "Chalk/0010.000m.jpg,Chalk/0011.000m.jpg",
      "Chalk/0011.000m.jpg,Shale/0012.000m.jpg",
      "Marl/0012.000m.jpg,Shale/0013.000m.jpg",
    ]
    expect files() == as_measured
  })
}

test "a layer that's no longer listed loses its folder, unless something is left in it"
    with scenarios {
  with_well(() => {
    has_notes = each(false, true)
    if has_notes { write_file("w/Marl/notes.txt", "") }
    expect run_command(apply).exit_code == 0
    expect is_folder("w/Marl") == has_notes
  })
}

test "a listed layer keeps its folder, even when its last picture leaves" with scenarios {
  with_well(() => {
    write_file("layers", "layer,top\nChalk,0\nShale,12\nMarl,20\nClay,30\n")
    expect run_command(apply).exit_code == 0 and files() == as_corrected
    expect is_folder("w/Marl") and not is_folder("w/Clay")
  })
}

test "a correction rounds to the millimeter, widens the names, and may repeat a layer"
    with scenarios {
  paths = ["Chalk/5m.jpg", "Chalk/10m.jpg", "Chalk/10.001m.jpg", "Chalk/20m.jpg", "Marl/9999m.jpg"]
  with_added(paths, () => {
    write_file("layers", "layer,top\nChalk,0\nMarl,11.001\nChalk,21\n")
    write_file("pairs", "old,new\n30,41\n40,40.999\n")
    refused = run_unchanging(apply)
    expect refused.exit_code == 1 and refused.stdout == "" and refused.stderr.contains("reversed:")

    write_file("pairs", "old,new\n20,21\n10,11\n10.002,11.001\n")
    expect run_command(apply).stdout
      == "{no_changes}10.001,11.001,Chalk,Marl,1\n9999.000,10000.000,Marl,Chalk,1\n"
    expect list_rows() == [
      "5.000,6.000,Chalk/00006.000m.jpg",
      "10.000,11.000,Chalk/00011.000m.jpg",
      "10.001,11.001,Marl/00011.001m.jpg",
      "20.000,21.000,Chalk/00021.000m.jpg",
      "9999.000,10000.000,Chalk/10000.000m.jpg",
    ]
  })
}
