// Registers that are lost, damaged or from an older version, and the form of their file.
import server/scenarios { CommandResult, read_file, remove_file, run_command, write_file }
import ../main { with_machine }
import ./helpers/disk { edit_register, files, move_by_hand, save_files, saved_register }
import ./helpers/runs { add_corrected, apply, list_rows, no_changes, run_unchanging }
import ./helpers/wells { as_corrected, changes, with_well }

test "a lost register doesn't make corrections pile up" with scenarios {
  with_well(() => {
    expect run_command(apply).exit_code == 0
    remove_file("w/refile-register.json")
    expect run_unchanging(apply).exit_code == 1
    expect files() == as_corrected
  })
}

test "a damaged register isn't replaced" with scenarios {
  with_well(() => {
    write_file("w/refile-register.json", "oops")
    added = run_unchanging("add w")
    expect added.exit_code == 1 and added.stderr.contains("is damaged")
    expect read_file("w/refile-register.json") == "oops"
  })
}

test "a register whose labels would hide a picture, or make two names clash, counts as damaged"
    with scenarios {
  with_well(() => {
    (good, bad) = each(
      (`"prefix": ""`, `"prefix": "._"`),
      (`"prefix": ""`, `"prefix": "1"`),
      (`"prefix": ""`, `"prefix": "0011.000m_"`),
      (`"suffix": ".jpg"`, `"suffix": "jpg"`),
      (`"suffix": ".jpg"`, `"suffix": "/a.jpg"`),
      (`"suffix": ".jpg"`, `"suffix": "_0013.000m.jpg"`),
    )
    edit_register(good, bad)
    outcome = run_unchanging(apply)
    expect outcome.exit_code == 1 and outcome.stderr.contains("is damaged")
  })
}

test "a name with two depths that an older version recorded keeps its measurement" with scenarios {
  with_well(() => {
    ending = each("-20m.jpg", "-20.5m.jpg", "-2m.jpg", "+20m.jpg")
    for path in ["Chalk/0010.000m", "Chalk/0011.000m", "Marl/0012.000m"] {
      move_by_hand("{path}.jpg", "{path}{ending}")
    }

    edit_register(".jpg", ending)
    expect run_command("forget w").stderr == "refile: forgot 0 pictures\n"
    expect run_command(apply).stdout == changes
    expect files() == as_corrected.map(file => file.replace(".jpg", ending))
  })
}

// The last version without intervals wrote this, after it had corrected "1200 to 1210m.jpg".
const old_register = `{"pictures": [{"label": {"prefix": "1200 to ", "measured": 1210000,`
  + ` "suffix": ".jpg"}, "depth": 1214000,`
  + ` "place": {"layer": "Shale", "name": "1200 to 1214.000m.jpg"}, "reported_layer": "Shale"}]}`

test "an interval's name that was recorded at a single depth stays so, as do notes that join it"
    with scenarios {
  with_machine(() => {
    write_file("w/refile-register.json", old_register)
    write_file("w/Shale/1200 to 1214.000m.jpg", "old")
    write_file("w/Shale/1200 to 1214.000m.xmp", "notes")
    write_file("w/Shale/1200 to 1210m.jpg", "new")
    write_file("layers", "layer,top\nShale,0\n")
    expect run_command("add w").exit_code == 0
    expect list_rows() == [
      "1200.000-1210.000,1200.000-1210.000,Shale/1200 to 1210m.jpg",
      "1210.000,1214.000,Shale/1200 to 1214.000m.jpg",
      "1210.000,1214.000,Shale/1200 to 1214.000m.xmp",
    ]
    for base in [1190, 1220] {
      write_file("pairs", "old,new\n1210,{base}\n")
      expect run_command(apply).stderr == "refile: renamed 3 of 3 pictures\n"
      expect files()
        == [
          "Shale/{base - 10}.000-{base}.000m.jpg new",
          "Shale/1200 to {base}.000m.jpg old",
          "Shale/1200 to {base}.000m.xmp notes",
        ].sorted()
    }
  })
}

test "a file whose name is left alone joins nothing, even with a recorded stem" with scenarios {
  with_machine(() => {
    write_file("w/refile-register.json", old_register.replace("1214", "1195"))
    save_files(["Shale/1200 to 1195.000m.jpg", "Shale/1200 to 1195.000m.xmp"])
    expect run_command(each("add w", add_corrected)).stderr.lines() == [
      "refile: left alone: Shale/1200 to 1195.000m.xmp",
      "refile: recorded the measured depth of 0 pictures",
    ]
    expect list_rows() == ["1210.000,1195.000,Shale/1200 to 1195.000m.jpg"]
  })
}

test "pictures that an older version filed in lost+found are found once it's renamed"
    with scenarios {
  with_well(() => {
    edit_register("Marl", "lost+found")
    expect run_command(apply).stdout == changes and files() == as_corrected
  })
}

// The file's entry for a picture that's named like 1214.000m.jpg. `waiting` is its last members.
fn entry(measured: Int, depth: Int, layer: Str, waiting: Str) -> Text {
  label = "\{\"prefix\":\"\",\"measured\":{measured * 1000},\"suffix\":\".jpg\"}"
  place = "\{\"layer\":\"{layer}\",\"name\":\"{depth}.000m.jpg\"}"
  "\{\"label\":{label},\"depth\":{depth * 1000},\"place\":{place},{waiting}}"
}

fn register_of(entries: [Text]) -> Text {
  `{"stet_version":2,"pictures":[` + entries.join(",") + "]}"
}

const from_chalk = `"reported_layer":"Chalk"`
const back_from_marl = `"reported_layer":"Marl","is_back":true`

test "the register's file keeps its form, whatever waits to be listed" with scenarios {
  with_machine(() => {
    saved = register_of([
      entry(1200, 1202, "Chalk", from_chalk),
      entry(1205, 1208, "Chalk", back_from_marl),
      entry(1210, 1214, "Marl", from_chalk),
    ])
    write_file("w/refile-register.json", saved)
    save_files(["Chalk/1202.000m.jpg", "Chalk/1208.000m.jpg", "Marl/1214.000m.jpg"])
    expect run_command("add w").exit_code == 0
    written = saved_register()
    expect written != saved and written.words().list().join("") == saved
  })
}

test "a saved change of layer is listed once its picture is recovered" with scenarios {
  with_machine(() => {
    entries = [entry(1200, 1202, "Chalk", from_chalk), entry(1210, 1214, "Marl", from_chalk)]
    write_file("w/refile-register.json", register_of(entries))
    save_files(["Chalk/1202.000m.jpg", ".refile-holding/1"])
    expect run_command("recover w")
      == CommandResult { stdout: "{no_changes}1210.000,1214.000,Chalk,Marl,1\n" }
  })
}

test "a saved way back is listed, unless the picture leaves again" with scenarios {
  with_machine(() => {
    entries = [
      entry(1200, 1202, "Chalk", back_from_marl),
      entry(1210, 1214, "Chalk", back_from_marl),
    ]
    write_file("w/refile-register.json", register_of(entries))
    save_files(["Chalk/1202.000m.jpg", "Chalk/1214.000m.jpg"])
    write_file("pairs", "old,new\n1200,1202\n1220,1226\n")
    write_file("layers", "layer,top\nChalk,1100\nSand,1213\nMarl,1220\n")
    expect run_command(apply).stdout
      == "{no_changes}1200.000,1202.000,Marl,Chalk,1\n1210.000,1214.000,Chalk,Sand,1\n"
  })
}
