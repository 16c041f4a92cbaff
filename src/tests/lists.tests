// The list of samples that changed layers, and how it waits until it can be printed.
import server/scenarios { CommandResult, main_host, run_command, start_command, write_file }
import ./helpers/disk { files, is_folder, make_folder, rename_folder, save_files }
import ./helpers/runs { add_corrected, apply, no_changes, run_unchanging }
import ./helpers/trouble { Trouble, during, kill, max_operations, run_with_trouble }
import ./helpers/wells { as_corrected, changes, with_applied_example, with_example, with_well }

test "the samples that changed layers are listed once" with scenarios {
  with_well(() => {
    expect run_command(apply)
      == CommandResult { stdout: changes, stderr: "refile: renamed 3 of 3 pictures\n" }
    expect run_command(apply)
      == CommandResult { stdout: no_changes, stderr: "refile: renamed 0 of 3 pictures\n" }
  })
}

test "a list that couldn't be printed comes with the next run" with scenarios {
  with_well(() => {
    _ = run_with_trouble(apply, :closed_output)
    expect files() == as_corrected
    expect run_command(apply).stdout == changes
  })
}

test "changes that couldn't be printed are listed with those of the next correction"
    with scenarios {
  with_well(() => {
    _ = run_with_trouble(apply, :closed_output)
    expect run_command(each("add w", "forget w")).exit_code == 0
    write_file("layers", "layer,top\nChalk,0\nClay,13\n")
    expect run_command(apply).stdout
      == "{no_changes}11.000,12.000,Shale,Chalk,1\n12.000,13.000,Marl,Clay,1\n"
  })
}

test "a list that couldn't be printed isn't lost when a folder is renamed" with scenarios {
  with_well(() => {
    _ = run_with_trouble(apply, :closed_output)
    rename_folder("Shale", "Clay")
    write_file("layers", "layer,top\nChalk,0\nClay,12\n")
    expect run_command(apply).stdout == changes.replace("Shale", "Clay")
  })
}

test "an empty folder that can't be removed doesn't hold back the list" with scenarios {
  with_well(() => {
    // The fake disk can only deny a folder altogether, so that has to wait until it's been read.
    make_folder("w/Archive")
    process = start_command(apply)
    during(process, max_operations / 3, _ => {
      main_host().edit_disk((edit disk) => { disk.denied = ["w/Archive"] })
    })

    expect process.stdout() == changes and process.exit_code() == 0
    expect process.stderr().contains("couldn't remove w/Archive: access is denied")
    expect files() == as_corrected and not is_folder("w/Marl")
  })
}

// Takes the example's sample from 1210 m to `layer`, and leaves the others in theirs.
fn take_to(layer: Str, trouble: Trouble) -> Text {
  write_file("layers", "layer,top\nChalk,1100\n{layer},1213\nMarl,1220\n")
  run_with_trouble(apply, trouble).stdout()
}

test "after two lists that couldn't be printed, the old layer is the one last listed"
    with scenarios {
  with_example(() => {
    for layer in ["Marl", "Chalk"] { _ = take_to(layer, :closed_output) }
    expect take_to("Sand", :nothing) == "{no_changes}1210.000,1214.000,Chalk,Sand,1\n"
  })
}

test "a way back that waits to be listed isn't lost when its folder is renamed" with scenarios {
  with_example(() => {
    for layer in ["Marl", "Chalk"] { _ = take_to(layer, :closed_output) }
    rename_folder("Chalk", "Clay")
    (layer, from) = each(("Clay", "Marl"), ("Sand", "Clay"))
    write_file("layers", "layer,top\nClay,1100\n{layer},1213\nMarl,1220\n")
    expect run_command(apply).stdout == "{no_changes}1210.000,1214.000,{from},{layer},1\n"
  })
}

test "a file that's added beside a picture whose list is waiting shares its row" with scenarios {
  with_example(() => {
    _ = take_to("Marl", :closed_output)
    (name, add) = each(
      ("1214.000m.xmp", "add w"),
      ("1214.000m_crop.jpg", add_corrected),
      ("1210m_crop.jpg", "add w"),
    )
    save_files(["Marl/{name}"])
    expect run_command(add).exit_code == 0
    expect take_to("Sand", :nothing) == "{no_changes}1210.000,1214.000,Chalk,Sand,2\n"
  })
}

test "a new file only shares a waiting row from the same folder" with scenarios {
  with_example(() => {
    _ = take_to("Marl", :closed_output)
    save_files(["Best/1214.000m_crop.jpg"])
    expect run_command(add_corrected).exit_code == 0
    save_files(["Best/1214.000m_x40.jpg", "Marl/1214.000m_x100.jpg"])
    expect run_command(add_corrected).exit_code == 0
    expect run_unchanging("preview w pairs layers").stdout.lines()[1..]
      == ["1210.000,1214.000,Chalk,Marl,2", "1210.000,1214.000,Best,Marl,2"]
    expect run_command("recover w").stdout == "{no_changes}1210.000,1214.000,Chalk,Marl,2\n"
  })
}

table Rock | layer: Str {
  chalk    | "Chalk"
  marl     | "Marl"
  sand     | "Sand"
}

type Extra = notes | crop | late

// The example's picture from 1210 m gets a mark if two of the extras clash.
fn Extra.stem(self) -> Text {
  match self {
    :notes => {
      picture =
        files().first_where(file => file.ends_with(" Chalk/1210m.jpg")) else panic("it's kept")
      picture.split('/').list()[1].cut_text(".jpg").0
    }
    :crop => "1214.000m_crop"
    :late => "1210m_late"
  }
}

type Errand = correct(Rock) | correct_unlisted(Rock) | add(Extra) | forget | recover

test "whichever lists were lost, a sample has one row, from the layer last listed or on its way back" (
  errands: [Errand; 6],
) with scenarios {
  with_applied_example(() => {
    var listed = Rock.marl, now = Rock.marl, left: Rock? = none, pictures = 1
    for errand in errands[..] + [Errand.recover] {
      if errand is :correct(rock) | :correct_unlisted(rock) and rock != now {
        left = now
        now = rock
      }

      printed = match errand {
        :correct(rock) => take_to(rock.layer, :nothing)
        :correct_unlisted(rock) => take_to(rock.layer, :closed_output)
        :add(extra) => {
          save_files(["{now.layer}/{extra.stem()}.{pictures}"])
          pictures += 1
          run_with_trouble(if extra is :crop { add_corrected } else { "add w" }, :nothing).stdout()
        }
        else => run_with_trouble("{errand} w", :nothing).stdout()
      }

      if errand is not :correct(_) | :recover { continue }
      expect printed.trim_prefix(no_changes)
        == if left is some(last) {
          from = if now == listed { last } else { listed }
          "1210.000,1214.000,{from.layer},{now.layer},{pictures}\n"
        } else {
          ""
        }

      listed = now
      left = none
    }
  })
}

test "a change that was printed just before a kill is listed again when it's taken back"
    with scenarios {
  with_well(() => {
    killed = start_command(apply)
    during(killed, each(1..=max_operations), kill)
    if killed.stdout() != changes { return }
    write_file("pairs", "old,new\n0,0\n")
    write_file("layers", "layer,top\nChalk,0\nMarl,12\n")
    expect run_command(apply).stdout
      == "{no_changes}11.000,11.000,Shale,Chalk,1\n12.000,12.000,Shale,Marl,1\n"
  })
}

const reminder = "refile: some samples changed layers: `refile recover` lists them\n"

test "whatever is run after a kill, the user gets the list, or is told how to get it"
    with scenarios {
  with_well(() => {
    killed = start_command(apply)
    during(killed, each(1..=max_operations), kill)
    next = run_command(each(apply, "add w", "forget w", "recover w"))
    expect next.exit_code == 0
    asked_for = if next.stderr.contains(reminder) { run_command("recover w").stdout } else { "" }
    expect [killed.stdout(), next.stdout, asked_for].has(changes) == (files() == as_corrected)
    expect not run_command("add w").stderr.contains(reminder)
  })
}

type Boundary = Int where 10 <= it <= 13
type Step = correct(Boundary, Trouble) | add | forget | recover | rename_upper | rename_lower

// The user believes every row that's printed, and knows a renamed layer by its first letter.
test "whatever came before, a run that succeeds leaves the user knowing each sample's layer" (
  steps: [Step; 8],
) with scenarios {
  with_well(() => {
    write_file("pairs", "old,new\n0,0\n")
    var upper = "Chalk", lower = "Marl"
    var known = Map<Text, u8>.of_pairs([("10.000", 'C'), ("11.000", 'C'), ("12.000", 'M')])
    for step in steps[..] + [Step.recover] {
      (command, trouble) = match step {
        :correct(boundary, trouble) => {
          write_file("layers", "layer,top\n{upper},0\n{lower},{boundary}\n")
          (apply, trouble)
        }
        :add | :forget | :recover => ("{step} w", Trouble.nothing)
        :rename_upper | :rename_lower => {
          edit name = if step is :rename_upper { upper } else { lower }
          rename_folder(name, "{name}x")
          name += "x"
          continue
        }
      }

      process = run_with_trouble(command, trouble)
      for row in process.stdout().trim_prefix(no_changes).lines() {
        cells = row.split(',').list()
        known[cells[0]] = cells[3][0]
      }

      if process.exit_code() != 0 or process.stderr().contains(reminder) { continue }
      for measured, letter in known {
        expect files().any(file => file[0] == letter and file.contains("/00{measured}m"))
      }
    }
  })
}
