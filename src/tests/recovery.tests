// Corrections that are cut short by a signal, a failing disk or a power cut, and `recover`.
import io
import sim
import unix { SignalKind }
import server/scenarios {
  CommandResult, main_host, power_loss, remove_file, run_command, write_file,
}
import ./helpers/disk { files, move_by_hand, saved_register }
import ./helpers/runs { apply, no_changes, refusal, run_unchanging }
import ./helpers/trouble { during_apply, kill, max_operations }
import ./helpers/wells { as_corrected, as_measured, changes, with_new_well, with_well }

// Whether the correction has taken effect, while the register still has "twelve" reported in Marl.
fn is_list_owed() -> Bool {
  saved = saved_register()
  saved.contains("Shale") and saved.contains("Marl")
}

fn expect_recovery(list: Str) {
  expected = CommandResult { stdout: if is_list_owed() { list } else { "" } }
  expect run_command("recover w") == expected
}

fn has_pictures_set_aside() -> Bool { files().any(file => file.starts_with(".refile-holding")) }

test "whatever fails, a correction happens whole or not at all, and its list isn't lost"
    with scenarios {
  with_well(() => {
    // NFS has no rename that refuses to replace, so there a move is a link and then a removal.
    is_nfs = each(false, true)
    main_host().edit_disk((edit disk) => { disk.supports_new_renames = not is_nfs })
    first = simulate(() => run_command(apply))
    is_listed_by_recovery = is_list_owed()
    expect_recovery(changes)
    power_loss()
    expect files() == as_corrected or (files() == as_measured and first.exit_code != 0)

    second = run_command(apply)
    power_loss()
    expect second.exit_code == 0 and files() == as_corrected
    expect first.stdout == changes or is_listed_by_recovery or second.stdout == changes
  })
}

test "Ctrl-C, a shutdown or a closed terminal never leaves pictures set aside" with scenarios {
  with_well(() => {
    signal = each(SignalKind.int, :term, :hup)
    during_apply(each(1..=max_operations), process => process.signal(signal))
    expect files() == as_measured or files() == as_corrected
  })
}

test "when `recover` finishes a correction, it lists the samples that changed layers, once"
    with scenarios {
  with_well(() => {
    during_apply(each(1..=max_operations), kill)
    if not has_pictures_set_aside() { return }
    recovered = run_command("recover w")
    expect recovered == CommandResult { stdout: if files() == as_corrected { changes } else { "" } }
    expect run_command("recover w") == CommandResult {}
  })
}

test "an interval that was set aside by a kill is recovered" with scenarios {
  with_new_well(() => {
    move_by_hand("Marl/0012.000m.jpg", "Marl/9 to 12m.jpg")
    expect run_command("add w").exit_code == 0
    before = files()
    after = as_corrected[..1] + ["Shale/0010.000-0013.000m.jpg twelve", as_corrected[1]]
    during_apply(each(1..=max_operations), kill)
    expect_recovery(changes.replace("12.000,13.000", "9.000-12.000,10.000-13.000"))
    expect files() == before or files() == after
    expect run_command(apply).exit_code == 0 and files() == after
  })
}

test "a kill and then a power cut during recovery lose nothing" (operation: u16, changes_made: u8)
    with scenarios {
  with_well(() => {
    during_apply(1 + operation % max_operations, kill)
    if has_pictures_set_aside() {
      expect run_unchanging("list w")
        == refusal("a correction was interrupted: run `refile recover` first")
    }

    _ = sim.pause_at_file_operation(
      1 + changes_made % 100,
      1m,
      () => run_command("recover w"),
      _ => power_loss(),
    )
    expect_recovery(changes)
    expect files() == as_measured or files() == as_corrected
    expect run_command(apply).exit_code == 0 and files() == as_corrected
  })
}

test "undoing a correction doesn't undo a move by hand" with scenarios {
  with_well(() => {
    move_by_hand("Chalk/0010.000m.jpg", "Marl/0010.000m.jpg")
    as_dragged = files()
    during_apply(each(1..=max_operations), kill)
    expect_recovery(changes.replace(no_changes, "{no_changes}10.000,11.000,Marl,Chalk,1\n"))
    expect files() == as_dragged or files() == as_corrected
  })
}

// Kills `apply` at each point at which it has set aside "ten", the first picture.
fn with_ten_set_aside(scene: fn()) {
  with_well(() => {
    during_apply(each(1..=max_operations), kill)
    if files().has(".refile-holding/0 ten") { scene() }
    expect_recovery(changes)
    expect files() == as_measured or files() == as_corrected
  })
}

test "a picture that's saved again while it's set aside survives in both versions" with scenarios {
  with_ten_set_aside(() => {
    is_committed = saved_register().contains("Shale")
    place = if is_committed { "Chalk/0011.000m.jpg" } else { "Chalk/0010.000m.jpg" }
    write_file("w/{place}", "TEN")
    outcome = run_command("recover w")
    expect outcome.exit_code == 1 and outcome.stderr.contains("w/{place} is in the way")
    expect files().has(".refile-holding/0 ten") and files().has("{place} TEN")
    remove_file("w/{place}")
  })
}

test "recovery stops at a stranger in the holding folder, and leaves it there" with scenarios {
  with_ten_set_aside(() => {
    write_file("w/.refile-holding/3", "other")
    outcome = run_command("recover w")
    expect outcome.exit_code == 1 and outcome.stderr.contains("3 isn't in the register")
    expect files().has(".refile-holding/3 other")
    remove_file("w/.refile-holding/3")
  })
}

test "recovery brings back emptied folders that were tidied away" with scenarios {
  with_ten_set_aside(
    () => for layer in ["Chalk", "Marl", "Shale"] {
      _ = main_host().run_function(() => io.remove_folder_if_empty("w/{layer}"))
    }
  )
}
