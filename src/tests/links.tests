// Pictures that may be behind a symbolic link.
import file_details
import io
import server/scenarios { main_host, remove_file, run_command }
import ./helpers/disk {
  edit_register, files, in_well, is_taken, make_folder, move_by_hand, rename_folder,
  replace_with_link,
}
import ./helpers/runs { apply, run_unchanging }
import ./helpers/wells {
  Folder, as_corrected, folders, with_applied_example, with_cuttings, with_well,
}

fn make_link(path: Str) {
  main_host().run_function(() => file_details.make_symlink("Clay", in_well(path)))
}

fn put_back(path: Str) {
  main_host().run_function(() => {
    io.remove(in_well(path))
    io.rename_new("elsewhere", in_well(path))
  })
}

fn expect_link_refusal(command: Str, link: Str) {
  outcome = run_unchanging(command)
  expect outcome.exit_code == 1 and not outcome.stderr.contains("forget")
  expect outcome.stderr.count("now a link") == 1
  expect outcome.stderr.ends_with(
    "refile: now a link: {link}\nrefile: links aren't followed: put the real folder or file back,"
      + " or take out a link that's unrelated\n"
  )
}

test "a picture keeps its measurement while its folder is a link" with scenarios {
  with_well(() => {
    expect run_command(apply).exit_code == 0
    replace_with_link("Shale", "../elsewhere")
    forgot = run_command("forget w")
    put_back("Shale")
    expect run_command("add w").exit_code == 0 and run_command(apply).exit_code == 0
    expect files() == as_corrected
    expect forgot.exit_code == 1
  })
}

test "an interval keeps its measurement while its file is a link" with scenarios {
  with_cuttings(() => {
    replace_with_link("Chalk/1200-1210m.jpg", "../../elsewhere")
    expect_link_refusal(each("forget w", "add w", apply), "Chalk/1200-1210m.jpg")
  })
}

test "whatever has become a link, and wherever it leads, the advice is to put it back"
    with scenarios {
  with_well(() => {
    path = each("Chalk", "Chalk/0011.000m.jpg")
    replace_with_link(path, each("../elsewhere", "../../elsewhere", "Marl", "nowhere"))

    // A deleted picture has to wait too. If all of Chalk is a link, no picture is then in sight.
    has_deleted = each(false, true)
    if has_deleted { remove_file("w/Marl/0012.000m.jpg") }
    for command in ["forget w", "add w", "preview w pairs layers", apply] {
      expect_link_refusal(command, path)
    }

    put_back(path)
    expect run_command("forget w").exit_code == 0 and run_command(apply).exit_code == 0
    expect files() == as_corrected[..if has_deleted { 2 } else { 3 }]
  })
}

test "a picture keeps its measurement if it was moved before it became a link" with scenarios {
  with_applied_example(() => {
    path = each("Marlstone", "Chalk/1214.000m.jpg")
    if path == "Marlstone" {
      rename_folder("Marl", path)
    } else {
      move_by_hand("Marl/1214.000m.jpg", path)
    }

    replace_with_link(path, each("../elsewhere", "nowhere"))
    for command in ["forget w", "add w", "preview w pairs layers", apply] {
      expect_link_refusal(command, path)
    }

    put_back(path)
    expect run_command(apply).exit_code == 0
    expect files().has("Marl/1214.000m.jpg Chalk/1210m.jpg")
  })
}

test "a link counts even if it's a lost+found that an older version filed pictures in"
    with scenarios {
  with_well(() => {
    edit_register("Marl", "lost+found")
    rename_folder("Marl", "lost+found")
    replace_with_link("lost+found", "../elsewhere")
    expect_link_refusal("forget w", "lost+found")
  })
}

test "a link that hides no picture doesn't stop `forget`" with scenarios {
  with_well(() => {
    rename_folder("Marl", "Clay")
    make_folder("w/Clay/deeper")
    make_link(each(".Marl", "Chalk/0012.000m.jpg", "Clay/Chalk", "Clay/deeper/0010.000m.jpg"))
    remove_file("w/Chalk/0010.000m.jpg")
    expect run_unchanging(apply).stderr.ends_with("or run `refile forget`\n")
    expect run_command("forget w").exit_code == 0
    expect run_command("list w").stdout.lines()[1..]
      == ["11.000,11.000,Chalk/0011.000m.jpg", "12.000,12.000,Clay/0012.000m.jpg"]
  })
}

test "a link that could hide a picture only has to be taken out while one is missing"
    with scenarios {
  with_well(() => {
    rename_folder("Marl", "Clay")
    link = each("Marl", "Sand", "pairs.csv", "lost+found", "Clay/0010.000m.jpg")
    make_link(link)
    expect run_command(each("forget w", "add w", "preview w pairs layers")).exit_code == 0

    remove_file("w/Chalk/0010.000m.jpg")
    expect_link_refusal("forget w", link)
    expect run_unchanging(apply).stderr.contains("missing: Chalk/0010.000m.jpg")
    main_host().run_function(() => io.remove(in_well(link)))
    expect run_command("forget w").stderr.ends_with("forgot 1 picture\n")
  })
}

type Tidying = drag(picture: u8, to: Folder) | rename(picture: u8, to: Folder) | add

fn path_of(choice: u8) -> Text { files()[choice % 3].cut_last(' ').0 }

test "however the well was tidied, what's behind a link has its measurement when it's back" (
  steps: [Tidying; 3],
  linked: u8,
  is_whole_folder: Bool,
) with scenarios {
  with_well(() => {
    expect run_command(apply).exit_code == 0
    for step in steps {
      match step {
        :drag(picture, to) => {
          path = "{folders[to]}/{path_of(picture).cut('/').1 else panic("it's in a folder")}"
          if not is_taken(path) { move_by_hand(path_of(picture), path) }
        }
        :rename(picture, to) => if not is_taken(folders[to]) {
          rename_folder(path_of(picture).cut('/').0, folders[to])
        }
        :add => expect run_command("add w").exit_code == 0
      }
    }

    path: Text = if is_whole_folder { path_of(linked).cut('/').0 } else { path_of(linked) }
    replace_with_link(path, "../elsewhere")
    forgot = run_command("forget w")
    put_back(path)
    expect run_command("add w").exit_code == 0 and run_command(apply).exit_code == 0
    expect files() == as_corrected and forgot.exit_code == 1
  })
}
