// Which new files `add` records, leaves alone or refuses.
import server/scenarios { run_command, write_file }
import ./helpers/disk { files, move_by_hand }
import ./helpers/runs { apply, refusal, run_unchanging }
import ./helpers/wells { as_corrected, with_well }

test "new pictures are recorded once, and listed from top to bottom" with scenarios {
  with_well(() => {
    for name in ["Marl/9.5m.jpg", "Marl/notes.txt", "Marl/._1m.jpg", "3m.jpg", "tops.csv"] {
      write_file("w/{name}", "")
    }

    expect run_command("add w").stderr.lines() == [
      "refile: left alone: 3m.jpg",
      "refile: left alone: Marl/notes.txt",
      "refile: recorded the measured depth of 1 picture",
    ]
    expect run_command("list w").stdout.lines() == [
      "measured,depth,picture",
      "9.500,9.500,Marl/9.5m.jpg",
      "10.000,10.000,Chalk/0010.000m.jpg",
      "11.000,11.000,Chalk/0011.000m.jpg",
      "12.000,12.000,Marl/0012.000m.jpg",
    ]
  })
}

test "a late picture is only refiled once it has been added" with scenarios {
  with_well(() => {
    expect run_command(apply).exit_code == 0
    write_file("w/Chalk/9m.jpg", "nine")
    expect run_unchanging(apply) == refusal(
      "new: Chalk/9m.jpg\nrefile: no measurement is recorded for 1 picture:"
        + " if the names give original measurements, run `refile add`,"
        + " or if they give corrected depths, `refile add WELL --corrected`"
    )
    expect run_command("add w").exit_code == 0 and run_command(apply).exit_code == 0
    expect files() == ["Chalk/0010.000m.jpg nine"] + as_corrected
  })
}

test "an interval that's upside down, or has a further number of meters, is left alone"
    with scenarios {
  with_well(() => {
    path = each("Chalk/5.5m-5m.jpg", "Chalk/5.5 to 5m.jpg", "Chalk/5-6m-7m.jpg")
    write_file("w/{path}", "range")
    left_alone = "refile: left alone: {path}\n"
    expect run_command("add w").stderr
      == "{left_alone}refile: recorded the measured depth of 0 pictures\n"
    expect run_command(apply).stderr == "{left_alone}refile: renamed 3 of 3 pictures\n"
    expect files() == (as_corrected + ["{path} range"]).sorted()
  })
}

test "whatever sign comes before a second number of meters, neither is taken for the depth"
    with scenarios {
  with_well(() => {
    var expected = copy as_corrected
    for byte in u8(' ')..=u8('~') {
      if byte.is_letter() or byte.is_digit() or byte == '/' { continue }
      sign = Char(byte)
      for name in ["1m{sign}2m.jpg", "W{sign}1.5m_top 2m.jpg", "1m_to{sign}2.5m"] {
        write_file("w/Chalk/{name}", "two")
        expected.push(
          if name == "1m-2m.jpg" { "Chalk/0002.000-0003.000m.jpg two" } else { "Chalk/{name} two" }
        )
      }

      // None of these is a number of meters.
      for rest in ["{sign}2mm.jpg", "{sign}x2m.jpg", "{sign}2.jpg"] {
        write_file("w/Chalk/1m{rest}", "one")
        expected.push("Chalk/0002.000m{rest} one")
      }
    }

    expect run_command("add w").exit_code == 0 and run_command(apply).exit_code == 0
    expect files() == expected.sorted()
  })
}

test "a new picture can't have the name of one with another measurement" with scenarios {
  with_well(() => {
    expect run_command(apply).exit_code == 0
    write_file("w/Shale/0011.000m.jpg", "late")
    expect run_unchanging("add w") == refusal(
      "name taken: Shale/0011.000m.jpg\nrefile: can't tell 1 picture from a corrected one:"
        + " take out any copy, and put a 0 before the depth of any that's really new"
    )

    move_by_hand("Shale/0011.000m.jpg", "Shale/00011.000m.jpg")
    expect run_command("add w").exit_code == 0 and run_command(apply).exit_code == 0
    expect files().has("Shale/0012.000m~2.jpg late")
  })
}
