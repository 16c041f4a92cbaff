// These tests run the real main on a simulated machine.
import server/scenarios { CommandResult, read_file, run_command, write_file }

// Each picture holds its own word, so that it can be recognized under any name.
fn with_new_well(scene: fn()) {
  files: [(Str, [u8]); 5] = [
    ("w/Chalk/0010.000m.jpg", "ten"),
    ("w/Chalk/0011.000m.jpg", "eleven"),
    ("w/Marl/0012.000m.jpg", "twelve"),
    ("pairs", "old,new\n10,11\n12,13\n"),
    ("layers", "layer,top\nChalk,0\nShale,12\n"),
  ]
  scenarios.run(main, autostart: false, files: files, scene)
}

fn with_well(scene: fn()) {
  with_new_well(() => {
    expect run_command("add w")
      == CommandResult { stderr: "refile: recorded the measured depth of 3 pictures\n" }
    scene()
  })
}

fn refusal(message: Str) -> CommandResult {
  CommandResult { exit_code: 1, stderr: "refile: {message}\n" }
}

test "new pictures are recorded once, and listed from top to bottom" with scenarios {
  with_well(() => {
    for name in ["Marl/9.5m.jpg", "Marl/notes.txt", "Marl/._1m.jpg", "3m.jpg", "tops.csv"] {
      write_file("w/{name}", "")
    }

    expect run_command("add w").stderr.lines() == [
      "refile: left alone: 3m.jpg",
      "refile: left alone: Marl/notes.txt",
      "refile: recorded the measured depth of 1 picture",
    ]
    expect run_command("list w").stdout.lines() == [
      "measured,depth,picture",
      "9.500,9.500,Marl/9.5m.jpg",
      "10.000,10.000,Chalk/0010.000m.jpg",
      "11.000,11.000,Chalk/0011.000m.jpg",
      "12.000,12.000,Marl/0012.000m.jpg",
    ]
  })
}

test "a damaged register isn't replaced" with scenarios {
  with_well(() => {
    write_file("w/refile-register.json", "oops")
    added = run_command("add w")
    expect added.exit_code == 1 and added.stderr.contains("is damaged")
    expect read_file("w/refile-register.json") == "oops"
  })
}

test "each kind of failure has its exit code" with scenarios {
  with_new_well(() => {
    write_file("empty/notes.txt", "")
    expect run_command("add empty") == refusal("empty has no pictures filed like Chalk/1234.5m.jpg")
    expect run_command("add").exit_code == 2
    expect run_command("add x")
      == CommandResult { exit_code: 3, stderr: "refile: x: no such file or folder\n" }
  })
}
