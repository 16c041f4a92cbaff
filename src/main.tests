// Runs the real main on a simulated machine. Apart from the exit codes, each subject of the tests
// has a file in tests/.
import server/scenarios { CommandResult, run_command, write_file }
import ./tests/helpers/runs { refusal, run_unchanging }
import ./tests/helpers/wells { with_new_well }

pub fn with_machine(scene: fn()) { scenarios.run(main, autostart: false, scene) }

test "each kind of failure has its exit code" with scenarios {
  with_new_well(() => {
    write_file("empty/notes.txt", "")
    expect run_unchanging("add empty")
      == refusal("empty has no pictures filed like Chalk/1234.5m.jpg")
    expect run_command("add").exit_code == 2
    expect run_command("add x")
      == CommandResult { exit_code: 3, stderr: "refile: x: no such file or folder\n" }
  })
}
