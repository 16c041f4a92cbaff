// Runs commands, and says what several subjects expect of them.
import server/scenarios { CommandResult, main_host, run_command }

pub const apply = "apply w pairs layers"
pub const add_corrected = "add w --corrected"

// Runs a command that has to leave the whole disk as it was, with the register and empty folders.
pub fn run_unchanging(command: Str) -> CommandResult {
  before = disk_state()
  outcome = run_command(command)
  expect disk_state() == before
  outcome
}

// The count of changes gives away one that was undone again.
fn disk_state() -> (Map<Text, List<u8>>, Map<Text, Bool>, Int) {
  main_host().edit_disk((edit disk) => (disk.files, disk.folders, disk.changes_tried))
}

pub fn list_rows() -> List<Text> {
  run_unchanging("list w").stdout.lines()[1..].map(row => copy row)
}

pub fn refusal(message: Str) -> CommandResult {
  CommandResult { exit_code: 1, stderr: "refile: {message}\n" }
}

pub const no_changes = "measured,depth,old layer,new layer,pictures\n"
