// Interferes with a command while it runs.
import sim
import server/scenarios { HostProcess, start_command }
import ./runs { apply }

// Somewhat more file operations than `apply` makes in `with_well`, as `during` checks.
pub const max_operations = 150

// Runs `apply`, with `interfere` just before one of its file operations.
pub fn during_apply(operation: Int, interfere: concurrent fn(HostProcess)) {
  during(start_command(apply), operation, interfere)
}

pub fn during(process: HostProcess, operation: Int, interfere: concurrent fn(HostProcess)) {
  has_interfered = interfere_with(process, operation, interfere)
  if operation <= max_operations / 2 { expect has_interfered }
  if operation == max_operations { expect not has_interfered }
}

// Returns false if the process ended before that file operation.
fn interfere_with(
  process: HostProcess,
  operation: Int,
  interfere: concurrent fn(HostProcess),
) -> Bool {
  (_, paused) = sim.pause_at_file_operation(
    operation,
    1m,
    () => process.wait_for_exit(5m),
    _ => interfere(process),
  )
  paused is not none
}

pub fn kill(process: HostProcess) { process.signal(:kill) }

pub type Trouble = nothing | closed_output | kill(u8)

pub fn run_with_trouble(command: Str, trouble: Trouble) -> HostProcess {
  process = start_command(command)
  match trouble {
    :nothing => expect process.wait_for_exit(1m) == 0
    :closed_output => {
      process.close_output()
      expect process.wait_for_exit(1m) == 3
    }
    :kill(operation) => _ = interfere_with(process, 1 + Int(operation) % max_operations, kill)
  }

  process
}
