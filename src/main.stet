// The command line. The exit code is 1 for a refusal, 2 for a wrong command line, and 3 if a file
// can't be read or written.
import cli
import io
import ./commands
import ./report
import ./well { Refusal }

// Renames and regroups a well's slide pictures when its depths are corrected.
type Command =
  | add(well: cli.File)  // record the depths in new pictures' names as original measurements
  | list(well: cli.File)  // list each picture with its measured and its corrected depth
  | apply(well: cli.File, pairs: cli.File, layers: cli.File)  // refile by corrected depth
  | recover(well: cli.File)  // put the pictures in their places after an interruption

Command is cli.Cli

fn run(command: Command) {
  match command {
    :add(well) => commands.add(well.path())
    :list(well) => commands.list(well.path())
    :apply(well, pairs, layers) => commands.apply(request(well, pairs, layers))
    :recover(well) => commands.recover(well.path())
  }
}

fn request(well: cli.File, pairs: cli.File, layers: cli.File) -> commands.Request {
  commands.Request { well: well.path(), pairs: pairs.path(), layers: layers.path() }
}

fn main() -> u8 {
  command = cli.read<Command>("refile") catch e { return cli.report(e) }
  run(command) catch failure {
    return match failure {
      Refusal(refusal) => stop(1, refusal.message)
      io.Error(e) => stop(3, e.unquoted())
    }
  }

  0
}

fn stop(exit_code: u8, message: Str) -> u8 {
  report.remark(message)
  exit_code
}
