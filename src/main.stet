// The command line and the files. The other modules use no ports.
import cli
import io
import printf
import system
import time { Date }
import zone
import ./intake { Intake }

// Checks and merges school trip permission slips, and prints sheets for supervisors.
type Command =
  | check(files: Files)  // report malformed records

type Files = List<cli.File> where it.size > 0

Command is cli.Cli

const exit_problems: u8 = 1  // The job was done, but something in the files needs attention.
const exit_failed: u8 = 2    // The job wasn't done.

fn main() -> u8 {
  command = cli.read<Command>("slips") catch e { return cli.report(e) }
  run(command) catch e { io.report(exit_failed, "slips: {e}") }
}

fn run(command: Command) -> u8 {
  today = zone.local(system.time_zone()).to_local(Clock.now()).date
  match command {
    :check(files) => check(read_files(files, today))
  }
}

fn read_files(files: [cli.File], today: Date) -> Intake {
  var intake = Intake(today)
  for file in files { intake.add_file(file.text(), io.read(file.path())) }
  intake
}

fn check(intake: Intake) -> u8 {
  for message in intake.messages { Console.print(printf.replace_control_chars(message)) }
  problems = intake.messages.size.with_noun("problem", "problems")
  Console.print("{intake.record_count.with_noun("record", "records")} read, {problems}")
  if intake.messages.is_empty() { 0 } else { exit_problems }
}
