// The command line and the files. The other modules use no ports.
import cli
import io
import printf
import system
import time { Date }
import zone
import ./groups
import ./intake { Intake }
import ./no_sheets { NoSheets }
import ./sheets
import ./trips
import ./warnings

// Checks and merges school trip permission slips, and prints sheets for supervisors.
type Command =
  | check(files: Files)                  // report malformed records
  | merge(files: Files, MergeOptions)    // merge files into one, in the newest format
  | sheets(files: Files, SheetsOptions)  // print a sheet for each supervisor

data MergeOptions {
  into: cli.File,  // the merged file, which keeps the answers that it already has
}

data SheetsOptions {
  groups: cli.File,   // lines of TRIP | SUPERVISOR | CHILD | CHILD ...
  trips: List<Text>,  // print only this trip's sheets
}

type Files = List<cli.File> where it.size > 0

Command is cli.Cli
MergeOptions is cli.Cli { into as "--into FILE" }
SheetsOptions is cli.Cli { groups as "--groups FILE", trips as "--trip NAME" }

const exit_problems: u8 = 1  // The job was done, but something in the files needs attention.
const exit_failed: u8 = 2    // The job wasn't done.

fn main() -> u8 {
  command = cli.read<Command>("slips", reject_repeats: true) catch e { return cli.report(e) }
  run(command) catch e { io.report(exit_failed, "slips: {e}") }
}

fn run(command: Command) -> u8 {
  today = zone.local(system.time_zone()).to_local(Clock.now()).date
  match command {
    :check(files) => check(read_files(files, today))
    :merge(files, options) => merge(read_files(files, today), options.into)
    :sheets(files, options) => print_sheets(
      read_files(files, today),
      options,
      today,
    ) catch NoSheets(e) {
      warn(e.messages)
      fail e
    }
  }
}

fn read_files(files: [cli.File], today: Date) -> Intake {
  var intake = Intake(today)
  for file in files { intake.add_file(file.text(), io.read(file.path())) }
  intake
}

fn check(intake: Intake) -> u8 {
  messages = intake.messages()
  var report = ""
  for message in messages { report.add("{printf.replace_control_chars(message)}\n") }
  problems = messages.size.with_noun("problem", "problems")
  report.add("{intake.record_count.with_noun("record", "records")} read, {problems}\n")
  io.write_stdout(report)
  exit_code(messages.size)
}

// What the target already holds is merged too, so that saving can't overwrite a withdrawal.
fn merge(take intake: Intake, target: cli.File) -> u8 {
  io.update(target.path(), existing => {
    if existing is some(file) { intake.add_file(target.text(), file) }
    intake.merged_file()
  }) catch e {
    warn(intake.messages())
    fail e
  }

  messages = intake.messages()
  warn(messages)
  exit_code(messages.size)
}

fn print_sheets(take intake: Intake, options: SheetsOptions, today: Date) -> u8 {
  messages = intake.messages()
  warn(messages)
  all_groups = groups.read(options.groups.text(), io.read(options.groups.path()))
  selection = trips.select(options.trips, all_groups)
  register = intake.corrected_register(all_groups)
  io.write_stdout(sheets.render(all_groups, register, today, selection))
  slip_warnings = warnings.about_unmatched(all_groups, register, selection)
  warn(slip_warnings)
  exit_code(messages.size + slip_warnings.size)
}

fn warn(messages: [Text]) {
  for message in messages { io.print_error(printf.replace_control_chars(message)) }
}

fn exit_code(problem_count: Int) -> u8 {
  if problem_count == 0 { 0 } else { exit_problems }
}
