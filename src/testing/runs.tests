// The steps and results that the tests of the commands share. They're for use inside `with_tool`.
import time { Date }
import server/scenarios { CommandResult, run_command, write_file }
import ./page_reader { only_page }
import ./slip_generator { Day }

// Sets the clock to noon on that day of September 2020, when the generated files are dated.
pub fn start_on(day: Day) {
  date = Date { year: 2020, month: 9, day }
  scenarios.move_clock(date.start_of_day() + 12h - Clock.now())
}

// ## Printing sheets

pub const ada_consent = "v2 | Ada Byron | Lakes | travel=yes 2026-09-01 | swimming=yes 2026-09-01"

// Prints the sheets for Ada's consent and her group, with more lines in each file.
pub fn print_with(slips: [Str], groups: [Str] = []) -> CommandResult {
  write_file("slips", "{ada_consent}\n{slips.join("\n")}")
  write_file("groups", "Lakes | Mr Okafor | Ada Byron\n{groups.join("\n")}")
  run_command("sheets --groups groups slips")
}

pub const ada_row = "Ada Byron  yes     NO                   yes       NO      NO\n"

// Returns the cells of Ada's row, on a sheet that's printed from the office's file.
pub fn ada_may() -> Text {
  printed = run_command("sheets --groups groups office")
  expect printed.exit_code == 0 and printed.stderr == ""
  only_page(printed.stdout).cells("Ada Byron")
}

// The merged file has to give the same, by itself and with the lines again.
pub fn print_merged_or_not(slips: Str) -> CommandResult {
  write_file("slips", slips)
  printed = run_command("sheets --groups groups slips")
  expect run_command("merge --into office slips") == CommandResult {}
  for files in ["office", "office slips", "slips office"] {
    expect run_command("sheets --groups groups {files}") == printed
  }

  printed
}

// ## Commands that stop. `report` is the lines that come before the reason.

fn stopped(report: Str, reason: Str) -> CommandResult {
  CommandResult { exit_code: 2, stderr: "{report}slips: {reason}\n" }
}

pub fn stopped_by_record(report: Str) -> CommandResult {
  stopped(report, "nothing was done, because a broken record could hide a withdrawal")
}

pub fn stopped_by_groups(report: Str) -> CommandResult {
  stopped(report, "no sheets were printed, because the groups file needs mending")
}

pub fn stopped_by_trips(report: Str) -> CommandResult {
  stopped(
    report,
    "no sheets were printed, because each --trip has to name a trip in the groups file",
  )
}

pub fn stopped_by_join(report: Str) -> CommandResult {
  stopped(
    report,
    "no sheets were printed, because joined children would get each other's permissions",
  )
}
