// Which day it is, and so which answers are from the future.
import time
import server/scenarios { CommandResult, read_file, run_command, write_file }
import ../main { with_tool }
import ../testing/page_reader { only_page }

// Each is a time zone, and the moment at which 2027-06-10 begins there.
const midnights: List<(Text, Text)> = [
  ("UTC", "2027-06-10T00:00:00Z"),
  ("LINT-14", "2027-06-09T10:00:00Z"),
  ("SST11", "2027-06-10T11:00:00Z"),
  ("IST-5:30", "2027-06-09T18:30:00Z"),
  ("GMT0BST,M3.5.0/1,M10.5.0", "2027-06-09T23:00:00Z"),
]

const june_yes = "v3 | Ada Byron | Lakes | travel=yes 2027-06-10"

// Runs each command on `june_yes`. It's merged once as an input, and once as the target.
fn expect_today(time_zone: Str, today: Str, is_future: Bool) {
  write_file("june", june_yes)
  exit_code = if is_future { 1 } else { 0 }
  report = if is_future {
    "june:1: \"travel=yes 2027-06-10\" is dated in the future, so it counts as no\n"
  } else {
    ""
  }

  count = if is_future { "1 problem" } else { "0 problems" }
  expect run_command("TZ={time_zone} check june")
    == CommandResult { exit_code, stdout: "{report}1 record read, {count}\n" }

  printed = run_command("TZ={time_zone} sheets --groups groups june")
  expect printed.exit_code == exit_code and printed.stderr == report
  page = only_page(printed.stdout)
  expect page.printed_on == today
  expect page.cell("Ada Byron", :travel) == if is_future { "NO" } else { "yes" }

  refusal = if is_future { "travel=unreadable 2027-06-10 | " } else { "" }
  write_file("empty", "")
  for (target, input) in [(today, "june"), ("june", "empty")] {
    expect run_command("TZ={time_zone} merge --into {target} {input}")
      == CommandResult { exit_code, stderr: report }
    expect read_file(target) == "v3 | Ada Byron | Lakes | {refusal}travel=yes 2027-06-10\n"
  }
}

test "for every command, the future begins at the machine's own midnight" with scenarios {
  (time_zone, midnight_text) = midnights[each(0..midnights.size)]
  midnight = time.parse(midnight_text) else panic("{midnight_text} is a time")
  with_tool(() => {
    scenarios.move_clock(midnight - 10s - Clock.now())
    expect_today(time_zone, "2027-06-09", is_future: true)
    scenarios.move_clock(10s)
    expect_today(time_zone, "2027-06-10", is_future: false)
  })
}

test "a time zone that can't be found stops the command, and isn't taken for UTC" with scenarios {
  with_tool(() => {
    result = run_command("TZ=Nowhere/Land merge --into office september")
    expect result.exit_code == 2 and result.stderr.contains("no such time zone")
    expect read_file("office") is none
  })
}
