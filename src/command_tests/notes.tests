// The notes below a sheet's table.
import server/scenarios
import ../main { with_tool }
import ../testing/page_reader { closing }
import ../testing/runs { ada_row, print_with }

test "a yes that stands over a withdrawal gets a note, in case the year is wrong" with scenarios {
  with_tool(() => {
    printed = print_with(["v2 | Ada Byron | Lakes | swimming=withdrawn 2026-01-05"])
    expect printed.exit_code == 0 and printed.stderr == ""
    expect printed.stdout.ends_with("""
      {ada_row}
      Notes
      Ada Byron  Swimming: yes (2026-09-01) after withdrawal (2026-01-05)
      {closing}
      """)
  })
}

test "that note has each withdrawal's date once, and keeps its question's place" with scenarios {
  slip = "v3 | Ada Byron | Lakes | overnight=withdrawn 2026-10-05 | swimming=withdrawn 2026-08-01"
    + " | swimming=no 2026-08-15 | swimming=withdrawn 2026-01-05 | travel=no 2026-08-15"
  with_tool(() => {
    printed = print_with([slip, slip])
    expect printed.exit_code == 0 and printed.stderr == ""
    expect printed.stdout.ends_with("""
      {ada_row}
      Notes
      Ada Byron  Swimming: yes (2026-09-01) after withdrawal (2026-01-05, 2026-08-01)
      Ada Byron  Overnight stay: permission withdrawn (2026-10-05)
      {closing}
      """)
  })
}
