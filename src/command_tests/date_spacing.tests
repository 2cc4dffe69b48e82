// Tabs and no-break spaces before a date.
import server/scenarios { CommandResult, run_command, write_file }
import ../main { with_tool }
import ../testing/page_reader { closing }
import ../testing/runs { print_merged_or_not }

test "check accepts tabs and no-break spaces before a date" with scenarios {
  with_tool(() => {
    write_file(
      "a.slips",
      """
        v3 | Ada Byron | Lakes | travel=yes\t2026-09-01 | emergency=no \u{a0}\t2026-09-01
        v3 | Ada Byron | Lakes | swimming=withdrawn, 5 Oct | photos=not known
        redate | Ada Byron | Lakes | swimming=withdrawn, 5 Oct | 2026-10-05
        redate | Ada Byron | Lakes | photos=not known | 2026-09-01
        """,
    )

    expect run_command("check a.slips") == CommandResult { stdout: "4 records read, 0 problems\n" }
  })
}

test "oddly spaced answers and redated ones make one sheet, merged or not" with scenarios {
  with_tool(() => {
    write_file("groups", "Lakes | Mr Okafor | Ada Byron")
    printed = print_merged_or_not("""
      v3 | Ada Byron | Lakes | travel=yes\t2026-09-01 | emergency=yes\u{a0} 2026-09-01 | photos=yes 2026-09-01
      v3 | Ada Byron | Lakes | swimming=yes 2026-09-01 withdrawn 2026-10-05 | photos=withdrawn\u{a0}2026-10-05 | overnight=yes 1 Nov
      redate | Ada Byron | Lakes | swimming=yes 2026-09-01 withdrawn 2026-10-05 | 2026-09-01
      redate | Ada Byron | Lakes | swimming=unreadable (yes 2026-09-01 withdrawn 2026-10-05) | 2026-10-05
      redate | Ada Byron | Lakes | overnight=yes 1 Nov | 2026-11-01
      """)

    expect printed.exit_code == 0 and printed.stderr == ""
    expect printed.stdout.ends_with("""
      Ada Byron  yes     yes                  NO        NO      yes

      Notes
      Ada Byron  Swimming: answer unreadable (2026-10-05)
      Ada Byron  Photos: permission withdrawn (2026-10-05)
      {closing}
      """)
  })
}
