// Slips that are on no sheet: the warnings, and the refusals that a sheet lists.
import server/scenarios { run_command, write_file }
import ../main { with_tool }
import ../testing/page_reader { closing, pages_in }
import ../testing/runs { ada_row, print_with }
import ../testing/school_model { School }

test "a withdrawal under a misspelled name doesn't go unnoticed" with scenarios {
  with_tool(() => {
    write_file(
      "typos",
      """
        v2 | Ada Biron | Lakes | swimming=withdrawn 2020-10-05
        v2 | Ada Byron | Laks | swimming=withdrawn 2020-10-05
        v2 | Ben Okri | Laks
        """,
    )

    printed = run_command("sheets --groups groups september typos")
    expect printed.exit_code == 1
    expect printed.stderr == """
      "Ada Biron" has a slip for "Lakes" but no group: is the name misspelled?
      "Laks" has slips but no groups: is the trip's name misspelled?

      """
  })
}

test "a refusal with a misspelled name or trip is listed on the sheet" with scenarios {
  with_tool(() => {
    printed = print_with([
      "v3 | Ada Biron | Lakes | travel=no 2026-08-31 | emergency=no 2026-10-05"
        + " | swimming=withdrawn 2026-10-05 | photos=yes 2026-10-05 | overnight=no 2026-10-05",
      "v2 | Ada Byron | Lake | swimming=withdrawn | travel=no 2026-09-01",
    ])

    expect printed.stdout.ends_with("""
      {ada_row}
      Unmatched refusals: ask the office
      Ada Byron  Lake   Travel, Swimming
      Ada Biron  Lakes  Swimming
      {closing}
      """)

    expect printed.exit_code == 1
    expect printed.stderr == """
      slips:3: "swimming=withdrawn" has no readable date (YYYY-MM-DD), so it counts as no until it's mended
      "Lake" has slips but no groups: is the trip's name misspelled?
      "Ada Biron" has a slip for "Lakes" but no group: is the name misspelled?

      """
  })
}

test "a refusal isn't listed where it could overrule no yes" with scenarios {
  with_tool(() => {
    printed = print_with(
      [
        "v2 | Ben Okri | Lakes | swimming=yes 2026-10-06",
        "v2 | Ada Biron | Lakes | swimming=no 2026-10-05",
        "v2 | Dee Marsh | Lakes | swimming=no 2026-11-01 | swimming=yes 2026-11-02",
      ],
      ["Lakes | Ms Hale | Ben Okri"],
    )

    pages = pages_in(printed.stdout)
    expect printed.exit_code == 1 and pages.size == 2
    expect pages[0].text.ends_with(
      "{ada_row}\nUnmatched refusals: ask the office\nAda Biron  Lakes  Swimming\n{closing}"
    )

    expect pages[1].text.ends_with(
      "Ben Okri  NO      NO                   yes       NO      NO\n{closing}"
    )
  })
}

test "sheets warns of every slip that's on no sheet, and prints every note and refusal" (seed: u64)
    with scenarios {
  school = School(seed)
  with_tool(() => {
    write_file("slips", school.slip_lines().join(""))
    write_file("groups", school.groups_file())
    printed = run_command("sheets --groups groups slips")
    expect printed.stderr.lines().filter(line => not line.starts_with("slips:")).join("\n")
      == school.warnings().join("\n")
    expect printed.exit_code == if printed.stderr.is_empty() { 0 } else { 1 }
    school.expect_sheets(printed.stdout)
  })
}
