// Spellings that count as one name.
import server/scenarios { run_command, write_file }
import ../main { with_tool }
import ../testing/page_reader { closing, only_page }

test "a withdrawal counts when its name is typed another way" with scenarios {
  (name, retyped) = each(
    ("Zoë O'Neil", "Zoë O´Neil"),
    ("Zoë O'Neil", "Zoë O`Neil"),
    ("Al Day-Lee", "Al Day \u{2013} Lee"),
    ("Sam Lee (4B)", "Sam Lee(4B)"),
    ("Ali Yılmaz", "ALİ YILMAZ"),
    ("Ada Byron", "Ada Byron\u{7f}"),
  )

  with_tool(() => {
    write_file("groups", "Lakes | Mr Okafor | {name}")
    write_file("old", "v2 | {name} | Lakes | swimming=yes 2020-09-01")
    write_file("new", "v2 | {retyped} | Lakes | swimming=withdrawn 2020-10-05")
    printed = run_command("sheets --groups groups old new")
    expect only_page(printed.stdout).cells(name) == "NO NO NO NO NO"
    expect printed.exit_code == 0 and printed.stdout.contains("permission withdrawn (2020-10-05)")
  })
}

test "a withdrawal counts under rarer quotation marks, with --trip or without" with scenarios {
  options = each("", "--trip \u{275b}Hamlet\u{275c}")
  with_tool(() => {
    write_file("groups", "\"Hamlet\" | Mr Okafor | Ada O'Neil-Day")
    write_file(
      "slips",
      """
        v3 | Ada O'Neil-Day | "Hamlet" | travel=yes 2026-09-01 | photos=yes 2026-09-01
        v1 | Ada O\u{275c}Neil-Day | \u{275d}Hamlet\u{275e} | travel=withdrawn 2026-10-05
        v1 | Ada O'Neil\u{2043}Day | ''Hamlet'' | emergency=yes 2026-09-01
        v3 | Ada O'Neil-Day | \u{2033}Hamlet\u{2033} | photos=no 2026-10-05
        """,
    )

    printed = run_command("sheets --groups groups {options} slips")
    expect printed.exit_code == 0 and printed.stderr == ""
    expect printed.stdout.ends_with("""
      Ada O'Neil-Day  NO      yes                  NO        NO      NO

      Notes
      Ada O'Neil-Day  Travel: permission withdrawn (2026-10-05)
      {closing}
      """)
  })
}
