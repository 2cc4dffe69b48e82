// What a `same` does to the sheets.
import server/scenarios
import ../main { with_tool }
import ../testing/page_reader { closing }
import ../testing/runs { ada_row, print_with, stopped_by_join }

test "a child's cells and notes come from every slip in a chain of joins" with scenarios {
  with_tool(() => {
    printed = print_with([
      "same | A Byron | Lakes | ada byron | Lakes",
      "v3 | Ada Biron | Lake | swimming=withdrawn 2026-10-05 | photos=yes 2026-10-05",
      "same | A Byron | Lakes | Ada Biron | Lake",
    ])

    expect printed.exit_code == 0 and printed.stderr == ""
    expect printed.stdout.ends_with("""
      Ada Byron  yes     NO                   NO        yes     NO

      Notes
      Ada Byron  Swimming: permission withdrawn (2026-10-05)
      {closing}
      """)
  })
}

test "a child has no slip on file only if none of the joined slips exists" with scenarios {
  with_tool(() => {
    printed = print_with(
      [
        "same | Ben Okri | Lakes | Ben Okry | Lakes",
        "v1 | Ben Okry | Lakes",
        "same | Cy Twombly | Lakes | Cy Twomly | Lakes",
        "same | Cy Twombly | Lakes | Cy Twombly | Lakes",
      ],
      ["Lakes | Mr Okafor | Ben Okri | Cy Twombly"],
    )

    expect printed.exit_code == 0 and printed.stderr == ""
    expect printed.stdout.ends_with("\nNotes\nCy Twombly  no slip on file\n{closing}")
  })
}

test "slips that are joined only to each other are warned of and listed one by one" with scenarios {
  slips = [
    "v2 | Ada Biron | Lakes | swimming=withdrawn 2026-10-05",
    "v2 | A Biron | Lakes | swimming=yes 2026-11-01 | travel=no 2026-11-01",
  ]

  with_tool(() => {
    apart = print_with(slips)
    expect apart.stdout.contains("A Biron    Lakes  Travel\nAda Biron  Lakes  Swimming\n")
    expect print_with([slips[0], slips[1], "same | Ada Biron | Lakes | A Biron | Lakes"]) == apart
  })
}

test "a sheet doesn't look for refusals under the names joined to its children" with scenarios {
  with_tool(() => {
    printed = print_with([
      "same | Ada Biron | Lakes | Ada Byron | Lakes",
      "v2 | Ada Biron | Lake | swimming=withdrawn 2026-10-05",
    ])

    expect printed.stdout.ends_with("{ada_row}{closing}")
    expect printed.exit_code == 1
    expect printed.stderr == "\"Lake\" has slips but no groups: is the trip's name misspelled?\n"
  })
}

test "no sheets are printed if two joined slips are both in groups" with scenarios {
  (child, trip) = each(("Al Byron", "Lakes"), ("Ada Byron", "Zoo"))
  with_tool(() => {
    printed = print_with(
      ["same | Ada Byron | Lakes | A Byron | Lakes", "same | {child} | {trip} | A Byron | Lakes"],
      ["{trip} | Ms Hale | {child}"],
    )

    expect printed == stopped_by_join("""
      "Ada Byron" on "Lakes" and "{child}" on "{trip}" are joined, but both are in groups

      """)
  })
}
