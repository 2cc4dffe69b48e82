// What a `redate` does to an answer, and which redates are refused.
import server/scenarios { CommandResult, read_file, run_command, write_file }
import ../main { with_tool }
import ../testing/page_reader { only_page }
import ../testing/runs { ada_consent, print_with, start_on, stopped_by_record }

// Returns Ada's cell for swimming and any note on it, given her answers and their redates.
fn swimming_after(answers: [Str], redates: [Str]) -> Text {
  lines = answers.map(answer => "v2 | Ada Byron | Lakes | swimming={answer}")
    + redates.map(redate => "redate | Ada Byron | Lakes | swimming={redate}")
  write_file("slips", lines.join("\n"))
  page = only_page(run_command("sheets --groups groups slips").stdout)
  notes = page.below_table.lines().filter_map(line => line.strip_prefix("Ada Byron  Swimming:"))
  "{page.cell("Ada Byron", :swimming)}{notes.join("")}"
}

// ## What a redated answer becomes

test "a redated answer counts on its new date, as what it was meant to be" with scenarios {
  with_tool(() => {
    for yes in ["yes 1/9/2026", "YES", "yes 2062-09-01", "unreadable (yes 2026-09-01 if shallow)"] {
      expect swimming_after([yes, "withdrawn 2026-08-31"], ["{yes} | 2026-09-01"])
        == "yes yes (2026-09-01) after withdrawal (2026-08-31)"
    }

    for other in ["", "maybe", "yes, 1/9", "unreadable (yes 2026-09-01)", "unreadable (yes )"] {
      expect swimming_after([other], ["{other} | 2026-09-01"])
        == "NO answer unreadable (2026-09-01)"
      expect swimming_after([other, "yes 2026-09-02"], ["{other} | 2026-09-01"]) == "yes"
    }

    expect swimming_after(["no 5 Oct", "yes 2026-10-05"], ["no 5 Oct | 2026-10-05"]) == "NO"
    expect swimming_after(["no 5 Oct", "yes 2026-10-06"], ["no 5 Oct | 2026-10-05"]) == "yes"
  })
}

test "a yes that an earlier release couldn't date is still redated to a yes" with scenarios {
  merged = "unreadable (yes \u{a0}2026-09-01)"
  with_tool(() => {
    expect swimming_after([merged], ["{merged} | 2026-09-01"]) == "yes"
  })
}

test "of several new dates, a yes takes the earliest and a refusal the latest" with scenarios {
  with_tool(() => {
    expect swimming_after(
      ["yes ?", "withdrawn 5?"],
      [
        "yes ? | 2026-09-04",
        "yes ? | 2026-09-03",
        "withdrawn 5? | 2026-09-01",
        "withdrawn 5? | 2026-09-02",
      ],
    ) == "yes yes (2026-09-03) after withdrawal (2026-09-02)"
  })
}

test "a yes with a withdrawal added to its end isn't redated to a yes" with scenarios {
  both = "yes 2026-09-01 withdrawn 2026-10-05"
  with_tool(() => {
    expect swimming_after([both], ["{both} | 2026-09-01"]) == "NO answer unreadable (2026-09-01)"

    // As for an unknown word, the redate counts even if it matches nothing.
    expect swimming_after(["yes 2026-09-01"], ["{both} | 2026-10-05"])
      == "NO answer unreadable (2026-10-05)"
  })
}

test "one redate's outcome isn't redated by another" with scenarios {
  moved = "yes 2026-10-05 | 2026-09-01"
  with_tool(() => {
    expect swimming_after(["yes ?", "no 2026-09-02"], ["yes ? | 2026-10-05", moved]) == "yes"
    expect swimming_after(["yes 2026-10-05", ""], [" | 2026-10-05", moved])
      == "NO answer unreadable (2026-10-05)"
  })
}

// ## Which answers a redate covers

test "a moved yes covers an unreadable on its old day, and no other refusal" with scenarios {
  moved: List<Str> = ["yes 2026-10-05 | 2026-09-01"]
  with_tool(() => {
    expect swimming_after(["yes 2026-10-05", "yse 2026-10-05"], moved) == "yes"
    expect swimming_after(["yes 2026-10-05", "no 2026-10-05"], moved) == "NO"
    expect swimming_after(["yes 2026-10-05", "yse 2026-10-04"], moved)
      == "NO answer unreadable (2026-10-04)"
    expect swimming_after(["yes 2026-10-05", "withdrawn 2026-10-05"], moved)
      == "NO permission withdrawn (2026-10-05)"
  })
}

test "a redate that matches nothing counts, unless it's of a yes" with scenarios {
  with_tool(() => {
    expect swimming_after(["yes 1/9"], ["Yes 1/9 | 2026-09-01"])
      == "NO answer unreadable (date unknown)"
    expect swimming_after(["yse 2026-10-05"], ["yes 2026-10-05 | 2026-09-01"])
      == "NO answer unreadable (2026-10-05)"
    expect swimming_after([], ["withdrawn 5 Oct | 2026-10-05"])
      == "NO permission withdrawn (2026-10-05)"

    expect print_with(["redate | Ada Biron | Lakes | photos=yes | 2026-09-01"]) == print_with([])
    expect print_with(["redate | Ada Biron | Lakes | swimming=no 5 Oct | 2026-10-05"])
      == print_with(["v2 | Ada Biron | Lakes | swimming=no 2026-10-05"])
  })
}

test "a redate covers only what was typed under its own names" with scenarios {
  with_tool(() => {
    printed = print_with([
      "v2 | Ada Biron | Lakes | swimming=no 5 Aug",
      "same | Ada Biron | Lakes | Ada Byron | Lakes",
      "redate | Ada Byron | Lakes | swimming=no 5 Aug | 2026-08-05",
    ])

    expect only_page(printed.stdout).cells("Ada Byron") == "yes NO NO NO NO"
  })
}

// ## Redates that are broken records

test "a redate of a withdrawal that has a readable date stops the merge" with scenarios {
  with_tool(() => {
    write_file(
      "a.slips",
      """
        same | Ada Biron | Lakes | Ada Byron | Lakes
        {ada_consent}
        v2 | Ada Byron | Lakes | swimming=withdrawn 2026-10-05
        redate | Ada Byron | Lakes | swimming=withdrawn 2026-10-05 | 2026-08-01
        """,
    )

    expect run_command("merge --into office.slips a.slips") == stopped_by_record(
      "a.slips:4: broken record: \"swimming=withdrawn 2026-10-05\" can't be redated:"
        + " it has a readable date, and isn't a yes\n"
    )

    expect read_file("office.slips") is none
  })
}

test "a withdrawal with a tab before its date can't be redated" with scenarios {
  with_tool(() => {
    write_file(
      "a.slips",
      """
        v2 | Ada Byron | Lakes | swimming=yes 2026-09-01
        v2 | Ada Byron | Lakes | swimming=withdrawn\t2026-10-05
        redate | Ada Byron | Lakes | swimming=withdrawn\t2026-10-05 | 2026-08-01
        """,
    )

    expect run_command("merge --into office.slips a.slips") == stopped_by_record(
      "a.slips:3: broken record: \"swimming=withdrawn\u{fffd}2026-10-05\" can't be redated:"
        + " it has a readable date, and isn't a yes\n"
    )

    expect read_file("office.slips") is none
  })
}

test "a redate of a refusal with no digit stops the merge, even in a merged file" with scenarios {
  (file, start, value) = each(
    ("a.slips", "redate", "withdrawn."),
    ("office.slips", "redate", "unreadable (withdrawn.)"),
    ("office.slips", "undo | redate", "unreadable (withdrawn.)"),
  )

  slips = """
    v2 | Ada Byron | Lakes | swimming=yes 2026-09-01
    v2 | Ada Byron | Lakes | swimming={value}
    {start} | Ada Byron | Lakes | swimming={value} | 2026-08-01
    """

  with_tool(() => {
    write_file("a.slips", "")
    write_file(file, slips)
    saved = read_file("office.slips")
    expect run_command("merge --into office.slips a.slips") == stopped_by_record(
      "{file}:2: \"swimming={value}\" has no readable date (YYYY-MM-DD),"
        + " so it counts as no until it's mended\n"
        + "{file}:3: broken record: \"swimming={value}\" can't be redated:"
        + " with no digit after its word, it can't be told from a new refusal\n"
    )

    expect read_file("office.slips") == saved
  })
}

test "a new date in the future is a broken record, even in a merged file" with scenarios {
  with_tool(() => {
    start_on(2)
    write_file("fix", "redate | Ada Byron | Lakes | swimming=no 2 Sept | 2020-09-02")
    expect run_command("merge --into office fix") == CommandResult {}
    start_on(1)
    expect run_command("sheets --groups groups office") == stopped_by_record(
      "office:1: broken record: \"2020-09-02\" can't be a new date: it's in the future\n"
    )
  })
}
