// What each command says of flawed answers and broken records.
import server/scenarios { CommandResult, read_file, run_command, write_file }
import ../main { smudged_message, torn, torn_message, with_tool }
import ../testing/file_generator { Line, everyone }
import ../testing/runs { start_on, stopped_by_record }
import ../testing/slip_generator { Day }

test "check reports each malformed record by file and line" with scenarios {
  with_tool(() => {
    expect run_command("check september october")
      == CommandResult { stdout: "3 records read, 0 problems\n" }
    expect run_command("check smudged october torn") == CommandResult {
      exit_code: 1,
      stdout: "{smudged_message}{torn_message}2 records read, 2 problems\n",
    }
  })
}

test "check says what is wrong with each flawed answer" with scenarios {
  slips = """
    v2 | Ada Byron | Lakes | travel=yse 2026-09-01
    v1 | Ben Okri | Lakes | swimming=yes 2026-09-01
    v2 | Cy Twombly | Lakes | travel=yes 2026-02-30 | swimming=no 2999-01-01

    """

  with_tool(() => {
    write_file("a.slips", slips)
    expect run_command("check a.slips") == CommandResult {
      exit_code: 1,
      stdout: """
        a.slips:1: "travel=yse 2026-09-01" isn't yes, no or withdrawn, so it counts as no
        a.slips:2: "swimming=yes 2026-09-01" isn't asked in this record's version, so it counts as no
        a.slips:3: "travel=yes 2026-02-30" has no readable date (YYYY-MM-DD), so it counts as no until it's mended
        a.slips:3: "swimming=no 2999-01-01" is dated in the future, so it counts as no
        3 records read, 4 problems

        """,
    }
  })
}

test "check says what is wrong with each broken record" with scenarios {
  slips = """
    v4 | Ada Byron | Lakes
    v2 | Ada Byron
    v2 | Ada Byron | swimming=no 2026-10-05
    v2 | Ada Byron | Lakes | swiming=no 2026-10-05
    v1 | Ben Okri | Lakes

    """

  with_tool(() => {
    write_file("a.slips", slips)
    expect run_command("check a.slips") == CommandResult {
      exit_code: 1,
      stdout: """
        a.slips:1: broken record: "v4" isn't a format version: expected v1, v2 or v3
        a.slips:2: broken record: "v2 | Ada Byron" doesn't begin with VERSION | CHILD | TRIP
        a.slips:3: broken record: "swimming=no 2026-10-05" isn't a name: a name can't be blank or have = in it
        a.slips:4: broken record: "swiming=no 2026-10-05" doesn't name a known question
        1 record read, 4 problems

        """,
    }
  })
}

test "check says what is wrong with each broken correction" with scenarios {
  slips = """
    same | Ada Biron | Lakes | Ada Byron
    redate | Ada Byron | Lakes | travel=yes 2026-09-01 | 2026-09-01
    redate | Ada Byron | Lakes | travel=yes 1/9 | 1/9/2026
    redate | Ada Byron | Lakes | travel=yes 1/9 | 2999-01-01
    redate | Ada Byron | Lakes | travel=yes or no | 2026-09-01
    undo | undo | same | Al | Zoo | Cy | Zoo

    """

  with_tool(() => {
    write_file("a.slips", slips)
    expect run_command("check a.slips") == CommandResult {
      exit_code: 1,
      stdout: """
        a.slips:1: broken record: "same | Ada Biron | Lakes | Ada Byron" doesn't have the form same | CHILD | TRIP | CHILD | TRIP
        a.slips:2: broken record: "travel=yes 2026-09-01" can't be redated: a yes with a date can only move to an earlier day
        a.slips:3: broken record: "1/9/2026" isn't a readable new date (YYYY-MM-DD)
        a.slips:4: broken record: "2999-01-01" can't be a new date: it's in the future
        a.slips:5: broken record: "travel=yes or no" can't be redated: with no digit after its word, it can't be told from a new refusal
        a.slips:6: broken record: "undo | undo | same | Al | Zoo | Cy | Zoo" undoes an undo, and an undo can't be undone
        0 records read, 6 problems

        """,
    }
  })
}

test "check accepts loose spacing, any case, byte order marks and an empty file" with scenarios {
  with_tool(() => {
    write_file(
      "a.slips",
      "\u{feff}v2|Ada Byron|Lakes|Swimming = YES 2026-09-01\r\n\r\n"
        + "\u{feff}v1 | Ben Okri | Lakes | travel=Withdrawn 2024-02-29",
    )

    write_file("empty.slips", "")
    expect run_command("check a.slips empty.slips")
      == CommandResult { stdout: "2 records read, 0 problems\n" }
  })
}

test "a report can't send escape codes to the terminal" with scenarios {
  with_tool(() => {
    write_file("odd", "v1 | Ada | Zoo | travel=\u{1b}[2J")
    expect run_command("check odd").stdout.contains("travel=\u{fffd}[2J")
  })
}

test "a flawed answer is reported once, and stays a refusal in the merged file" with scenarios {
  with_tool(() => {
    expect run_command("merge --into smudged smudged")
      == CommandResult { exit_code: 1, stderr: smudged_message }
    expect read_file("smudged") == "v3 | Ada Byron | Lakes | travel=unreadable 2020-10-06\n"
    expect run_command("check smudged").exit_code == 0
  })
}

test "an unknown word with a good date is reported only until it's merged" with scenarios {
  with_tool(() => {
    write_file("slips", "v3 | Ada Byron | Lakes | photos=yse 2020-09-01")
    typed = run_command("sheets --groups groups slips")
    expect typed.exit_code == 1
    expect run_command("merge --into office slips").exit_code == 1
    expect run_command("sheets --groups groups office") == CommandResult { stdout: typed.stdout }
  })
}

test "sheets are printed despite a flawed answer, but not a broken record" with scenarios {
  with_tool(() => {
    printed = run_command("sheets --groups groups september smudged")
    expect printed.exit_code == 1 and printed.stderr == smudged_message
    expect printed.stdout.contains("Ada Byron  Travel: answer unreadable (2020-10-06)")
    expect run_command("sheets --groups groups september torn") == stopped_by_record(torn_message)
  })
}

test "a broken record, in an input or in the target, stops the merge" with scenarios {
  with_tool(() => {
    expect run_command("merge --into office september torn") == stopped_by_record(torn_message)
    expect read_file("office") is none
    expect run_command("merge --into torn september") == stopped_by_record(torn_message)
    expect read_file("torn") == torn
  })
}

type Lines = List<Line> where it.size <= 12

test "each command reports every malformed record, and no other, by file and line" (
  first: Lines,
  second: Lines,
  today: Day,
) with scenarios {
  reports =
    file_generator.reports("first", first, today) + file_generator.reports("second", second, today)
  report = reports.join("")
  records = (first + second).count(line => line is :record(_)).with_noun("record", "records")
  summary = "{records} read, {reports.size.with_noun("problem", "problems")}\n"
  exit_code = if reports.is_empty() { 0 } else { 1 }
  is_broken = (first + second).any(line => line is :torn(_))

  with_tool(() => {
    start_on(today)
    write_file("first", file_generator.file_text(first))
    write_file("second", file_generator.file_text(second))
    write_file("everyone", everyone)
    expect run_command("check first second")
      == CommandResult { exit_code, stdout: report + summary }

    printed = run_command("sheets --groups everyone first second")
    merging = run_command("merge --into second first")
    if is_broken {
      expect printed == stopped_by_record(report) and merging == stopped_by_record(report)
      expect read_file("second") == file_generator.file_text(second)
    } else {
      expect printed.exit_code == exit_code and printed.stderr == report
      expect merging == CommandResult { exit_code, stderr: report }
    }
  })
}
