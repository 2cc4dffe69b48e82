// These tests run the real main on a simulated machine.
import server/scenarios {
  CommandResult, check_all_or_nothing, check_concurrent, read_file, run_command, write_file,
}
import ./testing/file_generator { Line, Record, everyone }
import ./testing/office_model { Office }
import ./testing/page_reader { closing, pages_in }
import ./testing/runs { ada_consent, ada_may, print_merged_or_not, start_on, stopped_by_record }
import ./testing/slip_generator { Day }

const september = """
  v1 | Ben Okri | Lakes | travel=yes 2020-09-02 | emergency=yes 2020-09-02
  v2 | Ada Byron | Lakes | travel=yes 2020-09-01 | swimming=yes 2020-09-01
  """

const october = "v3 | ada byron | Lakes | swimming=withdrawn 2020-10-05\n"
const smudged = "\nv2 | Ada Byron | Lakes | travel=n0 2020-10-06\n"
const torn = "swimming=withdrawn 2020-10-05\n"

const smudged_message =
  "smudged:2: \"travel=n0 2020-10-06\" isn't yes, no or withdrawn, so it counts as no\n"

const torn_message = "torn:1: broken record: \"swimming=withdrawn 2020-10-05\" doesn't begin with VERSION | CHILD | TRIP\n"

pub fn with_tool(scene: fn()) {
  scenarios.run(
    main,
    autostart: false,
    files: [
      ("september", september),
      ("october", october),
      ("smudged", smudged),
      ("torn", torn),
      ("groups", "Lakes | Mr Okafor | Ada Byron | Ben Okri"),
    ],
    scene,
  )
}

test "check reports each malformed record by file and line" with scenarios {
  with_tool(() => {
    expect run_command("check september october")
      == CommandResult { stdout: "3 records read, 0 problems\n" }
    expect run_command("check smudged october torn") == CommandResult {
      exit_code: 1,
      stdout: "{smudged_message}{torn_message}2 records read, 2 problems\n",
    }
  })
}

test "a report can't send escape codes to the terminal" with scenarios {
  with_tool(() => {
    write_file("odd", "v1 | Ada | Zoo | travel=\u{1b}[2J")
    expect run_command("check odd").stdout.contains("travel=\u{fffd}[2J")
  })
}

test "a missing file or a wrong command line exits with 2" with scenarios {
  with_tool(() => {
    expect run_command("check september lost")
      == CommandResult { exit_code: 2, stderr: "slips: \"lost\": no such file or folder\n" }
    expect run_command("check").exit_code == 2
    expect run_command("").exit_code == 2
    expect run_command("--help").stdout.contains("usage")
  })
}

test "a repeated --into or --groups is refused, in any form, and nothing is done" with scenarios {
  (command, option, first) = each(("merge", "--into", "october"), ("sheets", "--groups", "groups"))
  (second, one_gap, other_gap) = (each(first, "new"), each(" ", "="), each(" ", "="))
  (one, other) = ("{option}{one_gap}{first}", "{option}{other_gap}{second}")
  with_tool(() => {
    for arguments in ["{one} {other} september", "{other} september {one}"] {
      refused = run_command("{command} {arguments}")
      expect refused.exit_code == 2 and refused.stdout == ""
      expect refused.stderr.contains("{option} was given twice")
      expect read_file("october") == october and read_file("new") is none
    }
  })
}

const merged = """
  v3 | Ada Byron | Lakes | travel=yes 2020-09-01 | swimming=withdrawn 2020-10-05 | swimming=yes 2020-09-01
  v3 | Ben Okri | Lakes | travel=yes 2020-09-02 | emergency=yes 2020-09-02

  """

test "the merged file is the same in any order, in stages, and with repeats" with scenarios {
  stages = each(
    "september october",
    "october september october",
    "september, october",
    "october, september, office september",
  )

  with_tool(() => {
    for files in stages.split(',') {
      expect run_command("merge --into office {files.trim()}") == CommandResult {}
    }

    expect read_file("office") == merged
  })
}

test "a flawed answer is reported once, and stays a refusal in the merged file" with scenarios {
  with_tool(() => {
    expect run_command("merge --into smudged smudged")
      == CommandResult { exit_code: 1, stderr: smudged_message }
    expect read_file("smudged") == "v3 | Ada Byron | Lakes | travel=unreadable 2020-10-06\n"
    expect run_command("check smudged").exit_code == 0
  })
}

test "a merge keeps the dates that it can't read, so that they can be mended" with scenarios {
  with_tool(() => {
    write_file(
      "office",
      """
        v2 | Ada Byron | Lakes | swimming=withdrawn 5/10/2020
        v2 | Ada Byron | Lakes | swimming=yes 2020-11-01
        v2 | Ada Byron | Lakes | swimming=withdrawn 20/11/2020
        """,
    )

    expect run_command("merge --into office september").exit_code == 1
    saved = read_file("office") else panic("the merge saved it")
    expect saved.contains("withdrawn 5/10/2020") and saved.contains("withdrawn 20/11/2020")

    write_file(
      "office",
      saved.replace("5/10/2020", "2020-10-05").replace("20/11/2020", "2020-11-20"),
    )
    expect ada_may() == "yes NO NO NO NO"
  })
}

test "a broken record, in an input or in the target, stops the merge" with scenarios {
  with_tool(() => {
    expect run_command("merge --into office september torn") == stopped_by_record(torn_message)
    expect read_file("office") is none
    expect run_command("merge --into torn september") == stopped_by_record(torn_message)
    expect read_file("torn") == torn
  })
}

test "two merges into one file at once act as if one ran after the other" with scenarios {
  with_tool(() => check_concurrent("merge --into office september", "merge --into office october"))
}

test "whatever fails during a merge, the file is the old one or the new one" with scenarios {
  with_tool(() => check_all_or_nothing("merge --into october september"))
}

test "only consent from after a withdrawal puts a yes back on the sheet" with scenarios {
  with_tool(() => {
    write_file("same_day", "v2 | Ada Byron | Lakes | swimming=yes 2020-10-05")
    write_file("next_day", "v2 | Ada Byron | Lakes | swimming=yes 2020-10-06")
    for (file, swimming) in [
      ("september", "yes"),
      ("october", "NO"),
      ("september", "NO"),
      ("same_day", "NO"),
      ("next_day", "yes"),
      ("october", "yes"),
    ] {
      expect run_command("merge --into office {file}") == CommandResult {}
      expect ada_may() == "yes NO {swimming} NO NO"
    }
  })
}

test "sheets are printed despite a flawed answer, but not a broken record" with scenarios {
  with_tool(() => {
    printed = run_command("sheets --groups groups september smudged")
    expect printed.exit_code == 1 and printed.stderr == smudged_message
    expect printed.stdout.contains("Ada Byron  Travel: answer unreadable (2020-10-06)")
    expect run_command("sheets --groups groups september torn") == stopped_by_record(torn_message)
  })
}

test "a refusal that has lost its separators is a broken record" with scenarios {
  with_tool(() => {
    write_file("a.slips", "{ada_consent}\nv2 | Ada Byron | Lakes swimming withdrawn 2026-10-05\n")
    expect run_command("check a.slips") == CommandResult {
      exit_code: 1,
      stdout: """
        a.slips:2: broken record: "Lakes swimming withdrawn 2026-10-05" has a refusal without its =
        1 record read, 1 problem

        """,
    }

    write_file(
      "a.slips",
      """
        {ada_consent}
        v2 | Ada Byron | Lakes | emergency=yes 2026-10-05, swimming: no
        v1 | Ben Okri (PHOTOS - No) | Lakes | travel=yes 2026-09-01
        v2 | Ada Byron | Lakes | swimming withdrawn 2026-10-05
        """,
    )

    expect run_command("check a.slips") == CommandResult {
      exit_code: 1,
      stdout: """
        a.slips:2: broken record: "emergency=yes 2026-10-05, swimming: no" has a refusal without its =
        a.slips:3: broken record: "Ben Okri (PHOTOS - No)" has a refusal without its =
        a.slips:4: broken record: "swimming withdrawn 2026-10-05" isn't one answer: expected QUESTION=ANSWER DATE
        1 record read, 3 problems

        """,
    }
  })
}

test "a name that only looks a little like a refusal is accepted" with scenarios {
  with_tool(() => {
    write_file(
      "a.slips",
      """
        v3 | Ada Byron | Overnight Norway | overnight=no 2026-09-01
        v2 | No Eun-ji | Swimming | swimming = no 2026-09-01
        v2 | Ben Okri | Travel Noël market | travel=withdrawn 2026-09-01
        v1 | Cy Twombly | Timetravel No 2
        """,
    )

    expect run_command("check a.slips") == CommandResult { stdout: "4 records read, 0 problems\n" }
  })
}

test "a refusal that an earlier merge buried in a remark stops the next merge" with scenarios {
  field = "emergency=unreadable (yes 2026-10-05 swimming withdrawn 2026-10-05)"
  with_tool(() => {
    write_file("a.slips", ada_consent)
    write_file("office.slips", "v3 | Ada Byron | Lakes | {field}\n")
    expect run_command("merge --into office.slips a.slips") == stopped_by_record(
      "office.slips:1: broken record: \"{field}\" has a refusal without its =\n"
    )
    expect read_file("office.slips") == "v3 | Ada Byron | Lakes | {field}\n"
  })
}

// ## Corrections

test "check accepts tabs and no-break spaces before a date" with scenarios {
  with_tool(() => {
    write_file(
      "a.slips",
      """
        v3 | Ada Byron | Lakes | travel=yes\t2026-09-01 | emergency=no \u{a0}\t2026-09-01
        v3 | Ada Byron | Lakes | swimming=withdrawn, 5 Oct | photos=not known
        redate | Ada Byron | Lakes | swimming=withdrawn, 5 Oct | 2026-10-05
        redate | Ada Byron | Lakes | photos=not known | 2026-09-01
        """,
    )

    expect run_command("check a.slips") == CommandResult { stdout: "4 records read, 0 problems\n" }
  })
}

test "oddly spaced answers and redated ones make one sheet, merged or not" with scenarios {
  with_tool(() => {
    write_file("groups", "Lakes | Mr Okafor | Ada Byron")
    printed = print_merged_or_not("""
      v3 | Ada Byron | Lakes | travel=yes\t2026-09-01 | emergency=yes\u{a0} 2026-09-01 | photos=yes 2026-09-01
      v3 | Ada Byron | Lakes | swimming=yes 2026-09-01 withdrawn 2026-10-05 | photos=withdrawn\u{a0}2026-10-05 | overnight=yes 1 Nov
      redate | Ada Byron | Lakes | swimming=yes 2026-09-01 withdrawn 2026-10-05 | 2026-09-01
      redate | Ada Byron | Lakes | swimming=unreadable (yes 2026-09-01 withdrawn 2026-10-05) | 2026-10-05
      redate | Ada Byron | Lakes | overnight=yes 1 Nov | 2026-11-01
      """)

    expect printed.exit_code == 0 and printed.stderr == ""
    expect printed.stdout.ends_with("""
      Ada Byron  yes     yes                  NO        NO      yes

      Notes
      Ada Byron  Swimming: answer unreadable (2026-10-05)
      Ada Byron  Photos: permission withdrawn (2026-10-05)
      {closing}
      """)
  })
}

// ## Generated files, which are dated in the first days of September 2020

type Lines = List<Line> where it.size <= 12

test "each command reports every malformed record, and no other, by file and line" (
  first: Lines,
  second: Lines,
  today: Day,
) with scenarios {
  reports =
    file_generator.reports("first", first, today) + file_generator.reports("second", second, today)
  report = reports.join("")
  records = (first + second).count(line => line is :record(_)).with_noun("record", "records")
  summary = "{records} read, {reports.size.with_noun("problem", "problems")}\n"
  exit_code = if reports.is_empty() { 0 } else { 1 }
  is_broken = (first + second).any(line => line is :torn(_))

  with_tool(() => {
    start_on(today)
    write_file("first", file_generator.file_text(first))
    write_file("second", file_generator.file_text(second))
    write_file("everyone", everyone)
    expect run_command("check first second")
      == CommandResult { exit_code, stdout: report + summary }

    printed = run_command("sheets --groups everyone first second")
    merging = run_command("merge --into second first")
    if is_broken {
      expect printed == stopped_by_record(report) and merging == stopped_by_record(report)
      expect read_file("second") == file_generator.file_text(second)
    } else {
      expect printed.exit_code == exit_code and printed.stderr == report
      expect merging == CommandResult { exit_code, stderr: report }
    }
  })
}

test "an unknown word with a good date is reported only until it's merged" with scenarios {
  with_tool(() => {
    write_file("slips", "v3 | Ada Byron | Lakes | photos=yse 2020-09-01")
    typed = run_command("sheets --groups groups slips")
    expect typed.exit_code == 1
    expect run_command("merge --into office slips").exit_code == 1
    expect run_command("sheets --groups groups office") == CommandResult { stdout: typed.stdout }
  })
}

type Records = List<Record> where it.size <= 5
type Step = receive(Records) | merge_first_again | keep_copy | merge_kept_copy | next_day
type Steps = List<Step> where it.size <= 6

fn merge_records(edit model: Office, records: [Record], today: Int) {
  lines = records.map(record => Line.record(record))
  write_file("inbox", file_generator.file_text(lines))
  expect_merge(
    "inbox",
    file_generator.reports("inbox", lines, today).join(""),
    model.has_flaw(today),
  )
  model.merge(records, today)
}

fn expect_merge(input: Str, report: Str, has_other_flaw: Bool) {
  merging = run_command("merge --into office {input}")
  expect merging.exit_code == if has_other_flaw or not report.is_empty() { 1 } else { 0 }
  expect merging.stderr.starts_with(report) and (merging.stderr != report) == has_other_flaw
}

fn expect_office(model: Office) {
  expect read_file("office") == model.file()

  pages = pages_in(run_command("sheets --groups everyone office").stdout)
  expect pages.size == 2
  for (page, is_zoo) in [(pages[0], true), (pages[1], false)] {
    expect page.children() == ["Ada Byron", "Zoë O'Neil"]
    for child in page.children() {
      expect page.cells(child) == model.cells(child == "Ada Byron", is_zoo)
    }
  }
}

test "as days pass and old copies come back, the merged file and the sheets match a model" (
  first: Records,
  steps: Steps,
) with scenarios {
  with_tool(() => {
    var model = Office {}, today = 1
    start_on(1)
    write_file("everyone", everyone)
    merge_records(edit model, first, today)
    write_file("kept", model.file())

    // The last three steps make sure that the day of each misdated yes arrives.
    for step in steps + [Step.next_day, :next_day, :merge_kept_copy] {
      match step {
        :receive(records) => merge_records(edit model, records, today)
        :merge_first_again => merge_records(edit model, first, today)
        :keep_copy => write_file("kept", model.file())
        :merge_kept_copy => expect_merge("kept", "", model.has_flaw(today))
        :next_day => {
          scenarios.move_clock(24h)
          today += 1
        }
      }

      expect_office(model)
    }
  })
}
