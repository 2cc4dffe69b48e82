// The merged file, and the withdrawals that it has to keep.
import server/scenarios {
  CommandResult, check_all_or_nothing, check_concurrent, read_file, run_command, write_file,
}
import ../main { with_tool }
import ../testing/file_generator { Line, Record, everyone }
import ../testing/office_model { Office }
import ../testing/page_reader { pages_in }
import ../testing/runs { ada_may, start_on }

const merged = """
  v3 | Ada Byron | Lakes | travel=yes 2020-09-01 | swimming=withdrawn 2020-10-05 | swimming=yes 2020-09-01
  v3 | Ben Okri | Lakes | travel=yes 2020-09-02 | emergency=yes 2020-09-02

  """

test "the merged file is the same in any order, in stages, and with repeats" with scenarios {
  stages = each(
    "september october",
    "october september october",
    "september, october",
    "october, september, office september",
  )

  with_tool(() => {
    for files in stages.split(',') {
      expect run_command("merge --into office {files.trim()}") == CommandResult {}
    }

    expect read_file("office") == merged
  })
}

test "a merge writes a refusal for each flawed answer, and its file has no flaw" with scenarios {
  slips = """
    v1 | ADA BYRON | Lakes | travel=yes 2026-09-01 | swimming=yes 2026-09-01
    v2 | Ada Byron | Lakes | travel=n0 2026-10-06

    """

  with_tool(() => {
    write_file("a.slips", slips)
    expect run_command("merge --into office.slips a.slips") == CommandResult {
      exit_code: 1,
      stderr: """
        a.slips:1: "swimming=yes 2026-09-01" isn't asked in this record's version, so it counts as no
        a.slips:2: "travel=n0 2026-10-06" isn't yes, no or withdrawn, so it counts as no

        """,
    }

    expect read_file("office.slips")
      == "v3 | Ada Byron | Lakes | travel=unreadable 2026-10-06 | travel=yes 2026-09-01"
        + " | swimming=unreadable 2026-09-01 | swimming=yes 2026-09-01\n"
    expect run_command("check office.slips")
      == CommandResult { stdout: "1 record read, 0 problems\n" }
  })
}

test "a merge keeps the dates that it can't read, so that they can be mended" with scenarios {
  with_tool(() => {
    write_file(
      "office",
      """
        v2 | Ada Byron | Lakes | swimming=withdrawn 5/10/2020
        v2 | Ada Byron | Lakes | swimming=yes 2020-11-01
        v2 | Ada Byron | Lakes | swimming=withdrawn 20/11/2020
        """,
    )

    expect run_command("merge --into office september").exit_code == 1
    saved = read_file("office") else panic("the merge saved it")
    expect saved.contains("withdrawn 5/10/2020") and saved.contains("withdrawn 20/11/2020")

    write_file(
      "office",
      saved.replace("5/10/2020", "2020-10-05").replace("20/11/2020", "2020-11-20"),
    )
    expect ada_may() == "yes NO NO NO NO"
  })
}

test "only consent from after a withdrawal puts a yes back on the sheet" with scenarios {
  with_tool(() => {
    write_file("same_day", "v2 | Ada Byron | Lakes | swimming=yes 2020-10-05")
    write_file("next_day", "v2 | Ada Byron | Lakes | swimming=yes 2020-10-06")
    for (file, swimming) in [
      ("september", "yes"),
      ("october", "NO"),
      ("september", "NO"),
      ("same_day", "NO"),
      ("next_day", "yes"),
      ("october", "yes"),
    ] {
      expect run_command("merge --into office {file}") == CommandResult {}
      expect ada_may() == "yes NO {swimming} NO NO"
    }
  })
}

// ## Other runs, and crashes

test "two merges into one file at once act as if one ran after the other" with scenarios {
  with_tool(() => check_concurrent("merge --into office september", "merge --into office october"))
}

test "whatever fails during a merge, the file is the old one or the new one" with scenarios {
  with_tool(() => check_all_or_nothing("merge --into october september"))
}

// ## Generated files, against a model

type Records = List<Record> where it.size <= 5
type Step = receive(Records) | merge_first_again | keep_copy | merge_kept_copy | next_day
type Steps = List<Step> where it.size <= 6

fn merge_records(edit model: Office, records: [Record], today: Int) {
  lines = records.map(record => Line.record(record))
  write_file("inbox", file_generator.file_text(lines))
  expect_merge(
    "inbox",
    file_generator.reports("inbox", lines, today).join(""),
    model.has_flaw(today),
  )
  model.merge(records, today)
}

fn expect_merge(input: Str, report: Str, has_other_flaw: Bool) {
  merging = run_command("merge --into office {input}")
  expect merging.exit_code == if has_other_flaw or not report.is_empty() { 1 } else { 0 }
  expect merging.stderr.starts_with(report) and (merging.stderr != report) == has_other_flaw
}

fn expect_office(model: Office) {
  expect read_file("office") == model.file()

  pages = pages_in(run_command("sheets --groups everyone office").stdout)
  expect pages.size == 2
  for (page, is_zoo) in [(pages[0], true), (pages[1], false)] {
    expect page.children() == ["Ada Byron", "Zoë O'Neil"]
    for child in page.children() {
      expect page.cells(child) == model.cells(child == "Ada Byron", is_zoo)
    }
  }
}

test "as days pass and old copies come back, the merged file and the sheets match a model" (
  first: Records,
  steps: Steps,
) with scenarios {
  with_tool(() => {
    var model = Office {}, today = 1
    start_on(1)
    write_file("everyone", everyone)
    merge_records(edit model, first, today)
    write_file("kept", model.file())

    // The last three steps make sure that the day of each misdated yes arrives.
    for step in steps + [Step.next_day, :next_day, :merge_kept_copy] {
      match step {
        :receive(records) => merge_records(edit model, records, today)
        :merge_first_again => merge_records(edit model, first, today)
        :keep_copy => write_file("kept", model.file())
        :merge_kept_copy => expect_merge("kept", "", model.has_flaw(today))
        :next_day => {
          scenarios.move_clock(24h)
          today += 1
        }
      }

      expect_office(model)
    }
  })
}
