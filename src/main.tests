// These tests run the real main on a simulated machine.
import server/scenarios {
  CommandResult, check_all_or_nothing, check_concurrent, read_file, run_command, write_file,
}
import ./testing/file_generator { Line, Record, everyone }
import ./testing/office_model { Office }
import ./testing/page_reader { pages_in }
import ./testing/runs { ada_may, start_on }

const september = """
  v1 | Ben Okri | Lakes | travel=yes 2020-09-02 | emergency=yes 2020-09-02
  v2 | Ada Byron | Lakes | travel=yes 2020-09-01 | swimming=yes 2020-09-01
  """

const october = "v3 | ada byron | Lakes | swimming=withdrawn 2020-10-05\n"
const smudged = "\nv2 | Ada Byron | Lakes | travel=n0 2020-10-06\n"
pub const torn = "swimming=withdrawn 2020-10-05\n"

pub const smudged_message =
  "smudged:2: \"travel=n0 2020-10-06\" isn't yes, no or withdrawn, so it counts as no\n"

pub const torn_message = "torn:1: broken record: \"swimming=withdrawn 2020-10-05\" doesn't begin with VERSION | CHILD | TRIP\n"

pub fn with_tool(scene: fn()) {
  scenarios.run(
    main,
    autostart: false,
    files: [
      ("september", september),
      ("october", october),
      ("smudged", smudged),
      ("torn", torn),
      ("groups", "Lakes | Mr Okafor | Ada Byron | Ben Okri"),
    ],
    scene,
  )
}

test "a missing file or a wrong command line exits with 2" with scenarios {
  with_tool(() => {
    expect run_command("check september lost")
      == CommandResult { exit_code: 2, stderr: "slips: \"lost\": no such file or folder\n" }
    expect run_command("check").exit_code == 2
    expect run_command("").exit_code == 2
    expect run_command("--help").stdout.contains("usage")
  })
}

test "a repeated --into or --groups is refused, in any form, and nothing is done" with scenarios {
  (command, option, first) = each(("merge", "--into", "october"), ("sheets", "--groups", "groups"))
  (second, one_gap, other_gap) = (each(first, "new"), each(" ", "="), each(" ", "="))
  (one, other) = ("{option}{one_gap}{first}", "{option}{other_gap}{second}")
  with_tool(() => {
    for arguments in ["{one} {other} september", "{other} september {one}"] {
      refused = run_command("{command} {arguments}")
      expect refused.exit_code == 2 and refused.stdout == ""
      expect refused.stderr.contains("{option} was given twice")
      expect read_file("october") == october and read_file("new") is none
    }
  })
}

const merged = """
  v3 | Ada Byron | Lakes | travel=yes 2020-09-01 | swimming=withdrawn 2020-10-05 | swimming=yes 2020-09-01
  v3 | Ben Okri | Lakes | travel=yes 2020-09-02 | emergency=yes 2020-09-02

  """

test "the merged file is the same in any order, in stages, and with repeats" with scenarios {
  stages = each(
    "september october",
    "october september october",
    "september, october",
    "october, september, office september",
  )

  with_tool(() => {
    for files in stages.split(',') {
      expect run_command("merge --into office {files.trim()}") == CommandResult {}
    }

    expect read_file("office") == merged
  })
}

test "a merge keeps the dates that it can't read, so that they can be mended" with scenarios {
  with_tool(() => {
    write_file(
      "office",
      """
        v2 | Ada Byron | Lakes | swimming=withdrawn 5/10/2020
        v2 | Ada Byron | Lakes | swimming=yes 2020-11-01
        v2 | Ada Byron | Lakes | swimming=withdrawn 20/11/2020
        """,
    )

    expect run_command("merge --into office september").exit_code == 1
    saved = read_file("office") else panic("the merge saved it")
    expect saved.contains("withdrawn 5/10/2020") and saved.contains("withdrawn 20/11/2020")

    write_file(
      "office",
      saved.replace("5/10/2020", "2020-10-05").replace("20/11/2020", "2020-11-20"),
    )
    expect ada_may() == "yes NO NO NO NO"
  })
}

test "two merges into one file at once act as if one ran after the other" with scenarios {
  with_tool(() => check_concurrent("merge --into office september", "merge --into office october"))
}

test "whatever fails during a merge, the file is the old one or the new one" with scenarios {
  with_tool(() => check_all_or_nothing("merge --into october september"))
}

test "only consent from after a withdrawal puts a yes back on the sheet" with scenarios {
  with_tool(() => {
    write_file("same_day", "v2 | Ada Byron | Lakes | swimming=yes 2020-10-05")
    write_file("next_day", "v2 | Ada Byron | Lakes | swimming=yes 2020-10-06")
    for (file, swimming) in [
      ("september", "yes"),
      ("october", "NO"),
      ("september", "NO"),
      ("same_day", "NO"),
      ("next_day", "yes"),
      ("october", "yes"),
    ] {
      expect run_command("merge --into office {file}") == CommandResult {}
      expect ada_may() == "yes NO {swimming} NO NO"
    }
  })
}

// ## Generated files, which are dated in the first days of September 2020

type Records = List<Record> where it.size <= 5
type Step = receive(Records) | merge_first_again | keep_copy | merge_kept_copy | next_day
type Steps = List<Step> where it.size <= 6

fn merge_records(edit model: Office, records: [Record], today: Int) {
  lines = records.map(record => Line.record(record))
  write_file("inbox", file_generator.file_text(lines))
  expect_merge(
    "inbox",
    file_generator.reports("inbox", lines, today).join(""),
    model.has_flaw(today),
  )
  model.merge(records, today)
}

fn expect_merge(input: Str, report: Str, has_other_flaw: Bool) {
  merging = run_command("merge --into office {input}")
  expect merging.exit_code == if has_other_flaw or not report.is_empty() { 1 } else { 0 }
  expect merging.stderr.starts_with(report) and (merging.stderr != report) == has_other_flaw
}

fn expect_office(model: Office) {
  expect read_file("office") == model.file()

  pages = pages_in(run_command("sheets --groups everyone office").stdout)
  expect pages.size == 2
  for (page, is_zoo) in [(pages[0], true), (pages[1], false)] {
    expect page.children() == ["Ada Byron", "Zoë O'Neil"]
    for child in page.children() {
      expect page.cells(child) == model.cells(child == "Ada Byron", is_zoo)
    }
  }
}

test "as days pass and old copies come back, the merged file and the sheets match a model" (
  first: Records,
  steps: Steps,
) with scenarios {
  with_tool(() => {
    var model = Office {}, today = 1
    start_on(1)
    write_file("everyone", everyone)
    merge_records(edit model, first, today)
    write_file("kept", model.file())

    // The last three steps make sure that the day of each misdated yes arrives.
    for step in steps + [Step.next_day, :next_day, :merge_kept_copy] {
      match step {
        :receive(records) => merge_records(edit model, records, today)
        :merge_first_again => merge_records(edit model, first, today)
        :keep_copy => write_file("kept", model.file())
        :merge_kept_copy => expect_merge("kept", "", model.has_flaw(today))
        :next_day => {
          scenarios.move_clock(24h)
          today += 1
        }
      }

      expect_office(model)
    }
  })
}
