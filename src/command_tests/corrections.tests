// Joins, redates and undos together, across files and merges.
import random
import server/scenarios { CommandResult, check_concurrent, read_file, run_command, write_file }
import ../main { with_tool }
import ../testing/corrections_model { Mended }
import ../testing/page_reader { closing }
import ../testing/runs { print_merged_or_not, start_on }

// ## Reports

const old_slips = """
  v2 | Ada Byron | Lakes | travel=yes 2062-09-01 | swimming=yes 1/9/2026
  v2 | Ben Okri | Lakes | emergency= | swimming=withdrawn 5 Oct
  v2 | Cy Twombly | Lakes | swimming=yes 1/9/2026
  """

const fix_slips = """
  redate | ADA BYRON | Lakes | travel=yes 2062-09-01 | 2026-09-01
  redate | Ada Byron | Lakes | swimming=unreadable (yes 1/9/2026) | 2026-09-01
  redate | Ben Okri | Lakes | emergency= | 2026-09-02
  redate | Ben Okri | Lakes | swimming=withdrawn 5 Oct | 2026-10-05
  same | Ada Biron | Lakes | Ada Byron | Lakes
  """

const more_slips = """
  redate | Cy Twombly | Lakes | swimming=yes 1/9/2026 | 2026-09-01
  same | ada byron | Lakes | Ada Biron | Lakes
  redate | Ada Byron | Lakes | swimming=yes 1/9/2026 | 2026-09-01
  """

test "a covered answer isn't reported, whichever file has the redate" with scenarios {
  with_tool(() => {
    write_file("old.slips", old_slips)
    write_file("fix.slips", fix_slips)
    write_file("more.slips", more_slips)
    expect run_command("check old.slips fix.slips") == CommandResult {
      exit_code: 1,
      stdout: """
        old.slips:3: "swimming=yes 1/9/2026" has no readable date (YYYY-MM-DD), so it counts as no until it's mended
        8 records read, 1 problem

        """,
    }

    expect run_command("merge --into office.slips more.slips old.slips fix.slips")
      == CommandResult {}
    expect run_command("check old.slips office.slips")
      == CommandResult { stdout: "12 records read, 0 problems\n" }

    // Only the target has the redates now.
    expect run_command("merge --into office.slips old.slips") == CommandResult {}
  })
}

test "an answer is reported again once its redate is undone" with scenarios {
  with_tool(() => {
    write_file("all.slips", "{more_slips}\n{old_slips}\n{fix_slips}")
    write_file(
      "undo.slips",
      "undo | redate | Ada Byron | Lakes | travel=yes 2062-09-01 | 2026-09-01",
    )
    expect run_command("merge --into office.slips all.slips") == CommandResult {}
    expect run_command("check undo.slips office.slips") == CommandResult {
      exit_code: 1,
      stdout: """
        office.slips:1: "travel=unreadable 2062-09-01" is dated in the future, so it counts as no
        office.slips:1: "travel=yes 2062-09-01" is dated in the future, so it counts as no
        10 records read, 2 problems

        """,
    }
  })
}

// ## Sheets and merges

const corrected_slips = """
  v3 | Ada Byron | Lakes | travel=yes 2062-09-01 | swimming=yes 1/9/2026 | photos=yes 2026-09-01
  v3 | Ada Biron | Lakes | photos=withdrawn 2026-10-05
  v1 | Ada Biron | Lake | emergency=yes 2026-09-01
  v2 | Ben Okry | Lakes | swimming=withdrawn 5 Oct | swimming=yes 2026-11-01
  same | Ada Biron | Lakes | Ada Byron | Lakes
  same | Ada Biron | Lakes | Ada Biron | Lake
  same | Ben Okri | Lakes | Ben Okry | Lakes
  redate | Ada Byron | Lakes | travel=yes 2062-09-01 | 2026-09-01
  redate | Ada Byron | Lakes | swimming=yes 1/9/2026 | 2026-09-01
  redate | Ben Okry | Lakes | swimming=withdrawn 5 Oct | 2026-10-05
  redate | Ben Okry | Lakes | travel=yes 1/9/2026 | 2026-09-01
  """

test "joins and redates mend a sheet together, merged or not" with scenarios {
  with_tool(() => {
    printed = print_merged_or_not(corrected_slips)
    expect printed.exit_code == 0 and printed.stderr == ""
    expect printed.stdout.ends_with("""
      Ada Byron  yes     yes                  yes       NO      NO
      Ben Okri   NO      NO                   yes       NO      NO

      Notes
      Ada Byron  Photos: permission withdrawn (2026-10-05)
      Ben Okri   Swimming: yes (2026-11-01) after withdrawal (2026-10-05)
      {closing}
      """)
  })
}

test "an undo cancels a join that comes after it, merged or not" with scenarios {
  with_tool(() => {
    printed = print_merged_or_not("""
      undo | same | Ada Byron | Lakes | ADA BIRON | Lakes
      redate | Ben Okry | Lakes | swimming=withdrawn 5 Oct | 2026-11-01
      redate | Ada Byron | Lakes | swimming=no 6 Oct | 2026-10-06
      {corrected_slips}
      """)

    expect printed.stdout.ends_with("""
      Ada Byron  yes     NO                   NO        yes     NO
      Ben Okri   NO      NO                   NO        NO      NO

      Notes
      Ben Okri  Swimming: permission withdrawn (2026-11-01)

      Unmatched refusals: ask the office
      Ada Biron  Lakes  Photos
      {closing}
      """)

    expect printed.exit_code == 1
    expect printed.stderr == """
      "Lake" has slips but no groups: is the trip's name misspelled?
      "Ada Biron" has a slip for "Lakes" but no group: is the name misspelled?

      """
  })
}

test "a correction and its undo that are merged at once are both kept" with scenarios {
  with_tool(() => {
    write_file("join", "same | Ada Biron | Lakes | Ada Byron | Lakes")
    write_file("undo", "undo | same | Ada Biron | Lakes | Ada Byron | Lakes")
    check_concurrent("merge --into office join", "merge --into office undo")
  })
}

// ## Generated files, against a model

fn expect_mended(printed: CommandResult, model: Mended) {
  warnings = printed.stderr.lines().filter(line => not line.starts_with("slips:"))
  if not model.clashing().is_empty() {
    expect printed.exit_code == 2 and printed.stdout == ""
    for child in model.clashing() { expect warnings.any(line => line.contains(child)) }
    return
  }

  school = model.by_hand()
  expect warnings.join("\n") == school.warnings().join("\n")
  expect printed.exit_code
    == if warnings.is_empty() and model.flawed_lines().is_empty() { 0 } else { 1 }
  school.expect_sheets(printed.stdout)
}

test "corrections give the reports and sheets of a model that mends the slips by hand" (seed: u64)
    with scenarios {
  model = Mended(seed)
  with_tool(() => {
    start_on(corrections_model.today)
    write_file("slips", model.lines().join(""))
    write_file("groups", model.by_hand().groups_file())
    report = run_command("check slips").stdout.lines()
    expect report.filter_map(line => line.split(':').get(1)?.to_int()) == model.flawed_lines()
    expect report[report.size - 1].starts_with(model.lines().size.with_noun("record", "records"))
    expect_mended(run_command("sheets --groups groups slips"), model)
  })
}

test "corrections and undos outlast old copies, merged in any order and however often" (seed: u64)
    with scenarios {
  model = Mended(seed)
  var rng = random.new(seed), lines = model.lines()
  rng.shuffle(edit lines)
  cut = rng.below(lines.size)
  with_tool(() => {
    start_on(corrections_model.today)
    write_file("all", model.lines().join(""))
    write_file("early", lines[..cut].join(""))
    write_file("late", lines[cut..].join(""))
    write_file("groups", model.by_hand().groups_file())
    for merge in ["once all", "old early", "slips late", "slips old", "old slips", "slips early"] {
      expect run_command("merge --into {merge}").exit_code < 2
    }

    expect read_file("slips") == read_file("once") and read_file("old") == read_file("once")
    expect_mended(run_command("sheets --groups groups slips"), model.merged())
  })
}
