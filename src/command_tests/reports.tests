// What each command says of flawed answers and broken records.
import server/scenarios { CommandResult, read_file, run_command, write_file }
import ../main { smudged_message, torn, torn_message, with_tool }
import ../testing/file_generator { Line, everyone }
import ../testing/runs { start_on, stopped_by_record }
import ../testing/slip_generator { Day }

test "check reports each malformed record by file and line" with scenarios {
  with_tool(() => {
    expect run_command("check september october")
      == CommandResult { stdout: "3 records read, 0 problems\n" }
    expect run_command("check smudged october torn") == CommandResult {
      exit_code: 1,
      stdout: "{smudged_message}{torn_message}2 records read, 2 problems\n",
    }
  })
}

test "a report can't send escape codes to the terminal" with scenarios {
  with_tool(() => {
    write_file("odd", "v1 | Ada | Zoo | travel=\u{1b}[2J")
    expect run_command("check odd").stdout.contains("travel=\u{fffd}[2J")
  })
}

test "a flawed answer is reported once, and stays a refusal in the merged file" with scenarios {
  with_tool(() => {
    expect run_command("merge --into smudged smudged")
      == CommandResult { exit_code: 1, stderr: smudged_message }
    expect read_file("smudged") == "v3 | Ada Byron | Lakes | travel=unreadable 2020-10-06\n"
    expect run_command("check smudged").exit_code == 0
  })
}

test "an unknown word with a good date is reported only until it's merged" with scenarios {
  with_tool(() => {
    write_file("slips", "v3 | Ada Byron | Lakes | photos=yse 2020-09-01")
    typed = run_command("sheets --groups groups slips")
    expect typed.exit_code == 1
    expect run_command("merge --into office slips").exit_code == 1
    expect run_command("sheets --groups groups office") == CommandResult { stdout: typed.stdout }
  })
}

test "sheets are printed despite a flawed answer, but not a broken record" with scenarios {
  with_tool(() => {
    printed = run_command("sheets --groups groups september smudged")
    expect printed.exit_code == 1 and printed.stderr == smudged_message
    expect printed.stdout.contains("Ada Byron  Travel: answer unreadable (2020-10-06)")
    expect run_command("sheets --groups groups september torn") == stopped_by_record(torn_message)
  })
}

test "a broken record, in an input or in the target, stops the merge" with scenarios {
  with_tool(() => {
    expect run_command("merge --into office september torn") == stopped_by_record(torn_message)
    expect read_file("office") is none
    expect run_command("merge --into torn september") == stopped_by_record(torn_message)
    expect read_file("torn") == torn
  })
}

type Lines = List<Line> where it.size <= 12

test "each command reports every malformed record, and no other, by file and line" (
  first: Lines,
  second: Lines,
  today: Day,
) with scenarios {
  reports =
    file_generator.reports("first", first, today) + file_generator.reports("second", second, today)
  report = reports.join("")
  records = (first + second).count(line => line is :record(_)).with_noun("record", "records")
  summary = "{records} read, {reports.size.with_noun("problem", "problems")}\n"
  exit_code = if reports.is_empty() { 0 } else { 1 }
  is_broken = (first + second).any(line => line is :torn(_))

  with_tool(() => {
    start_on(today)
    write_file("first", file_generator.file_text(first))
    write_file("second", file_generator.file_text(second))
    write_file("everyone", everyone)
    expect run_command("check first second")
      == CommandResult { exit_code, stdout: report + summary }

    printed = run_command("sheets --groups everyone first second")
    merging = run_command("merge --into second first")
    if is_broken {
      expect printed == stopped_by_record(report) and merging == stopped_by_record(report)
      expect read_file("second") == file_generator.file_text(second)
    } else {
      expect printed.exit_code == exit_code and printed.stderr == report
      expect merging == CommandResult { exit_code, stderr: report }
    }
  })
}
