// These tests run the real main on a simulated machine.
import server/scenarios { CommandResult, run_command, write_file }

const september = """
  v1 | Ben Okri | Lakes | travel=yes 2020-09-02 | emergency=yes 2020-09-02
  v2 | Ada Byron | Lakes | travel=yes 2020-09-01 | swimming=yes 2020-09-01
  """

const october = "v3 | ada byron | Lakes | swimming=withdrawn 2020-10-05\n"
const smudged = "\nv2 | Ada Byron | Lakes | travel=n0 2020-10-06\n"
const torn = "swimming=withdrawn 2020-10-05\n"

const smudged_message =
  "smudged:2: \"travel=n0 2020-10-06\" isn't yes, no or withdrawn, so it counts as no\n"

const torn_message = "torn:1: broken record: \"swimming=withdrawn 2020-10-05\" doesn't begin with VERSION | CHILD | TRIP\n"

fn with_tool(scene: fn()) {
  scenarios.run(
    main,
    autostart: false,
    files: [("september", september), ("october", october), ("smudged", smudged), ("torn", torn)],
    scene,
  )
}

test "check reports each malformed record by file and line" with scenarios {
  with_tool(() => {
    expect run_command("check september october")
      == CommandResult { stdout: "3 records read, 0 problems\n" }
    expect run_command("check smudged october torn") == CommandResult {
      exit_code: 1,
      stdout: "{smudged_message}{torn_message}2 records read, 2 problems\n",
    }
  })
}

test "a report can't send escape codes to the terminal" with scenarios {
  with_tool(() => {
    write_file("odd", "v1 | Ada | Zoo | travel=\u{1b}[2J")
    expect run_command("check odd").stdout.contains("travel=\u{fffd}[2J")
  })
}

test "a missing file or a wrong command line exits with 2" with scenarios {
  with_tool(() => {
    expect run_command("check september lost")
      == CommandResult { exit_code: 2, stderr: "slips: \"lost\": no such file or folder\n" }
    expect run_command("check").exit_code == 2
    expect run_command("").exit_code == 2
    expect run_command("--help").stdout.contains("usage")
  })
}
