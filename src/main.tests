// The simulated machine that the real main runs on, and the tests of the command line. The other
// tests of the commands are in command_tests/, which has a file for each subject.
import server/scenarios { CommandResult, read_file, run_command }

const september = """
  v1 | Ben Okri | Lakes | travel=yes 2020-09-02 | emergency=yes 2020-09-02
  v2 | Ada Byron | Lakes | travel=yes 2020-09-01 | swimming=yes 2020-09-01
  """

const october = "v3 | ada byron | Lakes | swimming=withdrawn 2020-10-05\n"
const smudged = "\nv2 | Ada Byron | Lakes | travel=n0 2020-10-06\n"
pub const torn = "swimming=withdrawn 2020-10-05\n"

pub const smudged_message =
  "smudged:2: \"travel=n0 2020-10-06\" isn't yes, no or withdrawn, so it counts as no\n"

pub const torn_message = "torn:1: broken record: \"swimming=withdrawn 2020-10-05\" doesn't begin with VERSION | CHILD | TRIP\n"

// Runs `scene` on a machine that has the tool, the four slip files above and a groups file.
pub fn with_tool(scene: fn()) {
  scenarios.run(
    main,
    autostart: false,
    files: [
      ("september", september),
      ("october", october),
      ("smudged", smudged),
      ("torn", torn),
      ("groups", "Lakes | Mr Okafor | Ada Byron | Ben Okri"),
    ],
    scene,
  )
}

test "a missing file or a wrong command line exits with 2" with scenarios {
  with_tool(() => {
    expect run_command("check september lost")
      == CommandResult { exit_code: 2, stderr: "slips: \"lost\": no such file or folder\n" }
    expect run_command("check").exit_code == 2
    expect run_command("").exit_code == 2
    expect run_command("--help").stdout.contains("usage")
  })
}

test "a repeated --into or --groups is refused, in any form, and nothing is done" with scenarios {
  (command, option, first) = each(("merge", "--into", "october"), ("sheets", "--groups", "groups"))
  (second, one_gap, other_gap) = (each(first, "new"), each(" ", "="), each(" ", "="))
  (one, other) = ("{option}{one_gap}{first}", "{option}{other_gap}{second}")
  with_tool(() => {
    for arguments in ["{one} {other} september", "{other} september {one}"] {
      refused = run_command("{command} {arguments}")
      expect refused.exit_code == 2 and refused.stdout == ""
      expect refused.stderr.contains("{option} was given twice")
      expect read_file("october") == october and read_file("new") is none
    }
  })
}
