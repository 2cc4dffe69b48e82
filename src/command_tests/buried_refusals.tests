// Refusals that have lost their =, in slip files.
import server/scenarios { CommandResult, read_file, run_command, write_file }
import ../main { with_tool }
import ../testing/runs { ada_consent, stopped_by_record }

test "a refusal that has lost its separators is a broken record" with scenarios {
  with_tool(() => {
    write_file("a.slips", "{ada_consent}\nv2 | Ada Byron | Lakes swimming withdrawn 2026-10-05\n")
    expect run_command("check a.slips") == CommandResult {
      exit_code: 1,
      stdout: """
        a.slips:2: broken record: "Lakes swimming withdrawn 2026-10-05" has a refusal without its =
        1 record read, 1 problem

        """,
    }

    write_file(
      "a.slips",
      """
        {ada_consent}
        v2 | Ada Byron | Lakes | emergency=yes 2026-10-05, swimming: no
        v1 | Ben Okri (PHOTOS - No) | Lakes | travel=yes 2026-09-01
        v2 | Ada Byron | Lakes | swimming withdrawn 2026-10-05
        """,
    )

    expect run_command("check a.slips") == CommandResult {
      exit_code: 1,
      stdout: """
        a.slips:2: broken record: "emergency=yes 2026-10-05, swimming: no" has a refusal without its =
        a.slips:3: broken record: "Ben Okri (PHOTOS - No)" has a refusal without its =
        a.slips:4: broken record: "swimming withdrawn 2026-10-05" isn't one answer: expected QUESTION=ANSWER DATE
        1 record read, 3 problems

        """,
    }
  })
}

test "a name that only looks a little like a refusal is accepted" with scenarios {
  with_tool(() => {
    write_file(
      "a.slips",
      """
        v3 | Ada Byron | Overnight Norway | overnight=no 2026-09-01
        v2 | No Eun-ji | Swimming | swimming = no 2026-09-01
        v2 | Ben Okri | Travel Noël market | travel=withdrawn 2026-09-01
        v1 | Cy Twombly | Timetravel No 2
        """,
    )

    expect run_command("check a.slips") == CommandResult { stdout: "4 records read, 0 problems\n" }
  })
}

test "a refusal that an earlier merge buried in a remark stops the next merge" with scenarios {
  field = "emergency=unreadable (yes 2026-10-05 swimming withdrawn 2026-10-05)"
  with_tool(() => {
    write_file("a.slips", ada_consent)
    write_file("office.slips", "v3 | Ada Byron | Lakes | {field}\n")
    expect run_command("merge --into office.slips a.slips") == stopped_by_record(
      "office.slips:1: broken record: \"{field}\" has a refusal without its =\n"
    )
    expect read_file("office.slips") == "v3 | Ada Byron | Lakes | {field}\n"
  })
}
