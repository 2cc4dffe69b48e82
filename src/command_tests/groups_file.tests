// The groups files that stop the sheets.
import server/scenarios { run_command, write_file }
import ../main { with_tool }
import ../testing/runs { ada_consent, stopped_by_groups }

test "a malformed groups file is reported by line" with scenarios {
  with_tool(() => {
    expect run_command("sheets --groups torn september")
      == stopped_by_groups("torn:1: expected TRIP | SUPERVISOR | CHILD | CHILD ...\n")
  })
}

test "a groups file with no groups stops the sheets" with scenarios {
  with_tool(() => {
    write_file("a.slips", "v1 | Ada Byron | Lakes | travel=yes 2026-09-01\n")
    write_file("groups.txt", "\n")
    expect run_command("sheets --groups groups.txt a.slips")
      == stopped_by_groups("groups.txt: there are no groups\n")
  })
}

test "a groups line that isn't UTF-8 is reported with the other malformed lines" with scenarios {
  text = """
    Lakes | Mr Okafor | Ada Byron
    Lakes | Ms Hale | Zoë Marsh
    Castle
    Castle | Ms Hale | René Okri
    """

  with_tool(() => {
    write_file("a.slips", "")
    write_file("groups.txt", text.chars.map(character => u8(Int(character))))  // This is Latin-1.
    expect run_command("sheets --groups groups.txt a.slips") == stopped_by_groups("""
      groups.txt:2: "Lakes | Ms Hale | Zo\u{fffd} Marsh" isn't UTF-8 text
      groups.txt:3: expected TRIP | SUPERVISOR | CHILD | CHILD ...
      groups.txt:4: "Castle | Ms Hale | Ren\u{fffd} Okri" isn't UTF-8 text

      """)
  })
}

test "a groups line with a refusal in any of its names is malformed" with scenarios {
  line = each(
    "Lakes | Mr Okafor | Ada Byron (swimming: no)",
    "Lakes | Mr Okafor, photos-no | Ada Byron",
    "Lakes travel withdrawn | Mr Okafor | Ada Byron",
  )

  with_tool(() => {
    write_file("a.slips", ada_consent)
    write_file("groups.txt", line)
    expect run_command("sheets --groups groups.txt a.slips")
      == stopped_by_groups("groups.txt:1: expected TRIP | SUPERVISOR | CHILD | CHILD ...\n")
  })
}

type HighByte = u8 where it >= 128
type GroupsLine = group | blank | too_short | stray_byte(HighByte)
type GroupsLines = List<GroupsLine> where it.size <= 12

test "sheets reports every malformed groups line, and no other, by file and line" (
  lines: GroupsLines,
  is_from_windows: Bool,
) with scenarios {
  (start, end) = if is_from_windows { ("\u{feff}", "\r\n") } else { ("", "\n") }
  var file = copy start.bytes, report = ""
  for index, line in lines + [GroupsLine.group] {
    (place, group) = ("groups:{index + 1}", "Lakes | Ms Hale | Child {index}")
    match line {
      :group => file.extend(group)
      :blank => {}
      :too_short => {
        file.extend("Lakes")
        report.add("{place}: expected TRIP | SUPERVISOR | CHILD | CHILD ...\n")
      }
      :stray_byte(byte) => {
        file.extend(concat([group, [byte]]))
        report.add("{place}: \"{group}\u{fffd}\" isn't UTF-8 text\n")
      }
    }

    file.extend(end)
  }

  with_tool(() => {
    write_file("empty", "")
    write_file("groups", file)
    printed = run_command("sheets --groups groups empty")
    if report.is_empty() {
      expect printed.exit_code == 0 and printed.stdout.starts_with("Trip:        Lakes\n")
    } else {
      expect printed == stopped_by_groups(report)
    }
  })
}
