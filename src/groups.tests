import ./testing/groups_generator { SampleLines, identity }

test "a group may take several lines, and a child may go on several trips" {
  text = "Zoo | Mr Okafor | Ada | Ben\r\n\r\nLakes | Mr Okafor | Ada\r\nzoo | mr okafor | Cy"
  expect read("groups", text) == [
    Group { trip: "Zoo", supervisor: "Mr Okafor", children: ["Ada", "Ben", "Cy"] },
    Group { trip: "Lakes", supervisor: "Mr Okafor", children: ["Ada"] },
  ]
}

test "every bad line is reported" {
  text = "Zoo | Mr Okafor\nZoo | Mr Okafor | Ada\nZoo | Ms Hale | ADA\nZoo | | Ben"
  expect read("groups", text) fails NoSheets {
    reason: :bad_groups,
    messages: [
      "groups:1: expected TRIP | SUPERVISOR | CHILD | CHILD ...",
      "groups:3: \"ADA\" is listed twice for this trip",
      "groups:4: expected TRIP | SUPERVISOR | CHILD | CHILD ...",
    ],
  }
}

// A word processor's Shift+Enter is a vertical tab.
expect read("groups", "Zoo | Mr Okafor | Ada\u{b}Lakes | Ms Hale | Ben") fails NoSheets {
  reason: :bad_groups,
  messages: ["groups:1: expected TRIP | SUPERVISOR | CHILD | CHILD ..."],
}

expect read("groups", "\n") fails NoSheets {
  reason: :bad_groups,
  messages: ["groups: there are no groups"],
}

expect read("groups", "Zoo | Mr Okafor | Ada\rZoo | Ms Hale | Ben\r") fails NoSheets {
  reason: :bad_groups,
  messages: ["groups:1: expected TRIP | SUPERVISOR | CHILD | CHILD ..."],
}

test "a groups file is refused exactly when it lists a child twice for a trip" (
  lines: SampleLines,
) {
  var seen = List<(Bool, Bool)>(), expected = List<Text>()
  for index, line in lines {
    for child in line.children {
      if seen.has(identity(child, line.trip)) {
        expected.push("groups:{index + 1}: \"{child.spelling}\" is listed twice for this trip")
      }

      seen.push(identity(child, line.trip))
    }
  }

  found = read("groups", lines.map(line => line.text()).join("\n")) catch e {
    expect not expected.is_empty() and e.messages == expected
    return
  }

  expect expected.is_empty()
  expect found.size == Set.of(lines.map(line => (line.trip == :lakes, line.supervisor))).size
}

// A line break is any of Unicode's white space that isn't a tab or a space.
test "what an editor shows as two groups is never read as one" {
  (before, after) = (each("", " "), each("", " "))
  zoo = Group { trip: "Zoo", supervisor: "Mr Okafor", children: ["Ada"] }
  lakes = Group { trip: "Lakes", supervisor: "Ms Hale", children: ["Ben"] }
  for code in 0..0x3100 {
    character = Char.of(u32(code)) else continue
    is_along_the_line = character == '\t' or unicode.category(character) == :space_separator
    if not character.is_space() or is_along_the_line { continue }

    text = "Zoo | Mr Okafor | Ada{before}{character}{after}Lakes | Ms Hale | Ben"
    found = read("groups", text) catch e {
      expect e.messages == ["groups:1: expected TRIP | SUPERVISOR | CHILD | CHILD ..."]
      continue
    }

    expect found == [zoo, lakes]
  }
}
