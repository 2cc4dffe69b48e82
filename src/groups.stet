// The groups file says who looks after whom. It's kept apart from the slips, so that a child who
// has no slip is still on a sheet, and an outdated slip can't move anyone. A line reads:
//
//     Lakes | Mr Okafor | Ada Byron | Ben Okri
import ./names { Name }
import ./slips { Slip, SlipId }

pub data Group { trip: Name, supervisor: Name, children: List<Name> }
pub data BadGroups { messages: List<Text> }

pub BadGroups is Shown {
  fn text(self) -> LogLine {
    "no sheets were printed, because the groups file needs mending"
  }
}

// Returns the groups in the order that they first appear. A group may take several lines.
pub fn read(file_name: Str, text: Str) -> List<Group> {
  var groups = Map<(Text, Text), Group>(), placed = Set<SlipId>(), messages = List<Text>()
  for index, line in text.lines() {
    if line.is_blank() { continue }
    place = "{file_name}:{index + 1}"
    listed = read_line(line) else {
      messages.push("{place}: expected TRIP | SUPERVISOR | CHILD | CHILD ...")
      continue
    }

    // Two children of one name would get each other's permissions.
    for child in listed.children {
      if not placed.add(SlipId(child, listed.trip)) {
        messages.push("{place}: \"{child}\" is listed twice for this trip")
      }
    }

    key = (names.key(listed.trip), names.key(listed.supervisor))
    groups.get_or_insert(key, Group { ..listed, children: [] }).children.extend(listed.children)
  }

  if groups.is_empty() and messages.is_empty() { messages.push("{file_name}: there are no groups") }
  if not messages.is_empty() { fail BadGroups { messages } }
  groups.values()
}

fn read_line(line: Str) -> Group? {
  // Lines that end in a lone CR would run together, and give every child to the first supervisor.
  if line.trim().has('\r') { return none }

  var fields = List<Name>()
  for field in line.split('|') { fields.push(try Name.of(field.trim())) }
  if fields.size < 3 { return none }
  Group { trip: fields[0], supervisor: fields[1], children: fields[2..] }
}

// Describes the slips that are on no sheet. One with a misspelled name could hold a withdrawal that
// the sheets have missed.
pub fn unused_slips(groups: [Group], slips: [Slip]) -> List<Text> {
  trips = Set.of(groups.map(group => names.key(group.trip)))
  placed = Set.of(groups.flat_map(group => group.children.map(child => SlipId(child, group.trip))))
  var messages = Set<Text>()
  for slip in slips {
    id = slip.id()
    if not trips.has(id.trip) {
      messages.add("\"{slip.trip}\" has slips but no groups: is the trip's name misspelled?")
    } else if not placed.has(id) {
      messages.add(
        "\"{slip.child}\" has a slip for \"{slip.trip}\" but no group: is the name misspelled?"
      )
    }
  }

  messages.keys()
}

test "a group may take several lines, and a child may go on several trips" {
  text = "Zoo | Mr Okafor | Ada | Ben\r\n\r\nLakes | Mr Okafor | Ada\r\nzoo | mr okafor | Cy"
  expect read("groups", text) == [
    Group { trip: "Zoo", supervisor: "Mr Okafor", children: ["Ada", "Ben", "Cy"] },
    Group { trip: "Lakes", supervisor: "Mr Okafor", children: ["Ada"] },
  ]
}

test "every bad line is reported" {
  text = "Zoo | Mr Okafor\nZoo | Mr Okafor | Ada\nZoo | Ms Hale | ADA\nZoo | | Ben"
  expect read("groups", text) fails BadGroups {
    messages: [
      "groups:1: expected TRIP | SUPERVISOR | CHILD | CHILD ...",
      "groups:3: \"ADA\" is listed twice for this trip",
      "groups:4: expected TRIP | SUPERVISOR | CHILD | CHILD ...",
    ],
  }
}

expect read("groups", "\n") fails BadGroups { messages: ["groups: there are no groups"] }

expect read("groups", "Zoo | Mr Okafor | Ada\rZoo | Ms Hale | Ben\r") fails BadGroups {
  messages: ["groups:1: expected TRIP | SUPERVISOR | CHILD | CHILD ..."],
}
