// The groups file says who looks after whom. It's kept apart from the slips, so that a child who
// has no slip is still on a sheet, and an outdated slip can't move anyone. A line reads:
//
//     Lakes | Mr Okafor | Ada Byron | Ben Okri
import unicode
import ./names { Name }
import ./no_sheets { NoSheets }
import ./slips { SlipId }

pub data Group { trip: Name, supervisor: Name, children: List<Name> }

spec fn has_keys(group: Group, key: (Text, Text)) -> Bool {
  slips.has_key(group.trip, key.0) and slips.has_key(group.supervisor, key.1)
}

// Both have the child, and the same trip and supervisor, however those are spelled.
spec fn agree_on(child: Name, group: Group, listed: Group) -> Bool {
  group.children.has(child)
    and listed.children.has(child)
    and any key: (Text, Text) { has_keys(group, key) and has_keys(listed, key) }
}

spec fn is_blank(line: [u8]) -> Bool { line.utf8() is some(text) and text.is_blank() }

spec fn group_on(line: [u8]) -> Group? {
  if line.utf8() is some(text) { read_line(text) } else { none }
}

// Returns the groups in the order that they first appear. A group may take several lines.
pub fn read(file_name: Str, file: [u8]) -> List<Group> {
  spec lines = lines_in(file)
  claim if succeeds {
    every line in lines {
      is_blank(line)
        or (group_on(line) is some(listed) and every child in listed.children {
          any group in result { agree_on(child, group, listed) }
        })
    }
  }

  claim if succeeds {
    every group in result {
      every child in group.children {
        any line in lines {
          group_on(line) is some(listed) and agree_on(child, group, listed)
        }
      }
    }
  }

  var groups = Map<(Text, Text), Group>(), placed = Set<SlipId>(), messages = List<Text>()
  for index, line in lines_in(file) {
    invariant every key, group in groups { has_keys(group, key) }
    invariant messages.size > 0 or every done in lines[..index] {
      is_blank(done)
        or (group_on(done) is some(listed) and any key, group in groups {
          has_keys(listed, key) and every child in listed.children { group.children.has(child) }
        })
    }

    invariant every key, group in groups {
      every child in group.children {
        any done in lines {
          group_on(done) is some(listed) and has_keys(listed, key) and listed.children.has(child)
        }
      }
    }

    place = "{file_name}:{index + 1}"
    text = line.utf8() else {
      messages.push("{place}: \"{line.utf8_lossy().trim()}\" isn't UTF-8 text")
      continue
    }

    if text.is_blank() { continue }
    listed = read_line(text) else {
      messages.push("{place}: expected TRIP | SUPERVISOR | CHILD | CHILD ...")
      continue
    }

    // Two children of one name would get each other's permissions.
    for child in listed.children {
      if not placed.add(SlipId(child, listed.trip)) {
        messages.push("{place}: \"{child}\" is listed twice for this trip")
      }
    }

    key = (names.key(listed.trip), names.key(listed.supervisor))
    groups.get_or_insert(key, Group { ..listed, children: [] }).children.extend(listed.children)
  }

  if groups.is_empty() and messages.is_empty() { messages.push("{file_name}: there are no groups") }
  if not messages.is_empty() { fail NoSheets { reason: :bad_groups, messages } }
  groups.values()
}

fn lines_in(file: [u8]) -> List<[u8]> { (file.strip_prefix("\u{feff}") else file).lines() }

fn read_line(line: Str) -> Group? {
  spec parts = line.parts('|')
  claim if result is some(group) {
    parts.size == group.children.size + 2
      and group.trip == parts[0].trim()
      and group.supervisor == parts[1].trim()
      and every index, child in group.children { child == parts[index + 2].trim() }
  }

  // Lines that don't end in LF would run together, and give every child to the first supervisor.
  if unicode.trim(line).chars.any(is_line_break) { return none }

  var fields = List<Name>()
  for field in line.split('|') { fields.push(try Name.of(field.trim())) }
  if fields.size < 3 { return none }
  Group { trip: fields[0], supervisor: fields[1], children: fields[2..] }
}

fn is_line_break(character: Char) -> Bool {
  character is '\n'..='\r' | '\u{85}' | '\u{2028}' | '\u{2029}'
}

// Returns the id of each child's slip for the group's trip.
pub fn Group.ids(self) -> List<SlipId> {
  claim result.size == @children.size
  claim every index, id in result {
    slips.has_key(@trip, id.trip) and slips.has_key(@children[index], id.child)
  }

  trip = names.key(@trip)
  @children.map(child => SlipId { trip, child: names.key(child) })
}
