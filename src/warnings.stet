// The warnings about unmatched slips. One with a misspelled name could hold a withdrawal that the
// sheets have missed.
import ./groups { Group }
import ./rolls { Roll, has_trip, is_placed }
import ./slips { Register, SlipId, SlipName }
import ./trips { Selection }

spec fn needs_warning(id: SlipId, groups: [Group], selection: Selection) -> Bool {
  selection.has(id.trip) and not is_placed(id, groups)
}

// Describes the selected trips' unmatched slips.
pub fn about_unmatched(groups: [Group], register: Register, selection: Selection) -> List<Text> {
  claim every id in register.ids() {
    not needs_warning(id, groups, selection)
      or result.has(warning(register, id, has_trip(groups, id.trip)))
  }

  claim every message in result {
    any id in register.ids() {
      needs_warning(id, groups, selection)
        and message == warning(register, id, has_trip(groups, id.trip))
    }
  }

  claim result.is_empty() == every id in register.ids() { not needs_warning(id, groups, selection) }

  roll = Roll(groups)
  unmatched =
    register.ids().filter(id => selection.has(id.trip) and not roll.placed.has(id)).sorted()
  prove every id in register.ids() {
    not needs_warning(id, groups, selection) or unmatched.has(id)
  }

  prove every id in unmatched {
    register.ids().has(id) and needs_warning(id, groups, selection)
  }

  messages = unmatched.map(id => warning(register, id, roll.trips.has(id.trip)))
  once = Set.of(messages).keys()
  prove every message in messages { once.has(message) }
  once
}

fn warning(register: Register, id: SlipId, has_groups: Bool) -> Text {
  spec suspect = if has_groups { register.name(id).child } else { register.name(id).trip }
  claim result.bytes.starts_with("\"".bytes + suspect + "\"")

  SlipName { child, trip } = register.name(id)
  if has_groups {
    "\"{child}\" has a slip for \"{trip}\" but no group: is the name misspelled?"
  } else {
    "\"{trip}\" has slips but no groups: is the trip's name misspelled?"
  }
}
