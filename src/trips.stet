// The trips that the office wants sheets for.
import ./groups { Group }
import ./names
import ./no_sheets { NoSheets }
import ./rolls { Roll }
import ./slips { has_key }

// `only` has the keys of the trips' names.
pub type Selection = all | only(Set<Text>)

pub fn Selection.has(self, trip_key: Str) -> Bool {
  match self {
    :all => true
    :only(keys) => keys.has(trip_key)
  }
}

spec fn Selection.has_group(self, group: Group) -> Bool {
  any key: Text { has_key(group.trip, key) and @has(key) }
}

pub fn Selection.groups_in(self, all_groups: [Group]) -> List<Group> {
  claim result == all_groups.filter(group => @has_group(group))
  claim every group: Group {
    result.count(other => other == group)
      == if @has_group(group) { all_groups.count(other => other == group) } else { 0 }
  }

  claim if self is :all { result == all_groups }

  all_groups.filter(group => @has(names.key(group.trip)))
}

spec fn has_groups(name: Str, all_groups: [Group]) -> Bool {
  any key: Text { has_key(name, key) and rolls.has_trip(all_groups, key) }
}

// To name no trips is to ask for them all.
pub fn select(named: [Text], all_groups: [Group]) -> Selection {
  claim succeeds == every name in named { has_groups(name, all_groups) }

  claim if succeeds {
    (result is :all) == named.is_empty() and every key: Text {
      result.has(key) == (named.is_empty() or any name in named { has_key(name, key) })
    }
  }

  if named.is_empty() { return :all }

  known = Roll(all_groups).trips
  var keys = Set<Text>(), messages = Set<Text>()
  for index, name in named {
    invariant every key: Text {
      keys.has(key) == any done in named[..index] { has_key(done, key) }
    }

    invariant messages.is_empty() == every done in named[..index] { has_groups(done, all_groups) }

    key = names.key(name)
    if not known.has(key) { messages.add(complaint(name)) }
    keys.add(key)
  }

  if not messages.is_empty() {
    fail NoSheets { reason: :unknown_trips, messages: messages.keys() }
  }

  :only(keys)
}

fn complaint(name: Str) -> Text {
  if names.key(name).is_empty() {
    "\"{name}\" is blank, so it names no trip"
  } else {
    "\"{name}\" has no groups: is the trip's name misspelled?"
  }
}
