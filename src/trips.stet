// The trips that the office wants sheets for.
import ./groups { Group }
import ./names

// `only` has the keys of the trips' names.
pub type Selection = all | only(Set<Text>)

pub fn Selection.has(self, trip_key: Str) -> Bool {
  match self {
    :all => true
    :only(keys) => keys.has(trip_key)
  }
}

pub fn Selection.groups_in(self, all_groups: [Group]) -> List<Group> {
  all_groups.filter(group => @has(names.key(group.trip)))
}

pub data UnknownTrips { messages: List<Text> }

pub UnknownTrips is Shown {
  fn text(self) -> LogLine {
    "no sheets were printed, because each --trip has to name a trip in the groups file"
  }
}

// To name no trips is to ask for them all.
pub fn select(named: [Text], all_groups: [Group]) -> Selection {
  if named.is_empty() { return :all }

  known = Set.of(all_groups.map(group => names.key(group.trip)))
  messages = named.filter(name => not known.has(names.key(name))).map(name => complaint(name))
  if not messages.is_empty() { fail UnknownTrips { messages: Set.of(messages).keys() } }
  :only(Set.of(named.map(name => names.key(name))))
}

fn complaint(name: Str) -> Text {
  if names.key(name).is_empty() {
    "\"{name}\" is blank, so it names no trip"
  } else {
    "\"{name}\" has no groups: is the trip's name misspelled?"
  }
}
