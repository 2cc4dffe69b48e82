// Which trips and slips the groups have a place for. A slip that has none is on no sheet, and is
// called unmatched.
import ./groups { Group }
import ./names
import ./slips { SlipId }

// The keys of the trips that have groups, and the ids of the slips that belong on a sheet.
pub data Roll { trips: Set<Text>, placed: Set<SlipId> }

pub spec fn has_trip(groups: [Group], trip: Str) -> Bool {
  any group in groups { slips.has_key(group.trip, trip) }
}

pub spec fn is_placed(id: SlipId, groups: [Group]) -> Bool {
  any group in groups {
    slips.has_key(group.trip, id.trip)
      and any child in group.children { slips.has_key(child, id.child) }
  }
}

pub fn Roll.new(groups: [Group]) -> Roll {
  claim every trip: Text { result.trips.has(trip) == has_trip(groups, trip) }
  claim every id: SlipId { result.placed.has(id) == is_placed(id, groups) }

  Roll {
    trips: Set.of(groups.map(group => names.key(group.trip))),
    placed: Set.of(groups.flat_map(group => group.ids())),
  }
}
