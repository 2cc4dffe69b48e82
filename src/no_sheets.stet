// The failure of `sheets` when the slips are sound, but can't be put on pages.

pub table Reason  | text: LogLine {
  bad_groups      | "the groups file needs mending"
  unknown_trips   | "each --trip has to name a trip in the groups file"
  joined_children | "joined children would get each other's permissions"
}

// `messages` has a line for each thing that has to be mended.
pub data NoSheets { reason: Reason, messages: List<Text> }

pub NoSheets is Shown {
  fn text(self) -> LogLine { "no sheets were printed, because {@reason.text}" }
}
