// Generated lines of a groups file. They use few names, so that a child is often listed twice.
import ../names { Name }
import ./slip_generator { Child, Trip }

pub table Supervisor | spelling: Name {
  okafor             | "Mr Okafor"
  okri               | "Mr Okri"
}

type Children = List<Child> where 1 <= it.size <= 2
pub data SampleLine { trip: Trip, supervisor: Supervisor, children: Children }
pub type SampleLines = List<SampleLine> where 1 <= it.size <= 3

pub fn SampleLine.text(self) -> Text {
  children = @children.map(child => child.spelling).join(" | ")
  "{@trip.spelling} | {@supervisor.spelling} | {children}"
}

// It's the same for every spelling of one child on one trip.
pub fn identity(child: Child, trip: Trip) -> (Bool, Bool) { (child == :zoe, trip == :lakes) }
