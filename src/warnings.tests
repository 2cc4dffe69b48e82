import ./testing/fixtures { slip_of }
import ./testing/groups_generator { SampleLines, identity }
import ./testing/slip_generator { Child, SampleAnswer, Trip }

test "a slip is reported exactly when its child is in no group for its trip" (
  lines: SampleLines,
  child: Child,
  trip: Trip,
  answers: List<SampleAnswer>,
) {
  groups = lines.map(line => Group {
    trip: line.trip.spelling,
    supervisor: line.supervisor.spelling,
    children: line.children.map(one => one.spelling),
  })

  is_placed =
    lines.any(line => line.children.any(one => identity(one, line.trip) == identity(child, trip)))
  slip = slip_of(child.spelling, trip.spelling, answers.map(one => one.answer()))

  var register = Register()
  register.add_all([slip])
  expect about_unmatched(groups, register, :all).size == if is_placed { 0 } else { 1 }
}
