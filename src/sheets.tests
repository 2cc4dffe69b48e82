import ./codec
import ./samples { Child, SampleSlip, Trip }

const today = Date { year: 2027, month: 1, day: 6 }

fn register_of(file: [u8]) -> Register {
  var register = Register()
  register.add_all(codec.read(file, today).slips)
  register
}

test "each supervisor gets a page, which has every child in the group" {
  register = register_of("""
    v2 | Zoë | Lakes | travel=yes 2026-09-01 | emergency=no 2026-09-01 | swimming=yes 2026-09-01
    v3 | Zoë | Lakes | swimming=withdrawn 2026-10-05 | photos=yes
    v3 | Ben | Zoo | overnight=yes 2026-09-01
    """)

  groups = [
    Group { trip: "Lakes", supervisor: "Mr Okafor", children: ["Zoë", "Ben"] },
    Group { trip: "Zoo", supervisor: "Ms Hale", children: ["Ben"] },
  ]

  expect render(groups, register, today) == """
    Trip:        Lakes
    Supervisor:  Mr Okafor
    Printed:     2027-01-06

    Child  Travel  Emergency treatment  Swimming  Photos  Overnight stay
    Zoë    yes     NO                   NO        NO      NO
    Ben    NO      NO                   NO        NO      NO

    Notes
    Zoë  Swimming: permission withdrawn (2026-10-05)
    Zoë  Photos: answer unreadable (date unknown)
    Ben  no slip on file

    A child may do only what is marked yes.
    \u{c}
    Trip:        Zoo
    Supervisor:  Ms Hale
    Printed:     2027-01-06

    Child  Travel  Emergency treatment  Swimming  Photos  Overnight stay
    Ben    NO      NO                   NO        NO      yes

    A child may do only what is marked yes.

    """
}

test "a name can't send escape codes to the terminal" {
  group = Group { trip: "a\u{1b}", supervisor: "b\u{1b}", children: ["c\u{1b}"] }
  expect not render([group], Register(), today).has('\u{1b}')
}

// The spec, told day by day: a yes grants, and a refusal that evening takes it away.
fn model_allows(slips: [SampleSlip], question: Question) -> Bool {
  answers = slips
    .filter(slip => slip.child != :zoe and slip.trip != :lakes)
    .flat_map(slip => slip.answers.filter(answer => answer.question == question))

  var allowed = false
  for day in 1..=3 {
    if answers.any(answer => answer.day == day and answer.reply == :yes) { allowed = true }
    if answers.any(answer => answer.day == day and answer.reply != :yes) { allowed = false }
  }

  allowed and answers.all(answer => answer.day is not none)
}

test "a sheet from a merged file matches a model of the spec" (slips: List<SampleSlip>) {
  file = codec.write(slips.map(sample => sample.slip()))
  merged = codec.write(register_of(file).slips())
  group = Group { trip: "Zoo", supervisor: "Ms Hale", children: ["Ada Byron"] }
  page = render([group], register_of(merged), today)
  cells = Question.all.map(question => if model_allows(slips, question) { "yes" } else { "NO" })
  expect page.lines()[5].words().list().join(" ") == "Ada Byron {cells.join(" ")}"
}
