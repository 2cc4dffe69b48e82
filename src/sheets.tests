import random
import ./codec
import ./groups as groups_file
import ./names { Name }
import ./testing/fixtures { today }
import ./testing/page_reader { only_page, pages_in }
import ./testing/school_model { School }
import ./testing/slip_generator { Child, SampleSlip, Trip }

fn register_of(file: [u8]) -> Register {
  var register = Register()
  register.add_all(codec.read(file, today).slips)
  register
}

test "each supervisor gets a page, which has every child in the group" {
  register = register_of("""
    v2 | Zoë | Lakes | travel=yes 2026-09-01 | emergency=no 2026-09-01 | swimming=yes 2026-09-01
    v3 | Zoë | Lakes | swimming=withdrawn 2026-10-05 | photos=yes
    v3 | Ben | Zoo | overnight=yes 2026-09-01
    """)

  groups = [
    Group { trip: "Lakes", supervisor: "Mr Okafor", children: ["Zoë", "Ben"] },
    Group { trip: "Zoo", supervisor: "Ms Hale", children: ["Ben"] },
  ]

  expect render(groups, register, today, :all) == """
    Trip:        Lakes
    Supervisor:  Mr Okafor
    Printed:     2027-01-06

    Child  Travel  Emergency treatment  Swimming  Photos  Overnight stay
    Zoë    yes     NO                   NO        NO      NO
    Ben    NO      NO                   NO        NO      NO

    Notes
    Zoë  Swimming: permission withdrawn (2026-10-05)
    Zoë  Photos: answer unreadable (date unknown)
    Ben  no slip on file

    A child may do only what is marked yes.
    \u{c}
    Trip:        Zoo
    Supervisor:  Ms Hale
    Printed:     2027-01-06

    Child  Travel  Emergency treatment  Swimming  Photos  Overnight stay
    Ben    NO      NO                   NO        NO      yes

    A child may do only what is marked yes.

    """
}

test "a name can't send escape codes to the terminal" {
  group = Group { trip: "a\u{1b}", supervisor: "b\u{1b}", children: ["c\u{1b}"] }
  expect not render([group], Register(), today, :all).has('\u{1b}')
}

// The spec, told day by day: a yes grants, and a refusal that evening takes it away.
fn model_allows(slips: [SampleSlip], question: Question) -> Bool {
  answers = slips.flat_map(slip => slip.answers.filter(answer => answer.question == question))

  var allowed = false
  for day in 1..=3 {
    if answers.any(answer => answer.day == day and answer.reply == :yes) { allowed = true }
    if answers.any(answer => answer.day == day and answer.reply != :yes) { allowed = false }
  }

  allowed and answers.all(answer => answer.day is not none)
}

fn model_cells(slips: [SampleSlip]) -> Text {
  Question.all.map(question => if model_allows(slips, question) { "yes" } else { "NO" }).join(" ")
}

test "a sheet from a merged file matches a model of the spec" (slips: List<SampleSlip>) {
  file = codec.write(slips.map(sample => sample.slip()), [])
  merged = codec.write(register_of(file).slips(), [])
  group = Group { trip: "Zoo", supervisor: "Ms Hale", children: ["Ada Byron"] }
  page = only_page(render([group], register_of(merged), today, :all))
  own = slips.filter(slip => slip.child != :zoe and slip.trip != :lakes)
  expect page.children() == ["Ada Byron"] and page.cells("Ada Byron") == model_cells(own)
}

type Supervisor = okafor | hale | ito
data Placement { child: Name, trip: Trip, supervisor: Supervisor }

// Puts each child on each trip with some supervisor, in any order. Cy has no slips.
fn placements(seed: u64) -> List<Placement> {
  children: List<Name> = [Child.ada.spelling, Child.zoe.spelling, "Cy"]
  var rng = random.new(seed), all = List<Placement>()
  for child in children {
    for trip in [Trip.zoo, :lakes] {
      all.push(Placement { child, trip, supervisor: Supervisor.all[rng.below(3)] })
    }
  }

  rng.shuffle(edit all)
  all
}

fn slips_of(placement: Placement, slips: [SampleSlip]) -> List<SampleSlip> {
  slips.filter(slip => {
    child = if slip.child == :zoe { Child.zoe } else { Child.ada }
    child.spelling == placement.child and (slip.trip == :lakes) == (placement.trip == :lakes)
  })
}

test "each child is on the right page and no other, with each answer under its heading" (
  slips: List<SampleSlip>,
  seed: u64,
) {
  placed = placements(seed)
  lines = placed.map(one => "{one.trip.spelling} | {one.supervisor.name} | {one.child}")
  register = register_of(codec.write(slips.map(sample => sample.slip()), []))
  text = render(groups_file.read("groups", lines.join("\n")), register, today, :all)

  pages = pages_in(text)
  expected_pages = placed.group_by(one => (one.trip, one.supervisor)).values()
  expect pages.size == expected_pages.size
  for index, members in expected_pages {
    page = pages[index]
    expect page.trip == members[0].trip.spelling and page.supervisor == members[0].supervisor.name
    expect page.children() == members.map(member => "{member.child}")
    for member in members {
      own = slips_of(member, slips)
      expect page.cells(member.child) == model_cells(own)

      notes = page.below_table.lines().filter(note => note.starts_with(member.child))
      expect notes.any(note => note.ends_with("no slip on file")) == own.is_empty()
    }
  }
}

test "a note explains only the answer that stands" {
  (later, note) = each(
    ("yes 2026-10-06", "Swimming: yes (2026-10-06) after withdrawal (2026-10-05)"),
    ("no 2026-10-06", ""),
    ("yes 2026-10-05", "Swimming: permission withdrawn (2026-10-05)"),
    ("withdrawn 2026-10-06", "Swimming: permission withdrawn (2026-10-06)"),
    ("yes 2027-01-07", "Swimming: answer unreadable (2027-01-07)"),
  )

  register = register_of("v2 | Ada | Zoo | swimming=withdrawn 2026-10-05 | swimming={later}")
  expect notes_on("Ada", "Zoo", register).map(cells => cells[1]).join("\n") == note
}

fn sheets_of(school: School, file: [u8]) -> Text {
  render(groups_file.read("groups", school.groups_file()), register_of(file), today, :all)
}

test "a sheet's notes and unmatched refusals are exactly a model's" (seed: u64) {
  school = School(seed)
  school.expect_sheets(sheets_of(school, school.slip_lines().join("")))
}

test "the same records give the same sheets, merged or not, in any order" (seed: u64) {
  school = School(seed)
  typed = school.slip_lines()
  lines = typed + typed.map(line => line.replace("Ada", "ADA").replace("Lake", "LAKE"))
  var rng = random.new(seed), shuffled = lines + typed
  rng.shuffle(edit shuffled)

  merged = codec.write(register_of(shuffled[..typed.size].join("")).slips(), [])
  expected = sheets_of(school, lines.join(""))
  expect sheets_of(school, shuffled.join("")) == expected
  expect sheets_of(school, merged + shuffled[typed.size..].join("").bytes) == expected
  expect sheets_of(school, codec.write(register_of(shuffled.join("")).slips(), [])) == expected
}
