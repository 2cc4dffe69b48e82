// A generated school, and a slow model of what its sheets say. It's written from README.md, and
// shares no code with the program.
import random
import unicode
import ../consent { Question, Reply }
import ./page_reader { closing, headings, pages_in }

// Both lists are in the order of a merged file, which isn't the order of their bytes.
pub const children: List<Text> = ["Ada Biron", "Ada Byron", "de Wet", "Zoë"]
pub const trips: List<Text> = ["Lake", "Lakes", "lido", "Zoo"]

// `day` is in September 2020, or none if the date can't be read.
pub data Entry { question: Question, reply: Reply, day: Int? }
pub data Record { child: Text, trip: Text, entries: List<Entry> }
pub data Party { trip: Text, supervisor: Text, children: List<Text> }
pub data School { parties: List<Party>, records: List<Record> }

// Any trip may be missing from the groups, and any child from a trip. There's at least one group.
pub fn School.new(seed: u64) -> School {
  var rng = random.new(seed), parties = List<Party>(), records = List<Record>()
  while parties.is_empty() {
    for trip in trips {
      if rng.below(2) == 0 { continue }
      lots = children.map(child => (child, rng.below(3)))
      for index, supervisor in ["Mr Okafor", "Ms Hale"] {
        var members = lots.filter(lot => lot.1 == index).map(lot => lot.0)
        rng.shuffle(edit members)
        if not members.is_empty() { parties.push(Party { trip, supervisor, children: members }) }
      }
    }
  }

  for _ in 0..rng.below(30) {
    (child, trip) = (children[rng.below(children.size)], trips[rng.below(trips.size)])
    records.push(Record { child, trip, entries: List.filled_by(rng.below(9), _ => draw(edit rng)) })
  }

  School { parties, records }
}

// More than half are yeses, so that many of them stand.
fn draw(edit rng: random.Rng) -> Entry {
  reply = if rng.below(2) == 0 { Reply.yes } else { Reply.all[rng.below(Reply.all.size)] }
  Entry {
    question: Question.all[rng.below(Question.all.size)],
    reply,
    day: if reply != :yes and rng.below(10) == 0 { none } else { 1 + rng.below(4) },
  }
}

fn date(day: Int?) -> Text {
  if day is some(number) { "2020-09-0{number}" } else { "date unknown" }
}

pub fn School.slip_lines(self) -> List<Text> {
  @records.map(record => {
    fields =
      record.entries.map(entry => " | {entry.question.name}={entry.reply.name} {date(entry.day)}")
    "v3 | {record.child} | {record.trip}{fields.join("")}\n"
  })
}

pub fn School.groups_file(self) -> Text {
  @parties
    .map(party => "{party.trip} | {party.supervisor} | {party.children.join(" | ")}\n")
    .join("")
}

fn School.has_slip(self, child: Str, trip: Str) -> Bool {
  @records.any(record => record.child == child and record.trip == trip)
}

fn School.is_on_no_sheet(self, child: Str, trip: Str) -> Bool {
  @has_slip(child, trip)
    and not @parties.any(party => party.trip == trip and party.children.any(one => one == child))
}

fn School.has_groups(self, trip: Str) -> Bool { @parties.any(party => party.trip == trip) }

fn School.entries(self, child: Str, trip: Str, question: Question) -> List<Entry> {
  @records
    .filter(record => record.child == child and record.trip == trip)
    .flat_map(record => record.entries.filter(entry => entry.question == question))
}

// The spec, told day by day: each day's refusals follow its yeses, and the last word stands.
fn last_word(entries: [Entry]) -> Entry? {
  days: List<Int?> = [1, 2, 3, 4, none]
  var last: Entry? = none
  for day in days {
    for reply in [Reply.yes, :unreadable, :no, :withdrawn] {
      last = entries.first_where(entry => entry.day == day and entry.reply == reply) else continue
    }
  }

  last
}

fn is_yes(entries: [Entry]) -> Bool { last_word(entries)?.reply == :yes }

// Returns a child's cells, from left to right.
fn School.cells(self, child: Str, trip: Str) -> Text {
  Question.all
    .map(question => if is_yes(@entries(child, trip, question)) { "yes" } else { "NO" })
    .join(" ")
}

fn note(entries: [Entry]) -> Text? {
  last = try last_word(entries)
  days = [1, 2, 3, 4].filter(day => entries.any(one => one.reply == :withdrawn and one.day == day))
  match last.reply {
    :withdrawn => "permission withdrawn ({date(last.day)})"
    :unreadable => "answer unreadable ({date(last.day)})"
    :yes if not days.is_empty() =>
      "yes ({date(last.day)}) after withdrawal ({days.map(day => date(day)).join(", ")})"
    else => none
  }
}

fn School.notes(self, party: Party) -> Text {
  var rows = List<List<Text>>()
  for child in party.children {
    if not @has_slip(child, party.trip) { rows.push([child, "no slip on file"]) }
    for question in Question.all {
      text = note(@entries(child, party.trip, question)) else continue
      rows.push([child, "{headings[Int(question)]}: {text}"])
    }
  }

  section("Notes", rows)
}

// Tries the slip under each name that it could have been meant to have.
fn School.could_overrule(self, child: Str, trip: Str, party: Party, question: Question) -> Bool {
  party.children.any(meant => {
    own = @entries(meant, party.trip, question)
    (trip == party.trip or (child == meant and not @has_groups(trip)))
      and is_yes(own)
      and not is_yes(own + @entries(child, trip, question))
  })
}

fn School.unmatched_refusals(self, party: Party) -> Text {
  var rows = List<List<Text>>()
  for trip in trips {
    for child in children {
      questions = Question.all.filter(question => @could_overrule(child, trip, party, question))
      if @is_on_no_sheet(child, trip) and not questions.is_empty() {
        rows.push([child, trip, questions.map(question => headings[Int(question)]).join(", ")])
      }
    }
  }

  section("Unmatched refusals: ask the office", rows)
}

fn School.below_table(self, party: Party) -> Text {
  "{@notes(party)}{@unmatched_refusals(party)}{closing}"
}

// There has to be a page for each group, with the model's rows and all that it has below them.
pub fn School.expect_sheets(self, sheets: Str) {
  pages = pages_in(sheets)
  expect pages.size == @parties.size
  for index, party in @parties {
    page = pages[index]
    expect page.children() == party.children
    for child in party.children { expect page.cells(child) == @cells(child, party.trip) }
    expect page.below_table == @below_table(party)
  }
}

// What standard error has to say of the slips that are on no sheet.
pub fn School.warnings(self) -> List<Text> {
  var found = List<Text>()
  for trip in trips {
    for child in children {
      if not @is_on_no_sheet(child, trip) { continue }
      _ = found.push_unique(
        if @has_groups(trip) {
          "\"{child}\" has a slip for \"{trip}\" but no group: is the name misspelled?"
        } else {
          "\"{trip}\" has slips but no groups: is the trip's name misspelled?"
        }
      )
    }
  }

  found
}

fn section(heading: Str, rows: [List<Text>]) -> Text {
  if rows.is_empty() { "" } else { "\n{heading}\n{unicode.format_table(rows, [])}" }
}
