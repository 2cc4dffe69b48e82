// Generated files, as staff type them: in any version, loosely spaced, misdated and sometimes torn.
// Each part says what it means and what's wrong with it, without any help from the reader.
import ../consent { Question }
import ./slip_generator { Child, Day, Trip }

pub table Word   | spelling: Str | is_yes: Bool | is_known: Bool {
  yes            | "yes"         | true         | true
  yes_as_a_title | "Yes"         | true         | true
  yes_shouted    | "YES"         | true         | true
  no             | "no"          | false        | true
  withdrawn      | "Withdrawn"   | false        | true
  nearly_yes     | "yes?"        | false        | false
}

pub table Version | questions: List<Question> {
  v1              | [:travel, :emergency]
  v2              | [:travel, :emergency, :swimming]
  v3              | [:travel, :emergency, :swimming, :photos, :overnight]
}

pub table Style | start: Str | bar: Str | equals: Str | end: Str {
  tidy          | ""         | " | "    | "="         | "\n"
  tight         | ""         | "|"      | "="         | "\n"
  loose         | "  "       | "\t|  "  | " = "       | " \n"
  windows       | "\u{feff}" | " | "    | "="         | "\r\n"
}

// `text` is a whole line, and `report` is what has to be said about it.
pub table Tear | text: Str             | report: Str {
  no_start     | "travel=no"           | "\"travel=no\" doesn't begin with VERSION | CHILD | TRIP"
  new_version  | "v4|Al|Zoo"           | "\"v4\" isn't a format version: expected v1, v2 or v3"
  no_trip      | "v1|Al|travel=no"     | "\"travel=no\" isn't a name: a name can't be blank or have = in it"
  no_equals    | "v1|Al|Zoo|travel no" | "\"travel no\" isn't one answer: expected QUESTION=ANSWER DATE"
  typo         | "v1|Al|Zoo|trvel=no"  | "\"trvel=no\" doesn't name a known question"
  run_together | "v1|Al|Zoo travel no" | "\"Zoo travel no\" has a refusal without its ="
}

// An answer with no day has a date that doesn't exist.
pub data TypedAnswer { question: Question, word: Word, day: Day? }
type TypedAnswers = List<TypedAnswer> where it.size <= 6

pub data Record { version: Version, child: Child, trip: Trip, style: Style, answers: TypedAnswers }
pub type Line = record(Record) | blank(Style) | torn(Tear)

// A groups file that has each child on each trip.
pub const everyone =
  "Zoo | Mr Okafor | Ada Byron | Zoë O'Neil\nLakes 2027 | Ms Hale | Ada Byron | Zoë O'Neil"

fn TypedAnswer.text(self, style: Style) -> Text {
  "{@question.name}{style.equals}{@word.spelling} 2020-09-{(@day else 31).zero_pad(2)}"
}

pub fn Line.text(self) -> Text {
  match self {
    :blank(style) => "{style.start}{style.end}"
    :torn(tear) => "{tear.text}\n"
    :record(record) => {
      style = record.style
      var text = style.start + record.version.name
      for name in [record.child.spelling, record.trip.spelling] { text.add("{style.bar}{name}") }
      for answer in record.answers { text.add("{style.bar}{answer.text(style)}") }
      text + style.end
    }
  }
}

pub fn file_text(lines: [Line]) -> Text { lines.map(line => line.text()).join("") }

pub fn TypedAnswer.flaw(self, version: Version, today: Int) -> Str? {
  day = @day else return "has no readable date (YYYY-MM-DD), so it counts as no until it's mended"
  if not @word.is_known { return "isn't yes, no or withdrawn, so it counts as no" }
  if day > today { return "is dated in the future, so it counts as no" }
  if version.questions.has(@question) { return none }
  "isn't asked in this record's version, so it counts as no"
}

// Returns the lines that have to be printed about a file. Two that are alike are printed once.
pub fn reports(file_name: Str, lines: [Line], today: Int) -> List<Text> {
  var found = List<Text>()
  for index, line in lines {
    place = "{file_name}:{index + 1}"
    match line {
      :blank(_) => {}
      :torn(tear) => found.push("{place}: broken record: {tear.report}\n")
      :record(record) => for answer in record.answers {
        flaw = answer.flaw(record.version, today) else continue
        _ = found.push_unique("{place}: \"{answer.text(record.style)}\" {flaw}\n")
      }
    }
  }

  found
}
