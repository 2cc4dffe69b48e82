// A slow model of the office's merged file, written from README.md. It shares no code with the
// program.
import ../consent { Question }
import ./file_generator { Record }
import ./slip_generator { Child, Trip }

// `word` is how the merged file spells the reply, and `rest` is what it has after that.
data Entry { is_ada: Bool, is_zoo: Bool, question: Question, word: Text, day: Int?, rest: Text }

pub data Office { records: List<Record> = [], entries: Set<Entry> = Set() }

pub fn Office.merge(edit self, records: [Record], today: Int) {
  @records.extend(records)
  for record in records {
    for answer in record.answers {
      date = "2020-09-{(answer.day else 31).zero_pad(2)}"
      is_lost = not answer.word.is_known or (answer.word.is_yes and answer.day is none)
      entry = Entry {
        is_ada: record.child != :zoe,
        is_zoo: record.trip != :lakes,
        question: answer.question,
        word: answer.word.spelling.lower_ascii(),
        day: answer.day,
        rest: if is_lost and answer.day is none { "({answer.word.spelling} {date})" } else { date },
      }

      is_doubtful = answer.word.is_yes and answer.flaw(record.version, today) is not none
      if is_doubtful or not answer.word.is_known {
        @entries.add(Entry { ..entry, word: "unreadable" })
      }

      if not is_lost { @entries.add(entry) }
    }
  }
}

// A merge doesn't mend a date, so the merged file is reported too.
pub fn Office.has_flaw(self, today: Int) -> Bool {
  @entries.any(entry => entry.day is none or (entry.day is some(day) and day > today))
}

// The spec, told day by day: a yes grants, and a refusal that evening takes it away.
fn Office.allows(self, is_ada: Bool, is_zoo: Bool, question: Question) -> Bool {
  entries = @entries.keys().filter(entry => {
    entry.is_ada == is_ada and entry.is_zoo == is_zoo and entry.question == question
  })

  var allowed = false
  for day in 1..=3 {
    if entries.any(entry => entry.day == day and entry.word == "yes") { allowed = true }
    if entries.any(entry => entry.day == day and entry.word != "yes") { allowed = false }
  }

  allowed and entries.all(entry => entry.day is not none)
}

// Returns a child's cells on a sheet, from left to right.
pub fn Office.cells(self, is_ada: Bool, is_zoo: Bool) -> Text {
  Question.all
    .map(question => if @allows(is_ada, is_zoo, question) { "yes" } else { "NO" })
    .join(" ")
}

// It's sorted by trip and child, and each question's standing answer comes before its earlier ones.
pub fn Office.file(self) -> Text {
  var file = ""
  for is_zoo in [false, true] {
    for is_ada in [true, false] {
      records = @records.filter(record => {
        (record.child != :zoe) == is_ada and (record.trip != :lakes) == is_zoo
      })

      child = Child.all.first_where(one => records.any(record => record.child == one)) else continue
      trip = Trip.all.first_where(one => records.any(record => record.trip == one)) else continue
      file.add("v3 | {child.spelling} | {trip.spelling}{@fields(is_ada, is_zoo)}\n")
    }
  }

  file
}

fn Office.fields(self, is_ada: Bool, is_zoo: Bool) -> Text {
  days: List<Int?> = [none, 3, 2, 1]
  var text = ""
  for question in Question.all {
    for day in days {
      for word in ["withdrawn", "no", "unreadable", "yes"] {
        rests = @entries.keys().map(entry => entry.rest).filter(rest => {
          @entries.has(Entry { is_ada, is_zoo, question, word, day, rest })
        })

        for rest in Set.of(rests).keys().sorted().reversed() {
          text.add(" | {question.name}={word} {rest}")
        }
      }
    }
  }

  text
}
