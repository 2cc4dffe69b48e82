// The sheets that tell each supervisor what the children in their group may do.
import printf
import time { Date }
import unicode
import ./consent { Answer, Question }
import ./groups { Group, Roll }
import ./slips { Register, SlipId }
import ./unmatched { Unmatched }

// A form feed puts each sheet on a page of its own.
pub fn render(groups: [Group], register: Register, today: Date) -> Text {
  claim result
    == groups
      .map(group => sheet(group, register, Unmatched(Roll(groups), register), today))
      .join("\u{c}\n")

  strays = Unmatched(Roll(groups), register)
  groups.map(group => sheet(group, register, strays, today)).join("\u{c}\n")
}

fn sheet(group: Group, register: Register, strays: Unmatched, today: Date) -> Text {
  claim result.bytes.starts_with(
    "Trip:        ".bytes
      + printf.replace_control_chars(group.trip)
      + "\nSupervisor:  "
      + printf.replace_control_chars(group.supervisor)
      + "\nPrinted:     "
      + time.date_text(today)
      + "\n\n"
      + unicode.format_table(rows(group, register), [])
  )

  claim result.bytes.ends_with(
    section("Unmatched refusals: ask the office", unmatched_rows(group, register, strays)).bytes
      + "\nA child may do only what is marked yes.\n"
  )

  var page = """
    Trip:        {printf.replace_control_chars(group.trip)}
    Supervisor:  {printf.replace_control_chars(group.supervisor)}
    Printed:     {today}

    {unicode.format_table(rows(group, register), [])}
    """

  notes = group.children.flat_map(child => notes_on(child, group.trip, register))
  page.add(section("Notes", notes))
  page.add(section("Unmatched refusals: ask the office", unmatched_rows(group, register, strays)))
  page.add("\nA child may do only what is marked yes.\n")
  page
}

fn section(heading: Str, lines: [List<Text>]) -> Text {
  claim result.is_empty() == lines.is_empty()
  claim lines.is_empty() or result.bytes.ends_with(unicode.format_table(lines, []))

  if lines.is_empty() { "" } else { "\n{heading}\n{unicode.format_table(lines, [])}" }
}

// The headings come first, and then there's a row for each child.
fn rows(group: Group, register: Register) -> List<List<Text>> {
  claim result.size == group.children.size + 1
  claim every cells in result { cells.size == Question.all.size + 1 }
  claim every question: Question { result[0][Int(question) + 1] == question.title }
  claim every index, child in group.children {
    result[index + 1][0] == child and every question: Question {
      result[index + 1][Int(question) + 1]
        == if consent.has_fresh_consent(register.answers(SlipId(child, group.trip)), question) {
          "yes"
        } else {
          "NO"
        }
    }
  }

  var all: List<List<Text>> = [["Child"]]
  for question in Question.all { all[0].push(question.title) }
  all.append(group.children.map(child => row(child, group.trip, register)))
  all
}

fn row(child: Str, trip: Str, register: Register) -> List<Text> {
  claim result.size == Question.all.size + 1 and result[0] == child
  claim every question: Question {
    result[Int(question) + 1]
      == if consent.has_fresh_consent(register.answers(SlipId(child, trip)), question) {
        "yes"
      } else {
        "NO"
      }
  }

  answers = register.answers(SlipId(child, trip))
  var cells: List<Text> = [child]
  for question in Question.all {
    cells.push(if consent.is_allowed(answers, question) { "yes" } else { "NO" })
  }

  cells
}

// Explains each NO that a child or a guardian might not expect, and each yes that may be wrong.
fn notes_on(child: Str, trip: Str, register: Register) -> List<List<Text>> {
  id = SlipId(child, trip)
  if not register.has(id) { return [[child, "no slip on file"]] }
  Question.all.filter_map(question => {
    text = try explanation(register.answers(id), question)
    note: List<Text> = [child, "{question.title}: {text}"]
    note
  })
}

fn explanation(answers: [Answer], question: Question) -> Text? {
  answer = try consent.standing_answer(answers, question)
  date = if answer.date is some(day) { "{day}" } else { "date unknown" }
  match answer.reply {
    :no => none
    :withdrawn => "permission withdrawn ({date})"
    :unreadable => "answer unreadable ({date})"
    // The withdrawal may really be the later one, if its year was mistyped.
    :yes => {
      days = withdrawal_dates(answers, question).map(day => "{day}")
      if days.is_empty() { none } else { "yes ({date}) after withdrawal ({days.join(", ")})" }
    }
  }
}

// Lists each date once, oldest first.
fn withdrawal_dates(answers: [Answer], question: Question) -> List<Date> {
  var dates = answers.filter_map(answer => {
    if answer.question == question and answer.reply == :withdrawn { answer.date } else { none }
  })

  dates.sort()
  dates.dedup()
  dates
}

fn unmatched_rows(group: Group, register: Register, strays: Unmatched) -> List<List<Text>> {
  spec listings = strays.listings(group, register)
  claim result.size == listings.size
  claim every index, listing in listings {
    result[index].size == 3
      and slips.has_key(result[index][0], listing.id.child)
      and slips.has_key(result[index][1], listing.id.trip)
      and result[index][2] == titles(listing.questions)
  }

  strays.listings(group, register).map(listing => {
    (child, trip) = register.spelling(listing.id)
    cells: List<Text> = [child, trip, titles(listing.questions)]
    cells
  })
}

fn titles(questions: [Question]) -> Text { questions.map(question => question.title).join(", ") }
