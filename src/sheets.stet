// The sheets that tell each supervisor what the children in their group may do.
import printf
import time { Date }
import unicode
import ./consent { Answer, Question }
import ./groups { Group }
import ./names
import ./rolls { Roll }
import ./slips { Register, SlipId }
import ./trips { Selection }
import ./unmatched { Unmatched }

// A form feed puts each sheet on a page of its own. `groups` has those of every trip, selected or
// not, so that a child's slip for another of them isn't taken for a misspelled one.
pub fn render(groups: [Group], register: Register, today: Date, selection: Selection) -> Text {
  claim result
    == selection.groups_in(groups)
      .map(group => sheet(group, register, Unmatched(Roll(groups), register), today))
      .join("\u{c}\n")

  unmatched = Unmatched(Roll(groups), register)
  selection.groups_in(groups).map(group => sheet(group, register, unmatched, today)).join("\u{c}\n")
}

fn sheet(group: Group, register: Register, unmatched: Unmatched, today: Date) -> Text {
  claim result
    == "Trip:        ".bytes
      + printf.replace_control_chars(group.trip)
      + "\nSupervisor:  "
      + printf.replace_control_chars(group.supervisor)
      + "\nPrinted:     "
      + time.date_text(today)
      + "\n\n"
      + unicode.format_table(rows(group, register), [])
      + section("Notes", notes(group, register))
      + section("Unmatched refusals: ask the office", unmatched_rows(group, register, unmatched))
      + "\nA child may do only what is marked yes.\n"

  var page = """
    Trip:        {printf.replace_control_chars(group.trip)}
    Supervisor:  {printf.replace_control_chars(group.supervisor)}
    Printed:     {today}

    {unicode.format_table(rows(group, register), [])}
    """

  page.add(section("Notes", notes(group, register)))
  page.add(
    section("Unmatched refusals: ask the office", unmatched_rows(group, register, unmatched))
  )
  page.add("\nA child may do only what is marked yes.\n")
  page
}

fn section(heading: Str, lines: [List<Text>]) -> Text {
  claim result.is_empty() == lines.is_empty()
  claim lines.is_empty() or result.bytes.ends_with(unicode.format_table(lines, []))

  if lines.is_empty() { "" } else { "\n{heading}\n{unicode.format_table(lines, [])}" }
}

// The headings come first, and then there's a row for each child.
fn rows(group: Group, register: Register) -> List<List<Text>> {
  claim result.size == group.children.size + 1
  claim every cells in result { cells.size == Question.all.size + 1 }
  claim every question: Question { result[0][Int(question) + 1] == question.title }
  claim every index, child in group.children {
    result[index + 1][0] == child and every question: Question {
      result[index + 1][Int(question) + 1]
        == if consent.has_fresh_consent(register.answers(SlipId(child, group.trip)), question) {
          "yes"
        } else {
          "NO"
        }
    }
  }

  var all: List<List<Text>> = [["Child"]]
  for question in Question.all { all[0].push(question.title) }
  all.append(group.children.map(child => row(child, group.trip, register)))
  all
}

fn row(child: Str, trip: Str, register: Register) -> List<Text> {
  claim result.size == Question.all.size + 1 and result[0] == child
  claim every question: Question {
    result[Int(question) + 1]
      == if consent.has_fresh_consent(register.answers(SlipId(child, trip)), question) {
        "yes"
      } else {
        "NO"
      }
  }

  answers = register.answers(SlipId(child, trip))
  var cells: List<Text> = [child]
  for question in Question.all {
    cells.push(if consent.is_allowed(answers, question) { "yes" } else { "NO" })
  }

  cells
}

// `cells` is the note that a child's answers to the question call for, if a withdrawal is among
// them.
spec fn is_note(cells: [Text], child: Str, answers: [Answer], question: Question) -> Bool {
  cells.size == 2
    and cells[0] == child
    and withdrawal_note(answers, question) is some(text)
    and cells[1] == question.title.bytes + ": " + text
}

// What has to be said of a withdrawal that stands, or of a yes that stands over one.
spec fn withdrawal_note(answers: [Answer], question: Question) -> [u8]? {
  standing = consent.standing_answer(answers, question) else return none
  date = if standing.date is some(day) { time.date_text(day) } else { "date unknown".bytes }
  if standing.reply == :withdrawn { return "permission withdrawn (".bytes + date + ")" }
  if standing.reply != :yes
      or not any answer in answers { answer.question == question and answer.reply == :withdrawn } {
    return none
  }

  "yes (".bytes + date + ") after withdrawal (" + joined(withdrawal_dates(answers, question)) + ")"
}

fn notes(group: Group, register: Register) -> List<List<Text>> {
  claim every child in group.children {
    every question: Question {
      answers = register.answers(SlipId(child, group.trip))
      withdrawal_note(answers, question) is none
        or any cells in result { is_note(cells, child, answers, question) }
    }
  }

  group.children.flat_map(child => notes_on(child, group.trip, register))
}

// Explains each NO that a child or a guardian might not expect, and each yes that may be wrong.
fn notes_on(child: Str, trip: Str, register: Register) -> List<List<Text>> {
  claim every question: Question {
    answers = register.answers(SlipId(child, trip))
    withdrawal_note(answers, question) is none
      or any cells in result { is_note(cells, child, answers, question) }
  }

  id = SlipId(child, trip)
  if not register.has(id) { return [[child, "no slip on file"]] }
  answers = register.answers(id)
  found = Question.all.filter_map(question => note_on(child, answers, question))
  prove every question: Question {
    if note_on(child, answers, question) is some(cells) { found.has(cells) }
  } by {
    prove Question.all[Int(question)] == question
  }

  found
}

fn note_on(child: Str, answers: [Answer], question: Question) -> List<Text>? {
  claim withdrawal_note(answers, question) is none
    or (result is some(cells) and is_note(cells, child, answers, question))

  cells: List<Text> = [child, "{question.title}: {try explanation(answers, question)}"]
  cells
}

fn explanation(answers: [Answer], question: Question) -> Text? {
  claim if withdrawal_note(answers, question) is some(text) {
    result is some(said) and said == text
  }

  answer = try consent.standing_answer(answers, question)
  date = if answer.date is some(day) { "{day}" } else { "date unknown" }
  match answer.reply {
    :no => none
    :withdrawn => "permission withdrawn ({date})"
    :unreadable => "answer unreadable ({date})"
    // The withdrawal may really be the later one, if its year was mistyped.
    :yes => {
      days = withdrawal_dates(answers, question)
      if days.is_empty() { none } else { "yes ({date}) after withdrawal ({joined(days)})" }
    }
  }
}

// Lists each date once, oldest first.
fn withdrawal_dates(answers: [Answer], question: Question) -> List<Date> {
  claim every date: Date {
    result.has(date) == answers.has(Answer { question, reply: :withdrawn, date })
  }

  claim every index in 1..result.size { result[index - 1] < result[index] }

  var dates = answers.filter_map(answer => {
    if answer.question == question and answer.reply == :withdrawn { answer.date } else { none }
  })

  dates.sort()
  dates.dedup()
  dates
}

fn joined(dates: [Date]) -> Text { dates.map(date => "{date}").join(", ") }

fn unmatched_rows(group: Group, register: Register, unmatched: Unmatched) -> List<List<Text>> {
  spec listings = unmatched.listings(group, register)
  claim result.size == listings.size
  claim every index, listing in listings {
    result[index].size == 3
      and slips.has_key(result[index][0], listing.id.child)
      and slips.has_key(result[index][1], listing.id.trip)
      and result[index][2] == titles(listing.questions)
  }

  unmatched.listings(group, register).map(listing => {
    name = register.name(listing.id)
    cells: List<Text> = [name.child, name.trip, titles(listing.questions)]
    cells
  })
}

fn titles(questions: [Question]) -> Text { questions.map(question => question.title).join(", ") }
