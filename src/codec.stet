// The text format. A record is one line, which stands by itself:
//
//     v2 | Ada Byron | Lakes | travel=yes 2026-09-01 | swimming=withdrawn 2026-10-05
part correction_lines, grammar, safety, proofs/codec, proofs/correction_lines, proofs/separators

import time { Date }
import ./buried
import ./consent { Answer, Question, Reply, is_future_yes, is_overruled }
import ./corrections { Change, Correction, is_from_the_future }
import ./faults { Damage, DamagedPart, Flaw, FlawedAnswer, Problem }
import ./names { Name }
import ./redates { Redate }
import ./slips { Slip, SlipName }
import ./spacing
import ./undated
import ./words

const newest_version = 3

pub data Contents {
  slips: List<Slip> = [],
  corrections: List<Correction<SlipName>> = [],
  problems: List<Problem> = [],
}

// ## What a written file looks like

spec fn answer_text(answer: Answer) -> [u8] {
  answer.question.name.bytes + "=" + value_text(answer)
}

spec fn value_text(answer: Answer) -> [u8] {
  if answer.date is some(date) {
    answer.reply.name.bytes + " " + time.date_text(date)
  } else if answer.remark.size > 0 {
    answer.reply.name.bytes + " " + answer.remark
  } else {
    answer.reply.name.bytes
  }
}

spec fn record_text(child: Name, trip: Name, answers: [Answer]) -> [u8] {
  last = answers.last() else return "v3 | ".bytes + child + " | " + trip
  record_text(child, trip, answers[..answers.size - 1]) + " | " + answer_text(last)
}

spec fn slip_text(slip: Slip) -> [u8] { record_text(slip.name.child, slip.name.trip, slip.answers) }

spec fn joined_lines(lines: [[u8]]) -> [u8] {
  last = lines.last() else return []
  joined_lines(lines[..lines.size - 1]) + last + "\n"
}

spec fn file_text(slips: [Slip]) -> [u8] { joined_lines(slips.map(slip => slip_text(slip))) }

spec fn refusal_if_future(answer: Answer, today: Date) -> Answer? {
  if is_future_yes(answer, today) { Answer { ..answer, reply: :unreadable } } else { none }
}

pub spec fn is_read_back(again: Slip, slip: Slip, today: Date) -> Bool {
  again.name == slip.name
    and again.answers
      == slip.answers + slip.answers.filter_map(answer => refusal_if_future(answer, today))
}

// Writing and reading again loses nothing, on any day. All that it adds is a refusal for each yes
// from the future. Only a new date that's in the future can break a record.
pub proof fn reads_back_on_any_day(
  slips: List<Slip>,
  corrections: List<Correction<SlipName>>,
  today: Date,
) {
  spec again = read(write(slips, corrections), today)
  claim again.slips.size == slips.size
  claim every index, slip in slips { is_read_back(again.slips[index], slip, today) }
  claim if every correction in corrections { not is_from_the_future(correction, today) } {
    again.corrections == corrections and not is_stopped(again.problems)
  }

  file_reads_back(slips, corrections, again.slips, today)
}

// ## Reading

data Record { slip: Slip, flawed: List<FlawedAnswer> }
type Entry = record(Record) | correction(Correction<SlipName>)
data Reading { text: Str, answer: Answer, flaw: Flaw? }

pub fn read(file: [u8], today: Date) -> Contents {
  spec lines = file.parts('\n')
  claim never panics
  claim are_slips_on(lines, result.slips, today)
  claim result.corrections == lines.filter_map(line => correction_on(line, today))
  claim are_reported(lines, result.problems, today)
  claim every problem in result.problems { is_real(problem, lines, today) }

  var contents = Contents {}
  for index, line in file.split('\n').list() {
    // The lines so far have given their slips and corrections, and had their faults reported.
    invariant are_slips_on(lines[..index], contents.slips, today)
    invariant contents.corrections == lines[..index].filter_map(done => correction_on(done, today))
    invariant are_reported(lines[..index], contents.problems, today)

    // The converse: no problem has been made up, or put under another line's number.
    invariant every problem in contents.problems { is_real(problem, lines, today) }

    spec earlier = contents.problems
    found = read_line(line, today) catch part {
      contents.problems.push(Problem { line_number: index + 1, fault: :broken(part) })
      continue
    }

    if found is some(:correction(correction)) { contents.corrections.push(correction) }
    if found is some(:record(record)) {
      contents.slips.push(record.slip)
      for flawed in record.flawed {
        contents.problems.push(Problem { line_number: index + 1, fault: :flawed(flawed) })
      }

      proof next_line_is_reported(lines[..index + 1], earlier, contents.problems, today)
    }
  }

  contents
}

// Returns none for a blank line. Any line may have a byte order mark, if files were joined.
fn read_line(line: [u8], today: Date) -> Entry? {
  proved require not line.has('\n')

  claim fails == is_broken(line, today)
  claim if succeeds { (result is some(:record(_))) == is_record(line) }
  claim if succeeds {
    correction_on(line, today)
      == if result is some(:correction(found)) { some(found) } else { none }
  }

  claim if succeeds and result is some(:record(record)) {
    make_slip(fields_on(line), record.slip, today)
      and are_flaws_in(fields_on(line), record.flawed, today)
      and every flawed in record.flawed { flawed.slip == record.slip.name }
  }

  marked = line.utf8() else fail broken(line.utf8_lossy(), :not_utf8)
  text = marked.trim_prefix("\u{feff}")
  if text.trim().is_empty() { return none }
  if is_correction(text) {
    :correction(read_correction(text, today))
  } else {
    :record(read_record(text, today))
  }
}

fn read_record(text: Str, today: Date) -> Record {
  proved require not text.has('\n')

  claim succeeds == make_a_record(text.parts('|'))
  claim if succeeds { make_slip(text.parts('|'), result.slip, today) }
  claim if succeeds { are_flaws_in(text.parts('|'), result.flawed, today) }
  claim if succeeds {
    every flawed in result.flawed { flawed.slip == result.slip.name }
  }

  fields = text.split('|').list()
  if fields.size < 3 { fail broken(text, :too_short) }
  version = read_version(fields[0])
  name = read_slip_name(fields[1], fields[2])
  readings = read_answers(fields[3..], version, today)
  proof readings_give_answers(text.parts('|')[3..], readings, version, today)
  proof readings_give_flaws(text.parts('|'), name, readings, version, today)
  answers = readings.map(reading => reading.answer) + readings.filter_map(doubt)
  Record {
    slip: Slip { name, answers },
    flawed: readings.filter_map(reading => reading.flawed_answer(name)),
  }
}

fn read_version(field: Str) -> Int {
  claim succeeds == (version_in(field) is not none)
  claim if succeeds { version_in(field) == some(result) }

  match field.trim() {
    "v1" => 1
    "v2" => 2
    "v3" => 3
    else => fail broken(field, :bad_version)
  }
}

fn read_slip_name(child: Str, trip: Str) -> SlipName {
  claim succeeds == (slip_named(child, trip) is not none)
  claim if succeeds { slip_named(child, trip) == some(result) }

  SlipName { child: read_name(child), trip: read_name(trip) }
}

fn read_name(field: Str) -> Name {
  claim succeeds == names.is_name(field.trim())
  claim if succeeds { result == field.trim() }

  Name.of(field.trim()) else {
    is_buried = not field.has('=') and buried.has_refusal(field)
    fail broken(field, if is_buried { :buried_refusal } else { :bad_name })
  }
}

fn read_answers(fields: [Str], version: Int, today: Date) -> List<Reading> {
  proved require every field in fields { not field.has('|') and not field.has('\n') }

  claim succeeds == every field in fields { is_answer(field) }

  fields.map(field => read_answer(field, version, today))
}

fn read_answer(field: Str, version: Int, today: Date) -> Reading {
  proved require not field.has('|'), not field.has('\n')

  claim succeeds == is_answer(field)
  claim if succeeds { answer_in(field) == some(result.answer) }
  claim if succeeds { result.answer.remark == remark_in(field) }
  claim if succeeds { (result.flaw is none) == is_sound(field, version, today) }
  claim if succeeds { result.text == field.trim() }

  (question, value) = cut_question(field)
  (word, rest) = cut_word(value)
  written = Reply.from_name(word.lower_ascii())
  date = if rest is some(day) { Date.parse(day.trim()) } else { none }
  (reply, remark) = if date is none {
    undated.kept(value, written, rest else "")
  } else {
    (written else Reply.unreadable, "")
  }

  // The remark can be written back.
  proof remark_buries_nothing(field)
  proof remark_is_no_date(field)
  proof remark_has_no_separator(field)
  prove remark == remark_in(field)

  answer = Answer { question, reply, date, remark }
  Reading { text: field.trim(), answer, flaw: flaw_in(answer, written, version, today) }
}

// Returns the question, and the value that follows its =.
fn cut_question(field: Str) -> (Question, Str) {
  claim succeeds == is_answer(field)
  claim if succeeds {
    question_in(field) == some(result.0) and result.1 == value_in(field)
  }

  // A second = means that a | was lost, and that another answer is hiding in this one.
  (name, some(value)) = field.trim().cut('=') else fail broken(field, :bad_field)
  if value.has('=') { fail broken(field, :bad_field) }
  question =
    Question.from_name(name.trim().lower_ascii()) else fail broken(field, :unknown_question)
  if buried.has_refusal(field.trim()) { fail broken(field, :buried_refusal) }
  (question, value.trim())
}

// The word ends at a gap if only a readable date follows, and otherwise at the first plain space.
fn cut_word(value: Str) -> (Str, Str?) {
  claim result.0 == parts_of(value).0
  claim if result.1 is some(rest) {
    parts_of(value).1 == some(rest.bytes)
  } else {
    parts_of(value).1 is none
  }

  date_start = value.size - spacing.date_size
  if spacing.before_date(value) is some(lead) {
    (word, rest) = lead.cut(' ')
    has_word = lead.size > 0          // `2026-09-01` is a word with no date,
    has_gap = lead.size < date_start  // and so is `yes2026-09-01`.
    if has_word and has_gap and (rest else "").trim().is_empty() {
      return (word, value[date_start..])
    }
  }

  value.cut(' ')
}

// Returns the first flaw that applies. `written` is the reply that the answer's word names.
fn flaw_in(answer: Answer, written: Reply?, version: Int, today: Date) -> Flaw? {
  date = answer.date else return :no_date
  if written is none { return :unknown_reply }
  if date > today { return :future_date }
  if answer.question.since > version { return :not_in_version }
  none
}

fn Reading.flawed_answer(self, slip: SlipName) -> FlawedAnswer? {
  FlawedAnswer { text: @text, flaw: try @flaw, slip, answer: @answer }
}

// A yes that can't be trusted is kept, in case it's the clock that's wrong, and a refusal on the
// same day overrules it. That refusal is merged too, so a misdated yes doesn't come into force when
// its day arrives.
fn doubt(reading: Reading) -> Answer? {
  if reading.answer.reply != :yes or reading.flaw is none { return none }
  Answer { ..reading.answer, reply: :unreadable }
}

fn broken(text: Str, damage: Damage) -> DamagedPart { DamagedPart { text: text.trim(), damage } }

// ## Writing

// Writes the slips in the newest version, and then the corrections.
pub fn write(slips: [Slip], corrections: [Correction<SlipName>]) -> List<u8> {
  claim result == file_text(slips) + corrections_text(corrections)

  var file = List<u8>()
  for slip in slips { file.extend("{write_record(slip)}\n") }
  for correction in corrections { file.extend("{write_correction(correction)}\n") }

  file
}

fn write_record(slip: Slip) -> Text {
  claim result == slip_text(slip)

  var line = "v{newest_version} | {slip.name.child} | {slip.name.trip}"
  for answer in slip.answers { line.add(" | {write_answer(answer)}") }

  line
}

fn write_answer(answer: Answer) -> Text {
  claim result == answer_text(answer)

  start = "{answer.question.name}={answer.reply.name}"
  if answer.date is some(date) { return "{start} {date}" }
  if answer.remark.is_empty() { start } else { "{start} {answer.remark}" }
}
