// What any line of a slip file means, whoever typed it. The reader is proved to follow this, so it
// must stay apart from the reader's code.
part of codec

// ## One field, such as `swimming=withdrawn 2026-10-05`

spec fn lowered(text: [u8]) -> [u8] { text.map(byte => byte.lower_ascii()) }

// It's none unless the field has exactly one =, with a known question before it.
spec fn question_in(field: [u8]) -> Question? {
  (before, some(after)) = field.trim().cut('=') else return none
  if after.has('=') { return none }
  name = lowered(before.trim())
  if name == "travel" { return :travel }
  if name == "emergency" { return :emergency }
  if name == "swimming" { return :swimming }
  if name == "photos" { return :photos }
  if name == "overnight" { return :overnight }
  none
}

spec fn is_answer(field: [u8]) -> Bool {
  question_in(field) is not none and not buried.is_in(field.trim())
}

spec fn value_in(field: [u8]) -> [u8] { (field.trim().cut('=').1 else []).trim() }

// The word, and what follows it. Any gap comes between a word and its date, but only a plain space
// comes between a word and a remark.
spec fn parts_of(value: [u8]) -> ([u8], [u8]?) {
  claim result == value.cut(' ')
    or (result.1 is some(date) and time.parsed_date(date.trim()) is not none)

  at = value.size - spacing.date_size
  if spacing.without_last_date(value) is some(lead)
      and 0 < lead.size < at
      and (lead.cut(' ').1 else []).trim().size == 0 {
    (lead.cut(' ').0, value[at..])
  } else {
    value.cut(' ')
  }
}

spec fn word_in(field: [u8]) -> [u8] { lowered(parts_of(value_in(field)).0) }

spec fn date_in(field: [u8]) -> Date? {
  if parts_of(value_in(field)).1 is some(rest) { time.parsed_date(rest.trim()) } else { none }
}

spec fn reply_in(field: [u8]) -> Reply? {
  word = word_in(field)
  if word == "yes" { return :yes }
  if word == "no" { return :no }
  if word == "withdrawn" { return :withdrawn }
  if word == "unreadable" { return :unreadable }
  none
}

// What's kept of an answer that has no date: all that follows a refusal's word, or else all of it.
spec fn remark_in(field: [u8]) -> [u8] {
  if date_in(field) is not none or value_in(field).size == 0 { return [] }
  if reply_in(field) is some(reply) and reply != :yes {
    (value_in(field).cut(' ').1 else []).trim()
  } else {
    "(".bytes + value_in(field) + ")"
  }
}

spec fn answer_in(field: [u8]) -> Answer? {
  question = question_in(field) else return none
  date = date_in(field)
  reply = reply_in(field) else Reply.unreadable
  Answer {
    question,
    reply: if reply == :yes and date is none { :unreadable } else { reply },
    date,
    // Only bytes that can't be a field of any record fail this test.
    remark: if consent.is_remark(remark_in(field)) { remark_in(field) } else { "" },
  }
}

spec fn is_asked(question: Question, version: Int) -> Bool {
  match question {
    :travel | :emergency => version >= 1
    :swimming => version >= 2
    :photos | :overnight => version >= 3
  }
}

spec fn is_sound(field: [u8], version: Int, today: Date) -> Bool {
  question_in(field) is some(question)
    and is_asked(question, version)
    and reply_in(field) is not none
    and date_in(field) is some(date)
    and date <= today
}

// The refusal that goes with a flawed yes.
spec fn refusal_for(field: [u8], version: Int, today: Date) -> Answer? {
  answer = answer_in(field) else return none
  if answer.reply != :yes or is_sound(field, version, today) { return none }
  Answer { question: answer.question, reply: :unreadable, date: answer.date }
}

// ## A record's fields

spec fn version_in(field: [u8]) -> Int? {
  if field.trim() == "v1" { return 1 }
  if field.trim() == "v2" { return 2 }
  if field.trim() == "v3" { return 3 }
  none
}

spec fn make_a_record(fields: [[u8]]) -> Bool {
  fields.size >= 3
    and version_in(fields[0]) is not none
    and names.is_name(fields[1].trim())
    and names.is_name(fields[2].trim())
    and every field in fields[3..] { is_answer(field) }
}

spec fn answers_in(fields: [[u8]], version: Int, today: Date) -> [Answer] {
  fields.filter_map(field => answer_in(field))
    + fields.filter_map(field => refusal_for(field, version, today))
}

spec fn make_slip(fields: [[u8]], slip: Slip, today: Date) -> Bool {
  fields.size >= 3
    and version_in(fields[0]) is some(version)
    and slip.name.child == fields[1].trim()
    and slip.name.trip == fields[2].trim()
    and slip.answers == answers_in(fields[3..], version, today)
}

spec fn flawed_among(fields: [[u8]], today: Date) -> [[u8]] {
  if fields.size < 3 { return [] }
  version = version_in(fields[0]) else return []
  fields[3..].filter(field => not is_sound(field, version, today))
}

spec fn is_flaw_in(flawed: FlawedAnswer, field: [u8]) -> Bool {
  flawed.text == field.trim() and answer_in(field) == some(flawed.answer)
}

// Each flawed field was found, and nothing else was.
spec fn are_flaws_in(fields: [[u8]], found: [FlawedAnswer], today: Date) -> Bool {
  flawed_fields = flawed_among(fields, today)
  (every field in flawed_fields {
    any flawed in found { is_flaw_in(flawed, field) }
  })
    and every flawed in found {
      any field in flawed_fields { is_flaw_in(flawed, field) }
    }
}

// ## A correction's fields

spec fn slip_named(child: [u8], trip: [u8]) -> SlipName? {
  if not (names.is_name(child.trim()) and names.is_name(trip.trim())) { return none }
  SlipName { child: child.trim(), trip: trip.trim() }
}

spec fn can_be_redated(answer: Answer, date: Date) -> Bool {
  has_digit = any byte in answer.remark.bytes { byte is '0'..='9' }
  match answer.reply {
    :yes => answer.date is some(old_date) and date < old_date
    :unreadable =>
      answer.date is none and (has_digit or not words.is_refusal_word_in(answer.remark))
    :no | :withdrawn => answer.date is none and has_digit
  }
}

spec fn redate_in(quote: [u8], new_date: [u8], today: Date) -> Redate? {
  answer = answer_in(quote) else return none
  date = time.parsed_date(new_date.trim()) else return none
  if not (is_answer(quote) and can_be_redated(answer, date) and date <= today) { return none }
  Redate { answer, date }
}

spec fn change_in(fields: [[u8]], today: Date) -> Change<SlipName>? {
  if fields.size != 5 { return none }
  slip = slip_named(fields[1], fields[2]) else return none
  if fields[0].trim() == "same" and slip_named(fields[3], fields[4]) is some(other) {
    return :same(slip, other)
  }

  if fields[0].trim() == "redate" and redate_in(fields[3], fields[4], today) is some(redate) {
    return :redate(slip, redate)
  }

  none
}

spec fn correction_in(fields: [[u8]], today: Date) -> Correction<SlipName>? {
  is_undo = fields.size > 0 and fields[0].trim() == "undo"
  change = change_in(if is_undo { fields[1..] } else { fields }, today) else return none
  Correction { change, is_undo }
}

// ## Lines

spec fn unmarked(line: [u8]) -> [u8] {
  if line.starts_with("\u{feff}") { line[3..] } else { line }
}

spec fn fields_on(line: [u8]) -> [[u8]] { unmarked(line).parts('|') }
spec fn is_blank_line(line: [u8]) -> Bool { is_utf8(line) and unmarked(line).trim().size == 0 }

spec fn is_record(line: [u8]) -> Bool {
  is_utf8(line) and not is_blank_line(line) and make_a_record(fields_on(line))
}

spec fn correction_on(line: [u8], today: Date) -> Correction<SlipName>? {
  if is_utf8(line) and not is_blank_line(line) {
    correction_in(fields_on(line), today)
  } else {
    none
  }
}

spec fn is_broken(line: [u8], today: Date) -> Bool {
  not is_blank_line(line) and not is_record(line) and correction_on(line, today) is none
}

// There's a slip for each record, in order, and there are no others.
spec fn are_slips_on(lines: [[u8]], slips: [Slip], today: Date) -> Bool {
  records = lines.filter(line => is_record(line))
  slips.size == records.size
    and every index, slip in slips { make_slip(fields_on(records[index]), slip, today) }
}

// ## Reports

// All that's wrong with the line is among the problems, under the line's number.
spec fn is_reported(line: [u8], line_number: Int, problems: [Problem], today: Date) -> Bool {
  if is_broken(line, today) {
    return any problem in problems {
      problem.line_number == line_number and problem.fault is :broken(_)
    }
  }

  not is_record(line) or every field in flawed_among(fields_on(line), today) {
    any problem in problems {
      problem.line_number == line_number
        and problem.fault is :flawed(flawed)
        and is_flaw_in(flawed, field)
    }
  }
}

spec fn are_reported(lines: [[u8]], problems: [Problem], today: Date) -> Bool {
  every index, line in lines { is_reported(line, index + 1, problems, today) }
}

// The line that the problem names really has that fault. Lines are counted from 1.
spec fn is_real(problem: Problem, lines: [[u8]], today: Date) -> Bool {
  line = lines.get(problem.line_number - 1) else return false
  :flawed(flawed) = problem.fault else return is_broken(line, today)
  is_record(line)
    and slip_named(fields_on(line)[1], fields_on(line)[2]) == some(flawed.slip)
    and any field in flawed_among(fields_on(line), today) { is_flaw_in(flawed, field) }
}
