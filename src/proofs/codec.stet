// The lemmas behind the codec's claims.
part of codec

// ## The reader follows the grammar

proof fn remark_buries_nothing(field: [u8]) {
  require not buried.is_in(field.trim())

  claim not buried.is_in("(".bytes + value_in(field) + ")")
  claim not buried.is_in((value_in(field).cut(' ').1 else []).trim())

  buried.none_after_a_cut(field.trim(), '=')
  buried.brackets_add_none(value_in(field))
}

proof fn remark_has_no_separator(field: [u8]) {
  require not field.has('|'), not field.has('\n'), question_in(field) is not none

  claim not (remark_in(field).has('|') or remark_in(field).has('=') or remark_in(field).has('\n'))
}

proof fn gap_is_dropped(start: [u8], gap: [u8]) {
  require is_all_spaces(gap) or spacing.without_last_gap(gap).size == 0
  decreases gap.size

  claim spacing.without_last_gap(start + gap) == spacing.without_last_gap(start)

  if gap.size > 0 {
    width = if gap.ends_with("\u{a0}") { 2 } else { 1 }
    gap_is_dropped(start, gap[..gap.size - width])
  }
}

proof fn date_after_a_gap_is_found(value: [u8], rest: [u8]) {
  require value.trim() == value, value.cut(' ').1 == some(rest)
  require value[0] < 128, spacing.without_last_date(rest.trim()) == some([])

  claim parts_of(value).1 is some(date) and time.parsed_date(date.trim()) is not none

  (from, at) = (value.size - rest.trim().size, value.size - 10)
  gap_is_dropped(value[..from], value[from..at])
  lead = spacing.without_last_gap(value[..from])
  prove (lead.cut(' ').1 else []).trim().size == 0
}

proof fn remark_is_no_date(field: [u8]) {
  claim spacing.without_last_date(remark_in(field)) != some([])

  value = value_in(field)
  if date_in(field) is none
      and reply_in(field) is not none
      and value.cut(' ').1 is some(rest)
      and spacing.without_last_date(rest.trim()) == some([]) {
    date_after_a_gap_is_found(value, rest)
  }
}

proof fn readings_give_answers(fields: [[u8]], readings: [Reading], version: Int, today: Date) {
  require fields.size == readings.size
  require every index, reading in readings {
    answer_in(fields[index]) == some(reading.answer)
      and (reading.flaw is none) == is_sound(fields[index], version, today)
  }

  decreases fields.size

  claim readings.map(reading => reading.answer) == fields.filter_map(field => answer_in(field))
  claim readings.filter_map(doubt) == fields.filter_map(field => refusal_for(field, version, today))

  if fields.size > 0 {
    readings_give_answers(fields[..fields.size - 1], readings[..fields.size - 1], version, today)
  }
}

proof fn readings_give_flaws(
  fields: [[u8]],
  slip: SlipName,
  readings: [Reading],
  version: Int,
  today: Date,
) {
  require fields.size == readings.size + 3, version_in(fields[0]) == some(version)
  require every index, reading in readings {
    field = fields[3..][index]
    (reading.flaw is none) == is_sound(field, version, today)
      and reading.text == field.trim()
      and answer_in(field) == some(reading.answer)
  }

  claim are_flaws_in(fields, readings.filter_map(reading => reading.flawed_answer(slip)), today)
}

proof fn next_line_is_reported(
  lines: [[u8]],
  earlier: [Problem],
  problems: [Problem],
  today: Date,
) {
  require lines.size > 0, earlier.is_prefix_of(problems)
  require are_reported(lines[..lines.size - 1], earlier, today)
  require is_reported(lines[lines.size - 1], lines.size, problems, today)

  claim are_reported(lines, problems, today)
}

// ## Where an answer came from

proof fn line_has_a_slip(lines: [[u8]], slips: [Slip], line: [u8], today: Date) {
  require are_slips_on(lines, slips, today), lines.has(line), is_record(line)

  claim any slip in slips { make_slip(fields_on(line), slip, today) }
}

proof fn yes_has_a_field(line: [u8], slip: Slip, answer: Answer, today: Date) {
  require make_slip(fields_on(line), slip, today), slip.answers.has(answer), answer.reply == :yes
  require not is_overruled(answer, slip.answers)

  claim answer.date is some(date) and date <= today and has_written_yes(line, answer.question, date)

  fields = fields_on(line)[3..]
  version = version_in(fields_on(line)[0]) else 0
  if fields.first_where(field => answer_in(field) == some(answer)) is some(found) {
    prove if refusal_for(found, version, today) is some(refusal) { slip.answers.has(refusal) }
  }
}

proof fn refusal_word_is_kept(field: [u8]) {
  require is_undated_with_refusal_word(field)

  claim reply_in(field) is some(:no | :withdrawn) or words.is_refusal_word_in(remark_in(field))

  if reply_in(field) == some(:unreadable) {
    words.refusal_word_follows_unreadable(value_in(field))
  } else {
    words.brackets_change_no_word(value_in(field))
  }
}

proof fn date_holds_no_answer(text: [u8]) {
  claim time.parsed_date(text) is none or not (text.has('=') or buried.is_in(text))
}

spec fn is_quote(field: [u8], change: Change<SlipName>) -> Bool {
  is_answer(field) and change is :redate(_, redate) and answer_in(field) == some(redate.answer)
}

proof fn change_hides_nothing(fields: [[u8]], field: [u8], today: Date) {
  require fields.has(field), field.trim().has('=') or buried.is_in(field.trim())

  claim if change_in(fields, today) is some(change) { is_quote(field, change) }

  date_holds_no_answer(field.trim())
}

proof fn correction_hides_nothing(line: [u8], field: [u8], today: Date) {
  require fields_on(line).has(field), field.trim().has('=') or buried.is_in(field.trim())

  claim if correction_on(line, today) is some(correction) { is_quote(field, correction.change) }

  fields = fields_on(line)

  // An undo's change begins at its second field.
  if fields[0].trim() == "undo" {
    change_hides_nothing(fields[1..], field, today)
  } else {
    change_hides_nothing(fields, field, today)
  }
}

// A field with an = in it can't pass for a blank line, a version, a name or a date.
proof fn answer_is_in_a_record(line: [u8], field: [u8], today: Date) {
  require fields_on(line).has(field), field.trim().has('=')

  claim is_broken(line, today)
    or (is_record(line) and fields_on(line)[3..].has(field))
    or (correction_on(line, today) is some(correction) and is_quote(field, correction.change))

  correction_hides_nothing(line, field, today)
}

proof fn buried_refusal_breaks_the_line(line: [u8], field: [u8], today: Date) {
  require fields_on(line).has(field), buried.is_in(field.trim())

  claim is_broken(line, today)

  correction_hides_nothing(line, field, today)
}

// ## A withdrawal with anything around it

spec fn last_field(text: [u8]) -> [u8] {
  if text.find_last('|') is some(at) { text[at + 1..] } else { text }
}

spec fn field_around(start: [u8], question: Question, end: [u8]) -> [u8] {
  last_field(unmarked(start)) + withdrawal_field(question) + end.cut('|').0
}

proof fn middle_is_in_a_field(start: [u8], middle: [u8], end: [u8]) {
  require not middle.has('|')

  spec field = last_field(start) + middle + end.cut('|').0
  claim (start + middle + end).parts('|').has(field)

  from_field = last_field(start) + middle + end
  prove not field.has('|')

  if start.find_last('|') is some(at) { parts_join(start[..at], '|', from_field) }
}

proof fn trimming_keeps_the_middle(start: [u8], middle: [u8], end: [u8]) {
  require middle.size > 0, not middle[0].is_space(), not middle[middle.size - 1].is_space()

  claim (start + middle + end).trim() == start.trim_start() + middle + end.trim_end()
}

proof fn name_ends_with(start: [u8], question: Question, other: Question) {
  require lowered(start + question.name.bytes) == other.name

  claim other == question
}

proof fn field_is_a_withdrawal(start: [u8], question: Question, end: [u8]) {
  spec field = start + withdrawal_field(question) + end
  claim field.trim().has('=')
  claim if question_in(field) is some(found) { found == question and word_in(field) != "yes" }

  name = start.trim_start() + question.name.bytes
  value = "withdrawn".bytes + end.trim_end()
  prove field.trim() == name + ['='] + value
  if question_in(field) is some(found) {
    prove field.trim().cut('=').0.size == name.size
    prove field.trim().cut('=').0 == name and field.trim().cut('=').1 == some(value)
    trimming_keeps_the_middle(start.trim_start(), question.name, [])
    name_ends_with(start.trim_start().trim_start(), question, found)
    trimming_keeps_the_middle([], "withdrawn", end.trim_end())
  }
}

proof fn withdrawal_is_in_a_field(start: [u8], question: Question, end: [u8]) {
  spec field = field_around(start, question, end)
  claim fields_on(start + withdrawal_field(question) + end).has(field) and field.trim().has('=')
  claim if question_in(field) is some(found) { found == question and word_in(field) != "yes" }

  prove unmarked(start + withdrawal_field(question) + end)
    == unmarked(start) + withdrawal_field(question) + end
  middle_is_in_a_field(unmarked(start), withdrawal_field(question), end)
  field_is_a_withdrawal(last_field(unmarked(start)), question, end.cut('|').0)
}

// ## How the reader's cuts fall in what the writer wrote

spec fn is_date_byte(byte: u8) -> Bool { '0' <= byte <= '9' or byte == '-' }

proof fn date_is_plain(date: Date) {
  claim every byte in time.date_text(date) { is_date_byte(byte) }
  claim time.date_text(date).size == 10 and time.parsed_date(time.date_text(date)) == some(date)

  time.date_text_round_trip(date, [])
}

spec fn is_word(text: [u8]) -> Bool {
  text.size > 0 and every byte in text { 'a' <= byte <= 'z' }
}

proof fn names_are_words(question: Question, reply: Reply) {
  claim is_word(question.name) and is_word(reply.name)
}

proof fn answer_has_parts(answer: Answer) {
  spec name = answer.question.name.bytes
  spec word = answer.reply.name.bytes
  spec value = value_text(answer)
  claim answer_text(answer).cut('=').0 == name and answer_text(answer).cut('=').1 == some(value)
  claim name.trim() == name and value.trim() == value and not value.has('=')
  claim value.cut(' ').0 == word
  claim if answer.date is some(date) {
    value.cut(' ').1 == some(time.date_text(date))
      and time.date_text(date).trim() == time.date_text(date)
      and time.parsed_date(time.date_text(date)) == some(date)
  } else if answer.remark.size > 0 {
    value.cut(' ').1 == some(answer.remark.bytes)
  } else {
    value.cut(' ').1 is none
  }

  names_are_words(answer.question, answer.reply)
  if answer.date is some(date) {
    date_is_plain(date)
    cut_join(word, ' ', time.date_text(date))
  }
}

proof fn remark_stays_whole(word: [u8], remark: [u8]) {
  require is_word(word),
    remark.size > 0,
    remark.trim() == remark,
    spacing.without_last_date(remark) != some([])

  spec value = word + " " + remark
  claim parts_of(value) == value.cut(' ')

  if spacing.without_last_date(value) is some(lead) {
    start = remark[..remark.size - 10]
    gap_ends_inside(word + " ", start)

    // The gap doesn't reach back to the word, so some of the remark comes before the date.
    prove lead == word + " " + spacing.without_last_gap(start)
    cut_join(word, ' ', spacing.without_last_gap(start))
  }
}

proof fn gap_ends_inside(start: [u8], end: [u8]) {
  require start.ends_with(" "), spacing.without_last_gap(end).size > 0
  decreases end.size

  claim spacing.without_last_gap(start + end) == start + spacing.without_last_gap(end)

  if spacing.without_last_gap(end) != end {
    width = if end.ends_with("\u{a0}") { 2 } else { 1 }
    gap_ends_inside(start, end[..end.size - width])
  }
}

proof fn value_is_cut_at_its_space(answer: Answer) {
  claim parts_of(value_text(answer)) == value_text(answer).cut(' ')

  word = answer.reply.name.bytes
  answer_has_parts(answer)
  names_are_words(answer.question, answer.reply)
  if answer.date is some(date) {
    prove value_text(answer)[..word.size + 1] == word + " "
    prove value_text(answer)[word.size + 1..] == time.date_text(date)
    gap_is_dropped(word, " ")
  } else if answer.remark.size > 0 {
    remark_stays_whole(word, answer.remark)
  }
}

proof fn answer_is_one_field(answer: Answer) { claim is_field(answer_text(answer)) }

spec fn record_fields(child: Name, trip: Name, answers: [Answer]) -> [[u8]] {
  ["v3".bytes, child.bytes, trip.bytes] + answers.map(answer => answer_text(answer))
}

proof fn record_is_joined(child: Name, trip: Name, answers: [Answer]) {
  decreases answers.size

  spec fields = record_fields(child, trip, answers)
  claim every field in fields { is_field(field) }
  claim record_text(child, trip, answers) == joined_fields(fields)

  if answers.last() is some(last) {
    earlier = answers[..answers.size - 1]
    record_is_joined(child, trip, earlier)
    answer_is_one_field(last)
    prove fields == record_fields(child, trip, earlier) + [answer_text(last)]
  }
}

proof fn slip_has_fields(slip: Slip) {
  spec text = slip_text(slip)
  spec fields = record_fields(slip.name.child, slip.name.trip, slip.answers)
  claim are_trimmed_to(text.parts('|'), fields)
  claim is_utf8(text) and not text.has('\n') and text.size > 0 and text[0] == 'v'

  record_is_joined(slip.name.child, slip.name.trip, slip.answers)
  fields_come_apart(fields, [])
}

// ## What the grammar makes of a written file

proof fn words_are_lower_case(question: Question, reply: Reply) {
  claim lowered(question.name) == question.name and lowered(reply.name) == reply.name
}

proof fn answer_buries_nothing(answer: Answer) {
  claim not buried.is_in(answer_text(answer))

  if answer.date is some(date) {
    buried.answer_adds_none(answer.question, answer.reply, time.date_text(date))
  } else {
    buried.answer_adds_none(answer.question, answer.reply, answer.remark)
  }
}

proof fn field_reads_back(field: [u8], answer: Answer, today: Date) {
  require field.trim() == answer_text(answer)

  claim question_in(field) == some(answer.question) and is_answer(field)
  claim answer_in(field) == some(answer)
  claim refusal_for(field, 3, today) == refusal_if_future(answer, today)

  answer_has_parts(answer)
  value_is_cut_at_its_space(answer)
  answer_buries_nothing(answer)
  words_are_lower_case(answer.question, answer.reply)
}

proof fn fields_read_back(fields: [[u8]], answers: [Answer], today: Date) {
  require fields.size == answers.size
  require every index, answer in answers { fields[index].trim() == answer_text(answer) }
  decreases fields.size

  claim every field in fields { is_answer(field) }
  claim fields.filter_map(field => answer_in(field)) == answers
  claim fields.filter_map(field => refusal_for(field, 3, today))
    == answers.filter_map(answer => refusal_if_future(answer, today))

  if fields.size > 0 {
    last = fields.size - 1
    fields_read_back(fields[..last], answers[..last], today)
    field_reads_back(fields[last], answers[last], today)
  }
}

proof fn line_reads_back(slip: Slip, today: Date) {
  spec line = slip_text(slip)
  claim is_record(line) and correction_on(line, today) is none
  claim every again: Slip {
    if make_slip(fields_on(line), again, today) { is_read_back(again, slip, today) }
  }

  slip_has_fields(slip)
  prove unmarked(line) == line
  prove not is_blank_line(line)
  prove version_in(fields_on(line)[0]) == some(3)
  fields_read_back(fields_on(line)[3..], slip.answers, today)
}

proof fn slip_lines_read_back(slips: [Slip], lines: [[u8]], today: Date) {
  require lines == slips.map(slip => slip_text(slip))

  claim every line in lines { is_record(line) and correction_on(line, today) is none }
  claim lines.filter(line => is_record(line)) == lines
  claim lines.filter_map(line => correction_on(line, today)).size == 0

  prove every slip in slips {
    is_record(slip_text(slip)) and correction_on(slip_text(slip), today) is none
  } by {
    line_reads_back(slip, today)
  }
}

proof fn file_reads_back(slips: [Slip], all: [Correction<SlipName>], again: [Slip], today: Date) {
  spec lines = (file_text(slips) + corrections_text(all)).parts('\n')

  require are_slips_on(lines, again, today)

  claim again.size == slips.size
  claim every index, slip in slips { is_read_back(again[index], slip, today) }
  claim if every correction in all { not is_from_the_future(correction, today) } {
    lines.filter_map(line => correction_on(line, today)) == all
      and every line in lines { not is_broken(line, today) }
  }

  first = slips.map(slip => slip_text(slip))
  rest = corrections_text(all).parts('\n')
  prove every slip in slips { not slip_text(slip).has('\n') } by { slip_has_fields(slip) }
  lines_come_apart(first, corrections_text(all))
  prove lines == first + rest
  slip_lines_read_back(slips, first, today)
  corrections_read_back(all, today)
  prove lines.filter(line => is_record(line)) == first
  prove every index, slip in slips { is_read_back(again[index], slip, today) } by {
    line_reads_back(slip, today)
  }
}
