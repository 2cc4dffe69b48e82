// The lemmas behind `reads_back`. Each shows how the reader's cuts fall in what the writer wrote.
part of codec

spec fn are_lines_of(lines: [[u8]], slips: [Slip]) -> Bool {
  lines.size == slips.size + 1
    and lines[slips.size].size == 0
    and every index, slip in slips { lines[index] == slip_text(slip) }
}

spec fn are_fields_of(fields: [[u8]], child: Name, trip: Name, answers: [Answer]) -> Bool {
  fields.size == answers.size + 3
    and fields[0].trim() == "v3"
    and fields[1].trim() == child
    and fields[2].trim() == trip
    and every index, answer in answers { fields[index + 3].trim() == answer_text(answer) }
}

spec fn is_date_byte(byte: u8) -> Bool { '0' <= byte <= '9' or byte == '-' }

proof fn date_is_plain(date: Date) {
  claim every byte in time.date_text(date) { is_date_byte(byte) }
  claim time.date_text(date).size == 10 and time.parsed_date(time.date_text(date)) == some(date)

  time.date_text_round_trip(date, [])
}

spec fn is_word(text: [u8]) -> Bool {
  text.size > 0 and every byte in text { 'a' <= byte <= 'z' }
}

proof fn names_are_words(question: Question, reply: Reply) {
  claim is_word(question.name) and is_word(reply.name)
}

proof fn answer_has_parts(answer: Answer) {
  spec name = answer.question.name.bytes
  spec word = answer.reply.name.bytes
  spec value = value_text(answer)
  claim answer_text(answer).cut('=').0 == name and answer_text(answer).cut('=').1 == some(value)
  claim name.trim() == name and value.trim() == value and not value.has('=')
  claim value.cut(' ').0 == word
  claim if answer.date is some(date) {
    value.cut(' ').1 == some(time.date_text(date))
      and time.date_text(date).trim() == time.date_text(date)
      and time.parsed_date(time.date_text(date)) == some(date)
  } else {
    value.cut(' ').1 is none
  }

  names_are_words(answer.question, answer.reply)
  if answer.date is some(date) {
    date_is_plain(date)
    cut_join(word, ' ', time.date_text(date))
  }
}

proof fn answer_is_one_field(answer: Answer) {
  spec text = answer_text(answer)
  claim text.size > 0 and text.trim() == text and is_utf8(text)
  claim not text.has('|') and not text.has('\n')
}

proof fn padding_is_trimmed(text: [u8], padding: [u8]) {
  require text.size > 0, text.trim() == text, padding == [] or padding == " "

  claim (" ".bytes + text + padding).trim() == text
}

// `padding` is the space that comes before a further field's |.
proof fn record_has_fields(child: Name, trip: Name, answers: [Answer], padding: [u8]) {
  require padding == [] or padding == " "
  decreases answers.size

  claim are_fields_of(
    (record_text(child, trip, answers) + padding).parts('|'),
    child,
    trip,
    answers,
  )

  if answers.last() is some(last) {
    earlier = answers[..answers.size - 1]
    start = record_text(child, trip, earlier) + " "
    field = " ".bytes + answer_text(last) + padding
    record_has_fields(child, trip, earlier, " ")
    answer_is_one_field(last)
    padding_is_trimmed(answer_text(last), padding)
    prove record_text(child, trip, answers) + padding == start + ['|'] + field
    parts_join(start, '|', field)
  } else {
    child_field = " ".bytes + child + " "
    trip_field = " ".bytes + trip + padding
    padding_is_trimmed(child, " ")
    padding_is_trimmed(trip, padding)
    prove record_text(child, trip, answers) + padding
      == "v3 ".bytes + ['|'] + (child_field + ['|'] + trip_field)
    parts_join("v3 ", '|', child_field + ['|'] + trip_field)
    parts_join(child_field, '|', trip_field)
  }
}

proof fn record_is_one_line(child: Name, trip: Name, answers: [Answer]) {
  decreases answers.size

  spec text = record_text(child, trip, answers)
  claim is_utf8(text) and not text.has('\n') and text.size > 0 and text[0] == 'v'

  if answers.last() is some(last) {
    record_is_one_line(child, trip, answers[..answers.size - 1])
    answer_is_one_field(last)
  }
}

proof fn file_has_lines(slips: [Slip]) {
  decreases slips.size

  claim are_lines_of(file_text(slips).parts('\n'), slips)

  lines_before(slips, [])
}

proof fn lines_before(slips: [Slip], rest: [u8]) {
  decreases slips.size

  claim (file_text(slips) + rest).parts('\n')
    == slips.map(slip => slip_text(slip)) + rest.parts('\n')

  if slips.last() is some(last) {
    earlier = slips[..slips.size - 1]
    record_is_one_line(last.child, last.trip, last.answers)
    lines_before(earlier, slip_text(last) + ['\n'] + rest)
  }
}
