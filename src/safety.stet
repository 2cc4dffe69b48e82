// The harm that no slip file may cause, however it's typed: a yes that's made up, a date that
// spacing hides, a refusal that's redated away, and a refusal that's overlooked.
part of codec

spec fn is_about(line: [u8], slip: Slip) -> Bool {
  fields = fields_on(line)
  fields.size >= 3 and fields[1].trim() == slip.name.child and fields[2].trim() == slip.name.trip
}

// ## No yes is made up

// The line says yes to the question, on that date, in a version that asks it.
spec fn has_written_yes(line: [u8], question: Question, date: Date) -> Bool {
  fields = fields_on(line)
  version_in(fields[0]) is some(version) and is_asked(question, version) and any field in fields {
    question_in(field) == some(question)
      and word_in(field) == "yes"
      and date_in(field) == some(date)
  }
}

// A yes either comes with a refusal on the same day, or was properly written for that child and
// trip, and dated today or earlier.
pub proof fn no_yes_is_made_up(file: List<u8>, today: Date, slip: Slip, answer: Answer) {
  require read(file, today).slips.has(slip), slip.answers.has(answer), answer.reply == :yes

  claim is_overruled(answer, slip.answers)
    or (answer.date is some(date) and date <= today and any line in file.parts('\n') {
      is_about(line, slip) and has_written_yes(line, answer.question, date)
    })

  prove every line in file.parts('\n') {
    if make_slip(fields_on(line), slip, today) and not is_overruled(answer, slip.answers) {
      answer.date is some(date)
        and date <= today
        and is_about(line, slip)
        and has_written_yes(line, answer.question, date)
    }
  } by {
    yes_has_a_field(line, slip, answer, today)
  }
}

pub proof fn no_future_yes_stands(file: List<u8>, today: Date) {
  claim every slip in read(file, today).slips {
    consent.overrules_every_future_yes(slip.answers, today)
  }

  prove every slip in read(file, today).slips {
    consent.overrules_every_future_yes(slip.answers, today)
  } by {
    prove every answer in slip.answers {
      if is_future_yes(answer, today) { is_overruled(answer, slip.answers) }
    } by {
      no_yes_is_made_up(file, today, slip, answer)
    }
  }
}

// ## No spacing hides a date

spec fn is_all_spaces(text: [u8]) -> Bool {
  if text.ends_with(" ") or text.ends_with("\t") { return is_all_spaces(text[..text.size - 1]) }
  if text.ends_with("\u{a0}") { return is_all_spaces(text[..text.size - 2]) }
  text.size == 0
}

// A dated answer has the same word and date, whichever spaces come between them.
pub proof fn no_spacing_hides_a_date(field: [u8], word: [u8], spaces: [u8], date: Date) {
  require value_in(field) == word + spaces + time.date_text(date)
  require word.size > 0, not (word.has(' ') or word.ends_with("\t") or word.ends_with("\u{a0}"))
  require spaces.size > 0, is_all_spaces(spaces)

  claim word_in(field) == lowered(word) and date_in(field) == some(date)

  date_is_plain(date)
  gap_is_dropped(word, spaces)
  prove value_in(field)[..word.size + spaces.size] == word + spaces
  prove value_in(field)[word.size + spaces.size..] == time.date_text(date)
  prove spacing.without_last_date(value_in(field)) == some(word)
}

// ## No redate does away with a refusal, or gives a date in the future

spec fn is_undated_with_refusal_word(field: [u8]) -> Bool {
  date_in(field) is none and words.is_refusal_word_in(value_in(field))
}

// Wherever a refusal's word is in an undated answer, no redate makes a yes of it. Nor is it redated
// at all unless it has a digit, to tell it from the next refusal.
pub proof fn no_refusal_is_redated_away(field: List<u8>, redate: Redate) {
  require answer_in(field) == some(redate.answer), consent.is_remark(remark_in(field))
  require is_undated_with_refusal_word(field)

  claim not redates.is_yes(redate.answer)
  claim any byte in value_in(field) { byte is '0'..='9' }

  refusal_word_is_kept(field)
}

// A redate can only make a yes of an answer that was typed as one. A field whose word is
// `unreadable` is how a merge wrote some other field, and reads back as that did.
pub proof fn only_a_yes_is_redated_to_yes(field: List<u8>, answer: Answer) {
  require answer_in(field) == some(answer), consent.is_remark(remark_in(field))
  require word_in(field) != "unreadable"

  claim redates.is_yes(answer)
    == (word_in(field) == "yes" and not is_undated_with_refusal_word(field))

  words.brackets_change_no_word(value_in(field))
}

pub proof fn no_future_date_is_given(file: List<u8>, today: Date) {
  claim every correction in read(file, today).corrections {
    not is_from_the_future(correction, today)
  }
}

// ## No refusal is overlooked

pub spec fn is_stopped(problems: [Problem]) -> Bool {
  any problem in problems { problem.fault is :broken(_) }
}

// The line is a redate, or the undo of one, of an answer to the question that has no readable date.
spec fn quotes_undated(line: [u8], question: Question, today: Date) -> Bool {
  correction_on(line, today) is some(correction)
    and correction.change is :redate(_, redate)
    and redate.answer.question == question
    and redate.answer.date is none
}

// Any word but yes is a refusal, on the date that's written, or else the file has a broken record.
// A redate may only quote one if it has no readable date.
pub proof fn no_refusal_is_overlooked(
  file: List<u8>,
  today: Date,
  line: [u8],
  field: [u8],
  question: Question,
) {
  require file.parts('\n').has(line), fields_on(line).has(field)
  require question_in(field) == some(question), word_in(field) != "yes"

  spec contents = read(file, today)
  spec is_quoted = quotes_undated(line, question, today) and date_in(field) is none
  claim is_stopped(contents.problems) or is_quoted or any slip in contents.slips {
    is_about(line, slip) and any answer in slip.answers {
      answer.question == question and answer.reply != :yes and answer.date == date_in(field)
    }
  }

  answer_is_in_a_record(line, field, today)
  if is_record(line) {
    line_has_a_slip(file.parts('\n'), contents.slips, line, today)
    prove every slip in contents.slips {
      if make_slip(fields_on(line), slip, today) {
        is_about(line, slip) and answer_in(field) is some(answer) and slip.answers.has(answer)
      }
    }
  }
}

// The same, without the grammar's idea of a field, in case that's wrong: text such as
// `swimming=withdrawn` counts wherever it is on a line, and whatever is around it.
pub proof fn no_withdrawal_is_overlooked(
  file: List<u8>,
  today: Date,
  start: [u8],
  question: Question,
  end: [u8],
) {
  spec line = start + withdrawal_field(question) + end

  require file.parts('\n').has(line)

  spec contents = read(file, today)
  spec is_quoted = quotes_undated(line, question, today)
  claim is_stopped(contents.problems) or is_quoted or any slip in contents.slips {
    is_about(line, slip)
      and any answer in slip.answers { answer.question == question and answer.reply != :yes }
  }

  field = field_around(start, question, end)
  withdrawal_is_in_a_field(start, question, end)
  answer_is_in_a_record(line, field, today)
  if not is_broken(line, today) { no_refusal_is_overlooked(file, today, line, field, question) }
}

// A refusal that has lost its = stops the work, whichever field it's in.
pub proof fn no_buried_refusal_is_overlooked(file: List<u8>, today: Date, line: [u8], field: [u8]) {
  require file.parts('\n').has(line), fields_on(line).has(field), buried.is_in(field.trim())

  claim is_stopped(read(file, today).problems)

  buried_refusal_breaks_the_line(line, field, today)
}

spec fn withdrawal_field(question: Question) -> [u8] { question.name.bytes + "=withdrawn" }
