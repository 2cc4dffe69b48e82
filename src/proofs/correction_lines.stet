// The lemmas that say that a written correction reads back.
part of codec

spec fn change_fields(change: Change<SlipName>) -> [[u8]] {
  match change {
    :same(one, other) => [
      "same".bytes,
      one.child.bytes,
      one.trip.bytes,
      other.child.bytes,
      other.trip.bytes,
    ]
    :redate(slip, Redate { answer, date }) => [
      "redate".bytes,
      slip.child.bytes,
      slip.trip.bytes,
      answer_text(answer),
      time.date_text(date),
    ]
  }
}

spec fn correction_fields(correction: Correction<SlipName>) -> [[u8]] {
  if correction.is_undo {
    ["undo".bytes] + change_fields(correction.change)
  } else {
    change_fields(correction.change)
  }
}

proof fn change_is_joined(change: Change<SlipName>) {
  spec fields = change_fields(change)
  claim fields.size == 5 and every field in fields { is_field(field) }
  claim change_text(change) == joined_fields(fields)

  if change is :redate(_, Redate { answer, date }) {
    answer_is_one_field(answer)
    date_is_plain(date)
    prove is_field(time.date_text(date))
  }

  prove joined_fields(fields)
      == fields[0]
        + " | "
        + fields[1]
        + " | "
        + fields[2]
        + " | "
        + fields[3]
        + " | "
        + fields[4] by {
    unfold joined_fields(fields) 5
  }
}

proof fn correction_has_fields(correction: Correction<SlipName>) {
  spec text = correction_text(correction)
  claim are_trimmed_to(text.parts('|'), correction_fields(correction))
  claim is_utf8(text) and not text.has('\n') and text.size > 0 and text[0] is 'r' | 's' | 'u'

  change_is_joined(correction.change)
  field_in_front("undo", change_fields(correction.change))
  fields_come_apart(correction_fields(correction), [])
}

proof fn name_reads_back(child: [u8], trip: [u8], slip: SlipName) {
  require child.trim() == slip.child, trip.trim() == slip.trip

  claim slip_named(child, trip) == some(slip)
}

proof fn redate_reads_back(quote: [u8], new_date: [u8], redate: Redate, today: Date) {
  require quote.trim() == answer_text(redate.answer), new_date.trim() == time.date_text(redate.date)
  require redate.date <= today

  claim redate_in(quote, new_date, today) == some(redate)

  field_reads_back(quote, redate.answer, today)
  date_is_plain(redate.date)
}

proof fn change_reads_back(parts: [[u8]], change: Change<SlipName>, today: Date) {
  require are_trimmed_to(parts, change_fields(change))
  require not is_from_the_future(Correction { change }, today)

  claim change_in(parts, today) == some(change)

  match change {
    :same(one, other) => {
      name_reads_back(parts[1], parts[2], one)
      name_reads_back(parts[3], parts[4], other)
    }
    :redate(slip, redate) => {
      name_reads_back(parts[1], parts[2], slip)
      redate_reads_back(parts[3], parts[4], redate, today)
    }
  }
}

proof fn correction_reads_back(correction: Correction<SlipName>, today: Date) {
  spec line = correction_text(correction)
  claim not is_record(line)
  claim is_from_the_future(correction, today) or correction_on(line, today) == some(correction)

  correction_has_fields(correction)
  parts = fields_on(line)
  prove parts[0].trim() == correction_fields(correction)[0]
  if not is_from_the_future(correction, today) {
    change_reads_back(if correction.is_undo { parts[1..] } else { parts }, correction.change, today)
  }
}

proof fn correction_lines_read_back(all: [Correction<SlipName>], lines: [[u8]], today: Date) {
  require lines.size == all.size
  require every index, correction in all { correction_on(lines[index], today) == some(correction) }
  decreases all.size

  claim lines.filter_map(line => correction_on(line, today)) == all

  if all.size > 0 {
    correction_lines_read_back(all[..all.size - 1], lines[..all.size - 1], today)
  }
}

proof fn corrections_read_back(all: [Correction<SlipName>], today: Date) {
  spec lines = corrections_text(all).parts('\n')
  claim lines.filter(line => is_record(line)).size == 0
  claim if every correction in all { not is_from_the_future(correction, today) } {
    lines.filter_map(line => correction_on(line, today)) == all
      and every line in lines { not is_broken(line, today) }
  }

  written = all.map(correction => correction_text(correction))
  prove every correction in all { not correction_text(correction).has('\n') } by {
    correction_has_fields(correction)
  }

  lines_come_apart(written, [])
  prove lines == written + ["".bytes]
  prove is_blank_line("")
  prove every correction in all {
    not is_record(correction_text(correction))
      and (is_from_the_future(correction, today)
        or correction_on(correction_text(correction), today) == some(correction))
  } by {
    correction_reads_back(correction, today)
  }

  prove every line in lines { not is_record(line) }
  if every correction in all { not is_from_the_future(correction, today) } {
    correction_lines_read_back(all, written, today)
  }
}
