// Reading and writing the records that correct the others:
//
//     same | Ada Biron | Lakes | Ada Byron | Lakes
//     redate | Ada Byron | Lakes | swimming=yes 1/9/2026 | 2026-09-01
//     undo | same | Ada Biron | Lakes | Ada Byron | Lakes
part of codec

// ## What they look like in a written file

spec fn name_text(slip: SlipName) -> [u8] { slip.child.bytes + " | " + slip.trip }

spec fn change_text(change: Change<SlipName>) -> [u8] {
  match change {
    :same(one, other) => "same | ".bytes + name_text(one) + " | " + name_text(other)
    :redate(slip, Redate { answer, date }) => "redate | ".bytes
      + name_text(slip)
      + " | "
      + answer_text(answer)
      + " | "
      + time.date_text(date)
  }
}

spec fn correction_text(correction: Correction<SlipName>) -> [u8] {
  if correction.is_undo {
    "undo | ".bytes + change_text(correction.change)
  } else {
    change_text(correction.change)
  }
}

spec fn corrections_text(all: [Correction<SlipName>]) -> [u8] {
  joined_lines(all.map(correction => correction_text(correction)))
}

// ## Reading

fn is_correction(text: Str) -> Bool {
  claim if result { not make_a_record(text.parts('|')) }
  claim result or every today: Date { correction_in(text.parts('|'), today) is none }

  text.cut('|').0.trim() is "same" | "redate" | "undo"
}

fn read_correction(text: Str, today: Date) -> Correction<SlipName> {
  proved require not text.has('\n')

  claim succeeds == (correction_in(text.parts('|'), today) is not none)
  claim if succeeds { correction_in(text.parts('|'), today) == some(result) }

  fields = text.split('|').list()
  if fields[0].trim() != "undo" {
    return Correction { change: read_change(text, fields, today) }
  }

  if fields.size == 1 { fail broken(text, :bad_undo) }
  Correction { change: read_change(text, fields[1..], today), is_undo: true }
}

// `text` is the whole line, for a message.
fn read_change(text: Str, fields: [Str], today: Date) -> Change<SlipName> {
  proved require fields.size > 0
  proved require every field in fields { not field.has('|') and not field.has('\n') }

  claim succeeds == (change_in(fields, today) is not none)
  claim if succeeds { change_in(fields, today) == some(result) }

  match fields[0].trim() {
    "same" => {
      if fields.size != 5 { fail broken(text, :bad_same) }
      :same(read_slip_name(fields[1], fields[2]), read_slip_name(fields[3], fields[4]))
    }
    "redate" => {
      if fields.size != 5 { fail broken(text, :bad_redate) }
      :redate(read_slip_name(fields[1], fields[2]), read_redate(fields[3], fields[4], today))
    }
    "undo" => fail broken(text, :undone_undo)
    else => fail broken(text, :bad_undo)
  }
}

// The quoted answer is read as a record's is, and its flaw is what's being mended.
fn read_redate(quote: Str, new_date: Str, today: Date) -> Redate {
  proved require not quote.has('|'), not quote.has('\n')

  claim succeeds == (redate_in(quote, new_date, today) is not none)
  claim if succeeds { redate_in(quote, new_date, today) == some(result) }

  answer = read_answer(quote, newest_version, today).answer
  date = Date.parse(new_date.trim()) else fail broken(new_date, :bad_new_date)
  if date > today { fail broken(new_date, :future_new_date) }
  if redates.obstacle(answer, date) is some(damage) { fail broken(quote, damage) }
  Redate { answer, date }
}

// ## Writing

fn write_correction(correction: Correction<SlipName>) -> Text {
  claim result == correction_text(correction)

  change = write_change(correction.change)
  if correction.is_undo { "undo | {change}" } else { change }
}

fn write_change(change: Change<SlipName>) -> Text {
  claim result == change_text(change)

  match change {
    :same(one, other) => "same | {one.child} | {one.trip} | {other.child} | {other.trip}"
    :redate(slip, Redate { answer, date }) =>
      "redate | {slip.child} | {slip.trip} | {write_answer(answer)} | {date}"
  }
}
