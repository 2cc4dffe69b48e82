// Reading and writing the records that correct the others:
//
//     same | Ada Biron | Lakes | Ada Byron | Lakes
part of codec

// ## What they look like in a written file

spec fn name_text(slip: SlipName) -> [u8] { slip.child.bytes + " | " + slip.trip }

spec fn change_text(change: Change<SlipName>) -> [u8] {
  match change {
    :same(one, other) => "same | ".bytes + name_text(one) + " | " + name_text(other)
  }
}

spec fn correction_text(correction: Correction<SlipName>) -> [u8] { change_text(correction.change) }

spec fn corrections_text(all: [Correction<SlipName>]) -> [u8] {
  last = all.last() else return []
  corrections_text(all[..all.size - 1]) + correction_text(last) + "\n"
}

// ## Reading

fn is_correction(text: Str) -> Bool { text.cut('|').0.trim() is "same" }

fn read_correction(text: Str) -> Correction<SlipName> {
  claim succeeds == (correction_in(text.parts('|')) is not none)
  claim if succeeds { correction_in(text.parts('|')) == some(result) }
  claim if fails fault { fault.cause is :broken(_) }

  Correction { change: read_change(text, text.split('|').list()) }
}

// `text` is the whole line, for a message.
fn read_change(text: Str, fields: [Str]) -> Change<SlipName> {
  if fields.size != 5 { fail broken(text, :bad_same) }
  :same(read_slip_name(fields[1], fields[2]), read_slip_name(fields[3], fields[4]))
}

fn read_slip_name(child: Str, trip: Str) -> SlipName {
  SlipName { child: read_name(child), trip: read_name(trip) }
}

// ## Writing

fn write_correction(correction: Correction<SlipName>) -> Text {
  claim result == correction_text(correction)

  match correction.change {
    :same(one, other) => "same | {one.child} | {one.trip} | {other.child} | {other.trip}"
  }
}
