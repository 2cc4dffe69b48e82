// What can be wrong in a slip file, and the words that report it.
import ./consent { Answer }
import ./slips { SlipName }

// Why a whole record can't be used. It could be hiding anybody's withdrawal.
pub table Damage   | message: Str {
  not_utf8         | "isn't UTF-8 text"
  bad_version      | "isn't a format version: expected v1, v2 or v3"
  too_short        | "doesn't begin with VERSION | CHILD | TRIP"
  bad_name         | "isn't a name: a name can't be blank or have = in it"
  bad_field        | "isn't one answer: expected QUESTION=ANSWER DATE"
  unknown_question | "doesn't name a known question"
  buried_refusal   | "has a refusal without its ="
  bad_same         | "doesn't have the form same | CHILD | TRIP | CHILD | TRIP"
  bad_redate       | "doesn't have the form redate | CHILD | TRIP | QUESTION=ANSWER | DATE"
  bad_new_date     | "isn't a readable new date (YYYY-MM-DD)"
  future_new_date  | "can't be a new date: it's in the future"
  dated_refusal    | "can't be redated: it has a readable date, and isn't a yes"
  not_earlier      | "can't be redated: a yes with a date can only move to an earlier day"
  bare_refusal     | "can't be redated: with no digit after its word, it can't be told from a new refusal"
  bad_undo         | "doesn't have a same or a redate after its undo"
  undone_undo      | "undoes an undo, and an undo can't be undone"
}

// What's wrong with one answer, which then counts as a refusal.
pub table Flaw   | message: Str {
  no_date        | "has no readable date (YYYY-MM-DD), so it counts as no until it's mended"
  unknown_reply  | "isn't yes, no or withdrawn, so it counts as no"
  future_date    | "is dated in the future, so it counts as no"
  not_in_version | "isn't asked in this record's version, so it counts as no"
}

// In both of these, `text` is the part of the line that's at fault.
pub data DamagedPart { text: Text, damage: Damage }

// `slip` and `answer` are what a redate has to match, to cover it.
pub data FlawedAnswer { text: Text, flaw: Flaw, slip: SlipName, answer: Answer }

pub type Fault = broken(DamagedPart) | flawed(FlawedAnswer)
pub data Problem { line_number: Int, fault: Fault }

pub fn Problem.message(self) -> Text {
  match @fault {
    :broken(part) => "broken record: \"{part.text}\" {part.damage.message}"
    :flawed(flawed) => "\"{flawed.text}\" {flawed.flaw.message}"
  }
}
