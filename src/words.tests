import ./codec
import ./consent
import ./intake { Intake }
import ./slips { SlipId }
import ./testing/fixtures { has_broken_record, today }

// A refusal's word, and what may be on either side of it. `fits` says whether that part is as it
// has to be for a refusal.
pub table Edge | text: Str   | fits: Bool {
  nothing      | ""          | true
  space        | " "         | true
  bracket      | "("         | true
  digit        | "2"         | true
  dash         | "\u{2014}"  | true
  emoji        | "\u{1f3ca}" | true
  letter       | "x"         | false
  accented     | "ë"         | false
  ideograph    | "水"        | false
  wide_letter  | "\u{10437}" | false
}

pub table Word | text: Str   | fits: Bool {
  no           | "no"        | true
  shouted      | "NO"        | true
  withdrawn    | "withdrawn" | true
  mixed        | "WithDrawn" | true
  yes          | "yes"       | false
  cut_short    | "withdraw"  | false
}

// Says whether the answer gives consent once it's redated, or none if its redate is broken.
fn allows_when_redated(value: Str) -> Bool? {
  var intake = Intake(today)
  intake.add_file("slips", "v3 | Ada | Zoo | travel={value}")
  intake.add_file("fixes", "redate | Ada | Zoo | travel={value} | 2026-09-01")
  register = intake.corrected_register([]) catch _ { return none }
  consent.is_allowed(register.answers(SlipId("Ada", "Zoo")), :travel)
}

test "an answer that mentions a refusal is redated only with a digit, and never to a yes" {
  (word, date) = (each(Word.all), each("", "1/9 "))
  for before in Edge.all {
    for after in Edge.all {
      text = "{date}{before.text}{word.text}{after.text}"
      is_mentioned = word.fits and before.fits and after.fits
      is_bare = is_mentioned and date == "" and before != :digit and after != :digit
      for (value, is_yes) in [
        ("yes {text}", true),
        ("unreadable (yes {text.trim_end()})", true),
        ("?{text}", false),
        ("unreadable {text}", false),
      ] {
        expect allows_when_redated(value)
          == if is_bare { none } else { some(is_yes and not is_mentioned) }
        undo = "undo | redate | Ada | Zoo | travel={value} | 2026-09-01"
        expect has_broken_record(codec.read(undo, today)) == is_bare
      }
    }
  }
}
