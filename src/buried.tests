import ./codec
import ./consent { Question }
import ./groups
import ./intake { Intake }
import ./slips { SlipId }
import ./testing/fixtures { has_broken_record, today }

// Each text has a question's name, a gap and a word, with something on either side. `fits` says
// whether that part is as it has to be for a refusal.
table Edge    | text: Str   | fits: Bool {
  nothing     | ""          | true
  space       | " "         | true
  bracket     | "("         | true
  digit       | "2"         | true
  dash        | "\u{2014}"  | true
  emoji       | "\u{1f3ca}" | true
  letter      | "x"         | false
  accented    | "ë"         | false
  ideograph   | "水"        | false
  wide_letter | "\u{10437}" | false
}

table Gap | text: Str | fits: Bool {
  space   | " "       | true
  tab     | "\t"      | true
  colon   | ":"       | true
  hyphen  | "-"       | true
  several | " :\t-- " | true
  nothing | ""        | false
  comma   | ", "      | false
  number  | " 2 "     | false
}

table Word  | text: Str   | fits: Bool {
  no        | "no"        | true
  shouted   | "NO"        | true
  withdrawn | "withdrawn" | true
  mixed     | "WithDrawn" | true
  yes       | "yes"       | false
  cut_short | "withdraw"  | false
}

fn is_broken(line: Str) -> Bool { has_broken_record(codec.read(line, today)) }

fn is_malformed(line: Str) -> Bool {
  _ = groups.read("groups", line) catch _ { return true }
  false
}

// Tries the text in each kind of field. What's accepted has to be accepted again after a merge.
fn expect_refusal(text: Str, is_refusal: Bool) {
  for line in [
    "v3 | {text} | Zoo",
    "v3 | Ada | {text} | travel=yes 2026-09-01",
    "v3 | Ada | Zoo | travel={text}",
    "v3 | Ada | Zoo | travel=no {text}",
    "v3 | Ada | Zoo | travel=yes 2026-09-01 {text} | photos=no 2026-09-01",
  ] {
    expect is_broken(line) == is_refusal
    slips = codec.read(line, today).slips
    expect codec.read(codec.write(slips, []), today).slips == slips
  }

  for line in ["{text} | Ms Hale | Ada", "Zoo | {text} | Ada", "Zoo | Ms Hale | Ada | {text}"] {
    expect is_malformed(line) == is_refusal
  }
}

test "any question, gap and refusal breaks the field that it's in" {
  for question in Question.all {
    for name in [question.name.lower_ascii(), question.name.upper_ascii()] {
      for gap in Gap.all {
        for word in Word.all {
          expect_refusal("{name}{gap.text}{word.text}", gap.fits and word.fits)
        }
      }
    }
  }
}

test "only a letter on either side keeps it from being a refusal" (question: Question, word: Word) {
  for before in Edge.all {
    for after in Edge.all {
      text = "{before.text}{question.name} {word.text}{after.text}"
      expect_refusal(text, before.fits and word.fits and after.fits)
    }
  }
}

test "a refusal is found after any number of near misses" {
  expect_refusal("Timetravel no, travel north, travel travel no", true)
  expect_refusal("Timetravel no, travel north, no travel", false)
}

// Says whether the answer gives consent once it's redated, or none if its redate is broken.
fn allows_when_redated(value: Str) -> Bool? {
  var intake = Intake(today)
  intake.add_file("slips", "v3 | Ada | Zoo | travel={value}")
  intake.add_file("fixes", "redate | Ada | Zoo | travel={value} | 2026-09-01")
  register = intake.corrected_register([]) catch _ { return none }
  consent.is_allowed(register.answers(SlipId("Ada", "Zoo")), :travel)
}

test "an answer that mentions a refusal is redated only with a digit, and never to a yes" {
  (word, date) = (each(Word.all), each("", "1/9 "))
  for before in Edge.all {
    for after in Edge.all {
      text = "{date}{before.text}{word.text}{after.text}"
      is_mentioned = word.fits and before.fits and after.fits
      is_bare = is_mentioned and date == "" and before != :digit and after != :digit
      for (value, is_yes) in [
        ("yes {text}", true),
        ("unreadable (yes {text.trim_end()})", true),
        ("?{text}", false),
        ("unreadable {text}", false),
      ] {
        expect allows_when_redated(value)
          == if is_bare { none } else { some(is_yes and not is_mentioned) }
        expect is_broken("undo | redate | Ada | Zoo | travel={value} | 2026-09-01") == is_bare
      }
    }
  }
}
