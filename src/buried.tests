import ./codec
import ./consent { Question }
import ./groups
import ./testing/fixtures { has_broken_record, today }
import ./words { Edge, Word }

// What may come between a question's name and the word. `fits` says whether it makes a refusal.
table Gap | text: Str | fits: Bool {
  space   | " "       | true
  tab     | "\t"      | true
  colon   | ":"       | true
  hyphen  | "-"       | true
  several | " :\t-- " | true
  nothing | ""        | false
  comma   | ", "      | false
  number  | " 2 "     | false
}

fn is_malformed(line: Str) -> Bool {
  _ = groups.read("groups", line) catch _ { return true }
  false
}

// Tries the text in each kind of field. What's accepted has to be accepted again after a merge.
fn expect_refusal(text: Str, is_refusal: Bool) {
  for line in [
    "v3 | {text} | Zoo",
    "v3 | Ada | {text} | travel=yes 2026-09-01",
    "v3 | Ada | Zoo | travel={text}",
    "v3 | Ada | Zoo | travel=no {text}",
    "v3 | Ada | Zoo | travel=yes 2026-09-01 {text} | photos=no 2026-09-01",
  ] {
    expect has_broken_record(codec.read(line, today)) == is_refusal
    slips = codec.read(line, today).slips
    expect codec.read(codec.write(slips, []), today).slips == slips
  }

  for line in ["{text} | Ms Hale | Ada", "Zoo | {text} | Ada", "Zoo | Ms Hale | Ada | {text}"] {
    expect is_malformed(line) == is_refusal
  }
}

test "any question, gap and refusal breaks the field that it's in" {
  for question in Question.all {
    for name in [question.name.lower_ascii(), question.name.upper_ascii()] {
      for gap in Gap.all {
        for word in Word.all {
          expect_refusal("{name}{gap.text}{word.text}", gap.fits and word.fits)
        }
      }
    }
  }
}

test "only a letter on either side keeps it from being a refusal" (question: Question, word: Word) {
  for before in Edge.all {
    for after in Edge.all {
      text = "{before.text}{question.name} {word.text}{after.text}"
      expect_refusal(text, before.fits and word.fits and after.fits)
    }
  }
}

test "a refusal is found after any number of near misses" {
  expect_refusal("Timetravel no, travel north, travel travel no", true)
  expect_refusal("Timetravel no, travel north, no travel", false)
}
