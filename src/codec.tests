import ./consent
import ./testing/fixtures { has_broken_record, slip_of, swimming, today }

fn undated(reply: Reply, remark: Str) -> Answer {
  Answer { question: :swimming, reply, date: none, remark }
}

// A fault, without the text that it's in.
type Cause = broken(Damage) | flawed(Flaw)

fn causes(contents: Contents) -> List<(Int, Cause)> {
  contents.problems.map(problem => match problem.fault {
    :broken(part) => (problem.line_number, Cause.broken(part.damage))
    :flawed(flawed) => (problem.line_number, Cause.flawed(flawed.flaw))
  })
}

test "spacing, case, blank lines, CR LF and byte order marks are all accepted" {
  text = each(
    "v2 | Ada | Zoo | swimming=yes 2027-01-06",
    "\n \nv3|Ada|Zoo|Swimming = YES  2027-01-06\n\n",
    "\u{feff}v2 | Ada | Zoo | swimming=yes 2027-01-06\r\n\u{feff}\r\n",
  )

  slip = slip_of("Ada", "Zoo", [swimming(:yes, "2027-01-06")])
  expect read(text, today) == Contents { slips: [slip] }
}

test "each version can consent only to its own questions" {
  (version, asked) = each(("v1", 2), ("v2", 3), ("v3", 5))
  for index, name in ["travel", "emergency", "swimming", "photos", "overnight"] {
    contents = read("{version} | Ada | Zoo | {name}=yes 2026-09-01", today)
    question = Question.from_name(name) else panic("{name} is a question")
    expect consent.is_allowed(contents.slips[0].answers, question) == (index < asked)
    expect contents.problems.is_empty() == (index < asked)
  }
}

fn expect_flaw(version: Str, value: Str, flaw: Flaw, answers: [Answer]) {
  contents = read("\n{version} | Ada | Zoo | swimming={value}", today)
  expect causes(contents) == [(2, :flawed(flaw))]
  expect contents.slips == [slip_of("Ada", "Zoo", answers)]
}

test "a flawed answer is reported, and becomes a refusal" {
  expect_flaw("v2", "yse 2026-09-01", :unknown_reply, [swimming(:unreadable, "2026-09-01")])
  expect_flaw("v2", "", :no_date, [undated(:unreadable, "")])
  for value in ["yes", "yes 2026-02-30", "yes 2026-09-01 if shallow", "maybe", "2026-09-01"] {
    expect_flaw("v2", value, :no_date, [undated(:unreadable, "({value})")])
  }

  expect_flaw("v2", "withdrawn 5 Oct", :no_date, [undated(:withdrawn, "5 Oct")])
  expect_flaw("v2", "withdrawn 2027-01-07", :future_date, [swimming(:withdrawn, "2027-01-07")])
  expect_flaw("v1", "withdrawn 2026-09-01", :not_in_version, [swimming(:withdrawn, "2026-09-01")])
  expect_flaw("v2", "yes 2027-01-07", :future_date, [
    swimming(:yes, "2027-01-07"),
    swimming(:unreadable, "2027-01-07"),
  ])
}

fn expect_damage(line: [u8], damage: Damage) {
  contents = read(concat(["v1 | Ben | Zoo\n", line, "\nv1 | Cy | Zoo"]), today)
  expect causes(contents) == [(2, :broken(damage))]
  expect contents.slips.map(slip => slip.name.child) == ["Ben", "Cy"]
}

test "a broken record is reported, and the lines around it are still read" {
  expect_damage(concat(["v2 | Zo", [0xeb], " | Zoo"]), :not_utf8)
  expect_damage("v4 | Ada | Zoo", :bad_version)
  expect_damage("Ada | Zoo | swimming=no 2026-09-01", :bad_version)
  expect_damage("swimming=withdrawn 2026-09-01", :too_short)
  expect_damage("v2 |  | Zoo", :bad_name)
  expect_damage("v2 | \u{a0} | Zoo | swimming=withdrawn 2026-09-01", :bad_name)
  expect_damage("v2 | Ada | \u{200b} \u{ad} | swimming=withdrawn 2026-09-01", :bad_name)
  expect_damage("v2 | Ada | swimming=withdrawn 2026-09-01", :bad_name)
  expect_damage("v2 | Ada | Zoo | swiming=withdrawn 2026-09-01", :unknown_question)
  expect_damage("v2 | Ada | Zoo | swimming withdrawn 2026-09-01", :bad_field)
  expect_damage("v2 | Ada | Zoo | travel=yes 2026-09-01 swimming=no 2026-09-01", :bad_field)
  expect_damage("v2 | Ada | Zoo | travel=yes 2026-09-01v2 | Di | Zoo", :bad_field)
  expect_damage("v2 | Ada | Zoo swimming withdrawn 2026-09-01", :buried_refusal)
  expect_damage("v2 | Ada | Zoo | travel=yes 2026-09-01 swimming no", :buried_refusal)
  expect_damage("v2 | Ada | Zoo\rv2 | Di | Zoo | travel=yes 2026-09-01", :bad_field)
}

test "a field that's broken for another reason too keeps that reason, and the first field counts" {
  expect_damage("v2 | Ada Zoo swimming no", :too_short)
  expect_damage("v2 swimming no | Ada | Zoo", :bad_version)
  expect_damage("v2 | Ada | Zoo swimming no travel=yes 2026-09-01", :bad_name)
  expect_damage("v2 | Ada | Zoo | swimming no travel=yes 2026-09-01", :unknown_question)
  expect_damage("v2 | Ada | Zoo | travel=yes swimming no photos=no", :bad_field)
  expect_damage("v2 | Ada swimming no | Zoo | trvel=no 2026-09-01", :buried_refusal)
}

test "a withdrawal with any one byte damaged before its date still stops an older yes" {
  withdrawal = "swimming=withdrawn 2026-10-05"
  for at in 0..withdrawal.size - "2026-10-05".size {
    for byte in 0..=255 {
      var damaged = copy withdrawal.bytes
      damaged[at] = u8(byte)
      contents = read(concat(["v2 | Ada | Zoo | swimming=yes 2026-09-01 | ", damaged]), today)
      expect has_broken_record(contents)
        or not consent.is_allowed(contents.slips[0].answers, :swimming)
    }
  }
}

test "every line of any file is blank, read or reported as broken" (file: List<u8>) {
  contents = read(file, today)
  broken_count = contents.problems.count(problem => problem.fault is :broken(_))
  lines =
    file.split('\n').filter(line => not (line.strip_prefix("\u{feff}") else line).trim().is_empty())
  expect contents.slips.size + contents.corrections.size + broken_count == lines.size
}

test "an old record is written in the newest version, with no answer made up" {
  contents = read("v1|Ada|Zoo|travel=Yes 2026-09-01|emergency=withdrawn ?\nv2|Ben|Zoo", today)
  expect write(contents.slips, [])
    == "v3 | Ada | Zoo | travel=yes 2026-09-01 | emergency=withdrawn ?\nv3 | Ben | Zoo\n".bytes
}

test "any slips read back as they were written" (slips: List<Slip>) {
  expect read(write(slips, []), Date { year: 9999, month: 12, day: 31 }).slips == slips
}

test "a misdated yes, once it's been written, doesn't come into force when its day arrives" {
  text = "v2 | Ada | Zoo | swimming=yes 2027-02-01 | swimming=withdrawn 2027-01-05"
  later = read(write(read(text, today).slips, []), Date { year: 2027, month: 3, day: 1 })
  expect not consent.is_allowed(later.slips[0].answers, :swimming)
}

test "a join needs two slips, each with a child and a trip" {
  expect_damage("same", :bad_same)
  expect_damage("same | Ada | Zoo | Ida", :bad_same)
  expect_damage("same | Ada | Zoo | Ida | Zoo | swimming=withdrawn 2026-10-05", :bad_same)
  expect_damage("same | Ada | Zoo | Ida | Zoo\rsame | Al | Zoo | Cy | Zoo", :bad_same)
  expect_damage("same | Ada | Zoo |  | Zoo", :bad_name)
  expect_damage("same | Ada | Zoo | Ida | swimming=withdrawn 2026-10-05", :bad_name)
  expect_damage("same | Ada | Zoo | Ida | Zoo swimming withdrawn", :buried_refusal)
  expect_damage("Same | Ada | Zoo | Ida | Zoo", :bad_version)
}

fn redate_line(value: Str, date: Str) -> Text { "redate | Ada | Zoo | swimming={value} | {date}" }

test "a redate may quote a yes from a later day, or an answer with no readable date" {
  (value, answer) = each(
    ("yes 2027-01-07", swimming(:yes, "2027-01-07")),
    ("yes 1/9/2026", undated(:unreadable, "(yes 1/9/2026)")),
    ("unreadable (yes 1/9/2026)", undated(:unreadable, "(yes 1/9/2026)")),
    ("Withdrawn  5 Oct", undated(:withdrawn, "5 Oct")),
    ("no 0", undated(:no, "0")),
    ("maybe", undated(:unreadable, "(maybe)")),
    ("", undated(:unreadable, "")),
  )

  change = Change.redate(SlipName { child: "Ada", trip: "Zoo" }, Redate { answer, date: today })
  expect read(redate_line(value, "2027-01-06"), today)
    == Contents { corrections: [Correction { change }] }
}

test "any other redate is broken, and the message says why" {
  for word in ["no", "withdrawn", "unreadable", "yse"] {
    expect_damage(redate_line("{word} 2026-10-05", "2026-08-01"), :dated_refusal)
    expect_damage(redate_line("{word} 2062-10-05", "2026-10-05"), :dated_refusal)
  }

  for value in ["no", "withdrawn", "withdrawn by phone"] {
    expect_damage(redate_line(value, "2026-10-05"), :bare_refusal)
  }

  expect_damage(redate_line("yes 2026-09-01", "2026-09-01"), :not_earlier)
  expect_damage(redate_line("yes 2026-09-01", "2026-09-02"), :not_earlier)
  expect_damage(redate_line("yes 2062-09-01", "2027-01-07"), :future_new_date)
  expect_damage(redate_line("no 7 Jan", "2027-01-07"), :future_new_date)
  expect_damage(redate_line("yes", "1/9/2026"), :bad_new_date)
  expect_damage(redate_line("yes", ""), :bad_new_date)
  expect_damage(redate_line("yes, photos: no", "2026-09-01"), :buried_refusal)
  expect_damage(redate_line("yes", "2026-09-01 | photos=no 2026-09-01"), :bad_redate)
  expect_damage("redate | Ada | Zoo | swimming=yes 2026-09-01", :bad_redate)
  expect_damage("redate | Ada | Zoo | swiming=yes | 2026-09-01", :unknown_question)
  expect_damage("redate | Ada | Zoo | swimming | 2026-09-01", :bad_field)
  expect_damage("redate |  | Zoo | swimming=yes | 2026-09-01", :bad_name)
}

test "an undo has to be followed by a join or a redate that fits the rules" {
  expect_damage("undo", :bad_undo)
  expect_damage("undo |", :bad_undo)
  expect_damage("undo | v2 | Ada | Zoo | swimming=withdrawn 2026-10-05", :bad_undo)
  expect_damage("undo | undo | same | Ada | Zoo | Ida | Zoo", :undone_undo)
  expect_damage("undo | same | Ada | Zoo", :bad_same)
  expect_damage("undo | {redate_line("withdrawn", "2026-10-05")}", :bare_refusal)
  expect_damage("undo | {redate_line("yes", "2027-01-07")}", :future_new_date)
}

table Space | text: Str {
  plain     | " "
  tab       | "\t"
  no_break  | "\u{a0}"
}

type Spaces = List<Space> where 1 <= it.size <= 4

test "any spaces before a date read as one, in a record, a redate or an undo" (spaces: Spaces) {
  gap = spaces.map(space => space.text).join("")
  for word in ["yes", "No", "withdrawn", "unreadable", "withdrawn.", "voilà", "yes\tno"] {
    for date in ["2026-10-05", "2062-10-05"] {
      redate = redate_line("{word}_{date}", "2026-08-01")
      for line in ["v2 | Ada | Zoo | swimming={word}_{date}", redate, "undo | {redate}"] {
        (found, plain) = (read(line.replace("_", gap), today), read(line.replace("_", " "), today))
        expect found.slips == plain.slips and found.corrections == plain.corrections
        expect causes(found) == causes(plain)
      }
    }
  }
}

test "a tab or a no-break space anywhere else in an answer is kept as it was typed" {
  gap = each("\t", "\u{a0}")
  for value in [
    "withdrawn{gap}5 Oct",
    "yes{gap}2026-02-30",
    "yes{gap}2026-09-01 if shallow",
    "yes please{gap}2026-09-01",
    "yes{gap}2026-09-01\u{a0}",
    "\u{a0}{gap}2026-09-01",
  ] {
    expect_flaw("v2", value, :no_date, [undated(:unreadable, "({value})")])
  }

  // An earlier release merged `withdrawn{gap}2026-10-05` as this.
  remark = "(withdrawn{gap}2026-10-05)"
  expect_flaw("v2", "unreadable {remark}", :no_date, [undated(:unreadable, remark)])
  expect_flaw("v2", "yes{gap}no 2026-09-01", :unknown_reply, [swimming(:unreadable, "2026-09-01")])
}

test "no other kind of space separates a word from its date" {
  value = "yes{each("", "\r", "\u{b}", "\u{c}", "\u{2003}", "\u{202f}")}2026-09-01"
  expect_flaw("v2", value, :no_date, [undated(:unreadable, "({value})")])
}

// Otherwise it would be merged without its CR, and only then have a date.
expect read("v2 | Ada | Zoo | swimming=no \r\u{a0}2026-10-05", today).slips[0].answers
  == [swimming(:no, "2026-10-05")]
