import ./testing/fixtures { today }

table Token | text: Str {
  yes       | "yes"
  no        | "no"
  withdrawn | "withdrawn"
  doubt     | "unreadable"
  date      | "2020-10-05"
  slashes   | "5/10/2020"
  aside     | "(if shallow)"
  accented  | "août"
  tab       | "a\tb"
}

type Value = List<Token> where it.size <= 3

fn merged(file: [u8]) -> Text {
  var intake = Intake(today)
  intake.add_file("office", file)
  intake.merged_file().utf8_lossy()
}

// Such an answer has to be mended by hand, and the merge may be overwriting its only copy.
test "whatever was typed for an answer with no readable date survives any number of merges" (
  values: List<Value>,
) {
  undated = values
    .filter(value => not (value.size == 2 and value[1] == :date))
    .map(value => value.map(token => token.text).join(" "))
  lines = undated.map(value => "v2 | Ada | Zoo | swimming={value}\n")
  once = merged(lines.join(""))
  for value in undated { expect once.contains(value) }
  expect not once.contains("swimming=yes")
  expect merged(once) == once
  expect merged(lines.reversed().join("") + once) == once
}

test "a merged file has each join once, after the slips, whatever its direction and spelling" {
  lines = [
    "same | ADA | Zoo | Ida | Zoo\n",
    "\u{feff} same|Ida|Zoo|Ada|Zoo \r\n",
    "same | al | Lakes | Al | LAKES\n",
    "same | Al | LAKES | al | Lakes\n",
    "v1 | Ida | Zoo\n",
  ]

  once = merged(lines.join(""))
  expect once == """
    v3 | Ida | Zoo
    same | Al | LAKES | al | Lakes
    same | Ada | Zoo | Ida | Zoo

    """

  expect merged(lines.reversed().join("")) == once
  expect merged(once + lines[each(0..lines.size)]) == once
}

test "a merged file keeps its slips uncorrected, and has each redate once, after the joins" {
  lines = [
    "redate | ADA | Zoo | travel=yes 1/9 | 2026-09-02\n",
    "redate | Ada | Zoo | Travel = unreadable (yes 1/9) | 2026-09-02\n",
    "redate | Ada | Zoo | travel=yes 1/9 | 2026-09-01\n",
    "redate | Ada | Zoo | travel=Yes 1/9 | 2026-09-01\n",
    "same | Ida | Zoo | Ada | Zoo\n",
    "v1 | Ada | Zoo | travel=yes 1/9\n",
  ]

  once = merged(lines.join(""))
  expect once == """
    v3 | Ada | Zoo | travel=unreadable (yes 1/9)
    same | Ada | Zoo | Ida | Zoo
    redate | Ada | Zoo | travel=unreadable (Yes 1/9) | 2026-09-01
    redate | Ada | Zoo | travel=unreadable (yes 1/9) | 2026-09-01
    redate | Ada | Zoo | travel=unreadable (yes 1/9) | 2026-09-02

    """

  expect merged(lines.reversed().join("")) == once
  expect merged(once + lines[each(0..lines.size)]) == once
}

test "the undos come last, and a merge keeps what they undo" {
  lines = [
    "undo | redate | Ada | Zoo | travel=yes | 2026-09-01\n",
    "undo | same | Ida | Zoo | Ada | Zoo\n",
    "undo | same | ADA | Zoo | Ida | Zoo\n",
    "same | Ida | Zoo | Ada | Zoo\n",
  ]

  once = merged(lines.join(""))
  expect once == """
    same | Ada | Zoo | Ida | Zoo
    undo | same | Ada | Zoo | Ida | Zoo
    undo | redate | Ada | Zoo | travel=unreadable (yes) | 2026-09-01

    """

  expect merged(lines.reversed().join("")) == once
  expect merged(once + lines[each(0..lines.size)]) == once
}
