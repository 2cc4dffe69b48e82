test "case, spacing, typography and invisible characters don't make another name" {
  spelling = each(
    "ZOË O'NEIL-DAY",
    "Zoe\u{308}  O'Neil-Day",
    "Zoë\u{a0}O\u{2019}Neil\u{2013}Day",
    "Zoë\tO'Neil-\u{200b}Day\u{a0}",
  )

  expect key(spelling) == key("Zoë O'Neil-Day")
}

expect key("Zoe") != key("Zoë")
expect key("Sam Lee") != key("Sam Lee (4B)")

test "a character can be a name only if something is left of it in the key" {
  for code in 0..0x10000 {
    name = "{Char.of(u32(code)) else continue}"
    expect is_visible(name) == not key(name).is_empty()
  }
}

// The kinds of character come from Unicode's tables, and not from the lists in `key`.
fn characters_with(property: Str) -> List<Char> {
  ranges = unicode.property_ranges(property) else panic("{property} is a property")
  var characters = List<Char>()
  for range in ranges.chunks(2) {
    for code in range[0]..=range[1] { characters.push(Char.of(u32(code)) else continue) }
  }

  characters
}

test "any dash is a hyphen, however it's spaced" {
  (before, after) = (each("", " "), each("", " "))
  for dash in characters_with("Dash") + ['\u{2043}'] {
    expect key("Day{before}{dash}{after}Lee") == key("Day-Lee")
    expect key("Day{before}{dash}{dash}{after}Lee") == key("Day-Lee")
  }
}

fn quotation_marks() -> List<Char> {
  characters_with("Quotation_Mark")
    + "`´\u{ff40}ʹʻʼʽ′\u{2033}\u{2035}\u{5f3}\u{5f4}\u{55a}\u{275b}\u{275c}\u{275d}\u{275e}".char_list()
}

test "any quotation mark, or an accent or a prime that looks like one, is an apostrophe" {
  for mark in quotation_marks() { expect key("O{mark}Neil") == key("O'Neil") }
}

test "any run of those marks is one mark, and never none" (first: u8, others: List<u8>) {
  marks = quotation_marks()
  run = (others + [first]).map(pick => "{marks[pick % marks.size]}").join(each("", " "))
  expect key("{run}Hamlet{run}") == key("\"Hamlet\"")
  expect key("O{run}Neil") == key("O'Neil")
  for other in ["ONeil", "O Neil", "O-Neil", "O'-Neil", "O-'Neil"] {
    expect key("O{run}Neil") != key(other)
  }
}

test "any spaces are one space between words, and nothing beside punctuation" {
  for space in characters_with("White_Space") {
    expect key("{space}Sam{space}{space}Lee{space}") == key("Sam Lee")
  }

  for mark in characters_with("Punctuation") { expect key("Lee {mark} 4B") == key("Lee{mark}4B") }
}

test "an invisible character changes no name, wherever it is, and isn't a name itself" {
  name = "Zoe\u{308} O'Neil-Day"
  for character in characters_with("Default_Ignorable_Code_Point") + characters_with("Control") {
    expect Name.of("{character}") is none
    if character.is_space() { continue }
    for (at, _) in unicode.char_indices(name) {
      expect key("{name[..at]}{character}{name[at..]}{character}") == key(name)
    }
  }
}

test "any letter matches its capital and its small form, in Turkish too" {
  for letter in characters_with("Cased_Letter") {
    name = "a{letter}a"
    expect key(unicode.upper(name)) == key(name) and key(unicode.lower(name)) == key(name)
    expect key(unicode.upper(name.replace("i", "İ"))) == key(name)
  }
}

table Piece | text: Str {
  a         | "a"
  i         | "i"
  accented  | "í"
  han       | "李"
  four      | "4"
  two_words | "a i"
  hyphen    | "a-i"
  elision   | "a'i"
}

// Otherwise one child would get another's permissions.
test "names that differ in a letter, an accent, a digit or a break stay apart" (
  start: List<Piece>,
  one: Piece,
  other: Piece,
  end: List<Piece>,
) {
  (before, after) = (start.map(piece => piece.text).join(""), end.map(piece => piece.text).join(""))
  expect (key(before + one.text + after) == key(before + other.text + after)) == (one == other)
  expect key("{before}a i{after}") != key("{before}ai{after}")
}
