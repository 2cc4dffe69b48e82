// The names of children, trips and supervisors.
import unicode

// A name has none of the characters that separate a record's parts, so it's written as it is.
pub type Name = Text
  where it.size > 0,
    it.trim() == it,
    not it.has('|'),
    not it.has('='),
    not it.has('\n'),
    is_visible(it)

// A name that's all spaces and invisible characters is as blank as an empty one.
fn is_visible(name: Str) -> Bool {
  claim result == has_visible_character(name)

  name.chars.any(
    character => not character.is_space() and not unicode.is_default_ignorable(character)
  )
}

spec fn has_visible_character(text: Str) -> Bool {
  any character in text.chars {
    not is_blank_char(Int(character)) and not unicode.is_default_ignorable_spec(Int(character))
  }
}

pub spec fn is_name(text: [u8]) -> Bool {
  0 < text.size <= Size.max_items()
    and text.trim() == text
    and not (text.has('|') or text.has('=') or text.has('\n'))
    and is_utf8(text)
    and has_visible_character(text)
}

// Two spellings are the same name if they have the same key. It ignores the differences that are
// hard to see or that a word processor makes, so that they can't hide a withdrawal.
pub fn key(name: Str) -> Text {
  var plain = ""
  for character in unicode.nfkc(name).chars {
    match character {
      '\u{2018}' | '\u{2019}' | '\u{2bc}' => plain.push('\'')
      '\u{2010}'..='\u{2015}' => plain.push('-')
      else => if not unicode.is_default_ignorable(character) { plain.push_char(character) }
    }
  }

  unicode.name_key(unicode.words(plain).join(" "))
}

test "case, spacing, typography and invisible characters don't make another name" {
  spelling = each(
    "ZOË O'NEIL-DAY",
    "Zoe\u{308}  O'Neil-Day",
    "Zoë\u{a0}O\u{2019}Neil\u{2013}Day",
    "Zoë\tO'Neil-\u{200b}Day\u{a0}",
  )

  expect key(spelling) == key("Zoë O'Neil-Day")
}

expect key("Zoe") != key("Zoë")
expect key("Sam Lee") != key("Sam Lee (4B)")

test "a character can be a name only if something is left of it in the key" {
  for code in 0..0x10000 {
    name = "{Char.of(u32(code)) else continue}"
    expect is_visible(name) == not key(name).is_empty()
  }
}
