// The names of children, trips and supervisors.
import unicode
import ./buried

// A name has none of the characters that separate a record's parts, so it's written as it is.
// Nor can it hold a refusal whose separators were lost.
pub type Name = Text
  where it.size > 0,
    it.trim() == it,
    not it.has('|'),
    not it.has('='),
    not it.has('\n'),
    is_visible(it),
    not buried.has_refusal(it)

// A name that's all spaces and invisible characters is as blank as an empty one.
fn is_visible(name: Str) -> Bool {
  claim result == has_visible_character(name)

  name.chars.any(character => not character.is_space() and not is_invisible(character))
}

spec fn has_visible_character(text: Str) -> Bool {
  any character in text.chars {
    code = Int(character)
    not (is_blank_char(code) or unicode.is_default_ignorable_spec(code))
      and not (code < 0x20 or 0x7f <= code <= 0x9f)
  }
}

pub spec fn is_name(text: [u8]) -> Bool {
  0 < text.size <= Size.max_items()
    and text.trim() == text
    and not (text.has('|') or text.has('=') or text.has('\n'))
    and is_utf8(text)
    and has_visible_character(text)
    and not buried.is_in(text)
}

// Two spellings are the same name if they have the same key. It ignores the differences that are
// hard to see or that a word processor makes, so that they can't hide a withdrawal.
pub fn key(name: Str) -> Text {
  // NFKC would turn ´ into a space and an accent.
  var plain = ""
  for character in unicode.nfkc(name.replace("´", "'")).chars {
    if not is_invisible(character) { plain.push_char(plain_form(character)) }
  }

  // Turkish pairs I with ı and İ with i, so case can be ignored only if all four are one letter.
  unicode.name_key(tidied(plain.replace("ı", "i"))).replace("i\u{307}", "i")
}

// Spaces are left to `tidied`, though some of them are control characters.
fn is_invisible(character: Char) -> Bool {
  unicode.is_default_ignorable(character) or (is_control(character) and not character.is_space())
}

fn is_control(character: Char) -> Bool { character is '\u{0}'..='\u{1f}' | '\u{7f}'..='\u{9f}' }

fn plain_form(character: Char) -> Char {
  match character {
    // Quotation marks, and the accents, primes and letters that look like an apostrophe.
    '"' | '«' | '»' | '\u{2018}'..='\u{201f}' | '\u{2039}' | '\u{203a}' | '\u{2e42}' => '\''
    '\u{275b}'..='\u{275e}' | '\u{300c}'..='\u{300f}' | '\u{301d}'..='\u{301f}' => '\''
    '`' | '\u{2b9}' | '\u{2bb}'..='\u{2bd}' | '\u{55a}' | '\u{5f3}' | '\u{5f4}' => '\''
    '\u{2032}' | '\u{2035}' => '\''  // NFKC spells a double prime as two of these.
    // The dashes that Unicode doesn't class as dash punctuation.
    '\u{2043}' | '\u{2053}' | '\u{2212}' => '-'
    else => if unicode.category(character) == :dash_punctuation { '-' } else { character }
  }
}

// Leaves one space between words, none beside punctuation, and one hyphen or apostrophe of several
// in a row.
fn tidied(name: Str) -> Text {
  var tidy = "", is_after_word = false, is_after_space = false
  for character in name.chars {
    if character.is_space() {
      is_after_space = true
      continue
    }

    // NFKC spells some punctuation, such as ‾, as an accent on a space.
    is_lone_accent = is_after_space and unicode.category(character) == :nonspacing_mark
    is_in_word = not (unicode.is_punctuation_or_symbol(character) or is_lone_accent)
    if is_after_word and is_after_space and is_in_word { tidy.push(' ') }
    is_repeat = character is '-' | '\'' and tidy.ends_with("{character}")
    if not is_repeat { tidy.push_char(character) }
    is_after_word = is_in_word
    is_after_space = false
  }

  tidy
}
