// Finds words with no letter directly before or after them, such as the refusal's word in
// `yes 2026-09-01 withdrawn 2026-10-05`.
part proofs/words

import unicode

// ## The rule

// The text has `no` or `withdrawn`, in any ASCII case, with no letter directly before or after it.
pub spec fn is_refusal_word_in(text: [u8]) -> Bool {
  any at in 0..text.size { is_refusal_word_at(text, at) }
}

spec fn is_refusal_word_at(text: [u8], at: Int) -> Bool {
  not is_after_letter(text, at)
    and (is_last_word(text, at, "no") or is_last_word(text, at, "withdrawn"))
}

pub spec fn is_last_word(text: [u8], at: Int, word: [u8]) -> Bool {
  is_written(text, at, word) and letter_width(text, at + word.size) == 0
}

pub spec fn is_written(text: [u8], at: Int, word: [u8]) -> Bool {
  0 <= at <= text.size - word.size
    and every index in 0..word.size { text[at + index].lower_ascii() == word[index].lower_ascii() }
}

pub spec fn is_after_letter(text: [u8], at: Int) -> Bool {
  letter_width(text, at - 1) == 1
    or letter_width(text, at - 2) == 2
    or letter_width(text, at - 3) == 3
    or letter_width(text, at - 4) == 4
}

spec fn letter_width(text: [u8], at: Int) -> Int {
  if 0 <= at < text.size and utf8_whole(text, at) and is_letter_code(utf8_point(text, at)) {
    utf8_width(text[at])
  } else {
    0
  }
}

spec fn is_letter_code(code: Int) -> Bool {
  if code < 128 { return 65 <= code <= 90 or 97 <= code <= 122 }
  code <= 0x10ffff and Char.of(u32(code)) is some(character) and unicode.is_letter(character)
}

// ## The search

pub fn has_refusal_word(text: [u8]) -> Bool {
  claim never panics
  claim result == is_refusal_word_in(text)

  for at in 0..text.size {
    is_word = ends_word(text, at, "no") or ends_word(text, at, "withdrawn")
    if is_word and not follows_letter(text, at) { return true }
  }

  false
}

pub fn ends_word(text: [u8], at: Size, word: [u8]) -> Bool {
  says(text, at, word) and letter_size(text, at + word.size) == 0
}

pub fn says(text: [u8], at: Size, word: [u8]) -> Bool {
  require at <= text.size

  claim result == is_written(text, at, word)

  text[at..].starts_with_no_case_ascii(word)
}

pub fn follows_letter(text: [u8], at: Size) -> Bool {
  claim result == is_after_letter(text, at)

  [1, 2, 3, 4].any(size => letter_size(text, at - size) == size)
}

// Returns the number of bytes in the letter that begins there, or 0 if none does.
fn letter_size(text: [u8], at: Int) -> Int {
  claim result == letter_width(text, at)

  (character, size) = text.decode_char(at) else return 0
  prove Int(character) == utf8_point(text, at)
  if unicode.is_letter(character) { size } else { 0 }
}
