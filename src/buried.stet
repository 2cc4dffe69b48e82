// Finds a refusal that has lost its =, and so would pass for part of a name or a remark:
//
//     v2 | Ada Byron | Lakes swimming withdrawn 2026-10-05
import unicode
import ./consent { Question }

const gaps = ascii_set(" \t:-")

// A refusal is a question's name, one or more gaps, and then `no` or `withdrawn`, in any ASCII
// case, with no letter directly before or after all that.
pub fn has_refusal(text: [u8]) -> Bool {
  for start in 0..text.size {
    // This only saves time, since a name can't begin here.
    if not text[start].is_letter() or (start > 0 and text[start - 1].is_letter()) { continue }
    if Question.all.any(question => has_refusal_at(text, start, question.name)) { return true }
  }

  false
}

fn has_refusal_at(text: [u8], start: Size, name: [u8]) -> Bool {
  if not says(text, start, name) or follows_letter(text, start) { return false }
  at = text.skip(start + name.size, gaps)
  at > start + name.size and (ends_word(text, at, "no") or ends_word(text, at, "withdrawn"))
}

fn ends_word(text: [u8], at: Size, word: [u8]) -> Bool {
  says(text, at, word) and letter_size(text, at + word.size) == 0
}

fn says(text: [u8], at: Size, word: [u8]) -> Bool { text[at..].starts_with_no_case_ascii(word) }

fn follows_letter(text: [u8], at: Size) -> Bool {
  [1, 2, 3, 4].any(size => letter_size(text, at - size) == size)
}

// Returns the number of bytes in the letter that begins there, or 0 if none does.
fn letter_size(text: [u8], at: Int) -> Int {
  (character, size) = text.decode_char(at) else return 0
  if unicode.is_letter(character) { size } else { 0 }
}
