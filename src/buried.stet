// Finds a refusal that has lost its =, and so would pass for part of a name or a remark:
//
//     v2 | Ada Byron | Lakes swimming withdrawn 2026-10-05
part proofs/buried

import ./consent { Question, Reply }
import ./words {
  ends_word, follows_letter, is_after_letter, is_last_word, is_written, says, stands_apart,
}

const gaps = ascii_set(" \t:-")

// A refusal is a question's name, one or more gaps, and then `no` or `withdrawn`, in any ASCII
// case, with no letter directly before or after all that.
pub spec fn is_in(text: [u8]) -> Bool {
  any start in 0..text.size { begins_at(text, start) }
}

spec fn begins_at(text: [u8], start: Int) -> Bool {
  any question: Question {
    any at in 0..text.size { is_refusal(text, start, question.name, at) }
  }
}

// The name begins at `start`, and the word at `at`.
spec fn is_refusal(text: [u8], start: Int, name: [u8], at: Int) -> Bool {
  not is_after_letter(text, start)
    and is_written(text, start, name)
    and start + name.size < at <= text.size
    and (every index in start + name.size..at { text[index] is ' ' | '\t' | ':' | '-' })
    and (is_last_word(text, at, "no") or is_last_word(text, at, "withdrawn"))
}

pub fn has_refusal(text: [u8]) -> Bool {
  claim never panics
  claim result == is_in(text)

  for start in 0..text.size {
    proof begins_a_word(text, start)

    // This only saves time, since a name can't begin here.
    if not text[start].is_letter() or (start > 0 and text[start - 1].is_letter()) { continue }
    if Question.all.any(question => has_refusal_at(text, start, question.name)) { return true }
  }

  false
}

fn has_refusal_at(text: [u8], start: Size, name: [u8]) -> Bool {
  require start <= text.size

  claim result == any at in 0..text.size { is_refusal(text, start, name, at) }

  if not says(text, start, name) or follows_letter(text, start) { return false }
  at = text.skip(start + name.size, gaps)
  prove is_refusal(text, start, name, at)
    == (at > start + name.size
      and (is_last_word(text, at, "no") or is_last_word(text, at, "withdrawn")))
  at > start + name.size and (ends_word(text, at, "no") or ends_word(text, at, "withdrawn"))
}
