// The lemmas about what happens to a buried refusal when text is cut or joined.
part of buried

proof fn begins_a_word(text: [u8], start: Int) {
  claim if begins_at(text, start) {
    0 <= start < text.size
      and text[start].is_letter()
      and (start == 0 or not text[start - 1].is_letter())
  }
}

pub proof fn takes_room(text: [u8]) {
  require is_in(text)

  claim text.size > 2 and any byte in text { byte.is_letter() }

  prove every start in 0..text.size {
    if begins_at(text, start) { text[start].is_letter() }
  } by {
    begins_a_word(text, start)
  }
}

spec fn is_edge(byte: u8) -> Bool { byte < 128 and not byte.is_letter() }

// No letter touches `text[from..to]`.
spec fn stands_apart(text: [u8], from: Int, to: Int) -> Bool {
  0 <= from <= to <= text.size
    and (from == 0 or is_edge(text[from - 1]))
    and (to == text.size or is_edge(text[to]))
}

proof fn same_letter(text: [u8], from: Int, to: Int, at: Int) {
  require stands_apart(text, from, to), at <= to - from

  claim if at >= 0 {
    letter_width(text[from..to], at) == letter_width(text, from + at)
  } else {
    letter_width(text, from + at) < -at
  }
}

proof fn same_word(text: [u8], from: Int, to: Int, at: Int, word: [u8]) {
  require stands_apart(text, from, to), at >= 0

  claim is_written(text[from..to], at, word)
    == (is_written(text, from + at, word) and from + at + word.size <= to)
}

proof fn same_last_word(text: [u8], from: Int, to: Int, at: Int, word: [u8]) {
  require stands_apart(text, from, to), 0 <= at <= to - from
  require word == "no" or word == "withdrawn"

  claim is_last_word(text[from..to], at, word) == is_last_word(text, from + at, word)

  same_word(text, from, to, at, word)
  if from + at + word.size <= to {
    same_letter(text, from, to, at + word.size)
  } else if to < text.size {
    prove text[from + at + (to - from - at)].lower_ascii() != word[to - from - at].lower_ascii()
  }
}

proof fn same_refusal(text: [u8], from: Int, to: Int, start: Int, name: [u8], at: Int) {
  require stands_apart(text, from, to), 0 <= start <= at <= to - from

  claim is_refusal(text[from..to], start, name, at)
    == is_refusal(text, from + start, name, from + at)

  same_letter(text, from, to, start - 1)
  same_letter(text, from, to, start - 2)
  same_letter(text, from, to, start - 3)
  same_letter(text, from, to, start - 4)
  prove is_after_letter(text[from..to], start) == is_after_letter(text, from + start)
  same_word(text, from, to, start, name)
  same_last_word(text, from, to, at, "no")
  same_last_word(text, from, to, at, "withdrawn")
}

// A part that no letter touches has a refusal only if the whole does.
proof fn is_in_the_whole(text: [u8], from: Int, to: Int) {
  require stands_apart(text, from, to)

  claim if is_in(text[from..to]) { is_in(text) }

  prove every start in 0..to - from {
    every question: Question {
      every at in 0..to - from {
        if is_refusal(text[from..to], start, question.name, at) { begins_at(text, from + start) }
      }
    }
  } by {
    same_refusal(text, from, to, start, question.name, at)
  }
}

// The whole has a refusal only if the part does, when what's around it can't be in one.
proof fn is_in_the_part(text: [u8], from: Int, to: Int) {
  require stands_apart(text, from, to)
  require every start in 0..from { not begins_at(text, start) }
  require every index in to..text.size { not text[index].is_letter() }

  claim if is_in(text) { is_in(text[from..to]) }

  prove every start in 0..text.size {
    every question: Question {
      every at in 0..text.size {
        if is_refusal(text, start, question.name, at) {
          begins_at(text[from..to], start - from) and from <= start < to
        }
      }
    }
  } by {
    prove begins_at(text, start)
    prove text[at].is_letter()
    same_refusal(text, from, to, start - from, question.name, at - from)
  }
}

proof fn trimming_adds_none(text: [u8]) {
  require not is_in(text)

  claim not is_in(text.trim())

  from = text.size - text.trim_start().size
  to = from + text.trim().size
  prove text[from..to] == text.trim()
  is_in_the_whole(text, from, to)
}

pub proof fn none_after_a_cut(text: [u8], separator: u8) {
  require not is_in(text), separator == '=' or separator == ' '

  claim not is_in((text.cut(separator).1 else []).trim())

  if text.cut(separator).1 is some(after) {
    prove after == text[text.size - after.size..text.size]
    is_in_the_whole(text, text.size - after.size, text.size)
    trimming_adds_none(after)
  }
}

pub proof fn brackets_add_none(text: [u8]) {
  require not is_in(text)

  claim not is_in("(".bytes + text + ")")

  whole = "(".bytes + text + ")"
  begins_a_word(whole, 0)
  prove whole[1..text.size + 1] == text
  is_in_the_part(whole, 1, text.size + 1)
}

pub proof fn needs_a_letter(text: [u8]) {
  require every byte in text { not byte.is_letter() }

  claim not is_in(text)

  prove every start in 0..text.size { not begins_at(text, start) } by { begins_a_word(text, start) }
}

// `question=reply`, whatever follows it after a space.
pub proof fn answer_adds_none(question: Question, reply: Reply, rest: [u8]) {
  require not is_in(rest)

  spec head = question.name.bytes + "=" + reply.name.bytes
  claim not is_in(head) and not is_in(head + " " + rest)

  whole = head + " " + rest
  prove every start in 0..head.size + 1 { not begins_at(whole, start) } by {
    begins_a_word(whole, start)
    prove if begins_at(whole, start) { start == 0 or start == question.name.size + 1 }
    question_is_followed_by_equals(question, reply.name.bytes + " " + rest)
    prove whole == question.name.bytes + "=" + (reply.name.bytes + " " + rest)
    prove whole[question.name.size + 1] == reply.name.bytes[0]
    prove not begins_at(whole, question.name.size + 1)
  }

  prove whole[head.size + 1..whole.size] == rest
  is_in_the_part(whole, head.size + 1, whole.size)
  prove whole[0..head.size] == head
  is_in_the_whole(whole, 0, head.size)
}

proof fn question_is_followed_by_equals(question: Question, rest: [u8]) {
  claim not begins_at(question.name.bytes + "=" + rest, 0)

  text = question.name.bytes + "=" + rest
  prove every other: Question {
    if is_written(text, 0, other.name) { other == question }
  } by {
    prove text[0] == question.name.bytes[0]
    prove text[0].lower_ascii() == other.name.bytes[0].lower_ascii()
  }

  prove text[question.name.size] == '='
}
