// The lemmas about what happens to a buried refusal when text is cut or joined.
part of buried

proof fn begins_a_word(text: [u8], start: Int) {
  claim if begins_at(text, start) {
    0 <= start < text.size
      and text[start].is_letter()
      and (start == 0 or not text[start - 1].is_letter())
  }
}

proof fn same_refusal(text: [u8], from: Int, to: Int, start: Int, name: [u8], at: Int) {
  require stands_apart(text, from, to), 0 <= start <= at <= to - from

  claim is_refusal(text[from..to], start, name, at)
    == is_refusal(text, from + start, name, from + at)
}

// A part that no letter touches has a refusal only if the whole does.
proof fn is_in_the_whole(text: [u8], from: Int, to: Int) {
  require stands_apart(text, from, to)

  claim if is_in(text[from..to]) { is_in(text) }

  prove every start in 0..to - from {
    every question: Question {
      every at in 0..to - from {
        if is_refusal(text[from..to], start, question.name, at) { begins_at(text, from + start) }
      }
    }
  } by {
    same_refusal(text, from, to, start, question.name, at)
  }
}

// The whole has a refusal only if the part does, when what's around it can't be in one.
proof fn is_in_the_part(text: [u8], from: Int, to: Int) {
  require stands_apart(text, from, to)
  require every start in 0..from { not begins_at(text, start) }
  require every index in to..text.size { not text[index].is_letter() }

  claim if is_in(text) { is_in(text[from..to]) }

  prove every start in 0..text.size {
    every question: Question {
      every at in 0..text.size {
        if is_refusal(text, start, question.name, at) {
          begins_at(text[from..to], start - from) and from <= start < to
        }
      }
    }
  } by {
    same_refusal(text, from, to, start - from, question.name, at - from)
  }
}

proof fn trimming_adds_none(text: [u8]) {
  require not is_in(text)

  claim not is_in(text.trim())

  from = text.size - text.trim_start().size
  to = from + text.trim().size
  is_in_the_whole(text, from, to)
}

pub proof fn none_after_a_cut(text: [u8], separator: u8) {
  require not is_in(text), separator == '=' or separator == ' '

  claim not is_in((text.cut(separator).1 else []).trim())

  if text.cut(separator).1 is some(after) {
    is_in_the_whole(text, text.size - after.size, text.size)
    trimming_adds_none(after)
  }
}

pub proof fn brackets_add_none(text: [u8]) {
  require not is_in(text)

  claim not is_in("(".bytes + text + ")")

  whole = "(".bytes + text + ")"
  is_in_the_part(whole, 1, text.size + 1)
}

// `question=reply`, whatever follows it after a space.
pub proof fn answer_adds_none(question: Question, reply: Reply, rest: [u8]) {
  require not is_in(rest)

  spec head = question.name.bytes + "=" + reply.name.bytes
  claim not is_in(head) and not is_in(head + " " + rest)

  whole = head + " " + rest
  is_in_the_part(whole, head.size + 1, whole.size)
}
