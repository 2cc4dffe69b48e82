// The lemmas about what happens to a refusal's word when text is cut or put in brackets.
part of words

spec fn is_edge(byte: u8) -> Bool { byte < 128 and not byte.is_letter() }

// No letter touches `text[from..to]`.
pub spec fn stands_apart(text: [u8], from: Int, to: Int) -> Bool {
  0 <= from <= to <= text.size
    and (from == 0 or is_edge(text[from - 1]))
    and (to == text.size or is_edge(text[to]))
}

proof fn same_word(text: [u8], from: Int, to: Int, at: Int) {
  require stands_apart(text, from, to), from <= at < to

  claim is_refusal_word_at(text[from..to], at - from) == is_refusal_word_at(text, at)
}

proof fn same_words_in_the_part(text: [u8], from: Int, to: Int) {
  require stands_apart(text, from, to)
  require every at in 0..text.size { from <= at < to or not is_refusal_word_at(text, at) }

  claim is_refusal_word_in(text[from..to]) == is_refusal_word_in(text)

  // Each refusal's word in the whole is one in the part too.
  prove every at in from..to {
    if is_refusal_word_at(text, at) { is_refusal_word_in(text[from..to]) }
  } by {
    same_word(text, from, to, at)
  }

  // The converse: the part has no refusal's word that the whole lacks.
  prove every at in 0..to - from {
    if is_refusal_word_at(text[from..to], at) { is_refusal_word_in(text) }
  } by {
    same_word(text, from, to, from + at)
  }
}

pub proof fn brackets_change_no_word(text: [u8]) {
  claim is_refusal_word_in("(".bytes + text + ")") == is_refusal_word_in(text)

  whole = "(".bytes + text + ")"
  same_words_in_the_part(whole, 1, text.size + 1)
}

pub proof fn refusal_word_follows_unreadable(text: [u8]) {
  require is_refusal_word_in(text), text.cut(' ').0.map(byte => byte.lower_ascii()) == "unreadable"

  spec rest = text.cut(' ').1 else []
  claim is_refusal_word_in(rest.trim())

  prove is_written(text, 0, "unreadable")
  prove every at in 0..10 { not is_refusal_word_at(text, at) }
  from = text.size - rest.trim_start().size
  same_words_in_the_part(text, from, from + rest.trim().size)
}
