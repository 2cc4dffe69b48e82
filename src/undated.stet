// What's kept of an answer that has no readable date, and what a redate can tell from that. Such an
// answer is always a refusal:
//
//     As it was typed     As it's kept, and merged
//     withdrawn 5 Oct     withdrawn 5 Oct
//     yes 1/9/2026        unreadable (yes 1/9/2026)
//     maybe               unreadable (maybe)
import time { Date }
import ./consent { Answer, Reply }
import ./words

// Returns the reply and the remark. `value` is all that follows the =, trimmed. `written` is the
// reply that its first word names, and `rest` is what follows that word.
pub fn kept(value: Str, written: Reply?, rest: Str) -> (Reply, Text) {
  if written is some(refusal) and refusal != :yes { return (refusal, rest.trim()) }
  (:unreadable, if value.is_empty() { "" } else { "({value})" })
}

// Returns the value that `kept` put in brackets. Anyone can type brackets too, so this is none for
// what `kept` is never given: a value with spaces around it, or one that has a date.
fn typed_value(answer: Answer) -> Str? {
  if answer.reply != :unreadable { return none }
  value = try answer.remark.strip_prefix("(")?.strip_suffix(")")

  // Unlike the reader, this finds no date after a no-break space. An earlier release didn't either,
  // and so its merged files have such values in brackets.
  has_date = value.cut(' ').1 is some(rest) and Date.parse(rest.trim()) is not none
  if value.trim() != value or has_date { none } else { value }
}

// A yes that goes on to mention a refusal is taken for an unknown word.
pub fn was_yes(answer: Answer) -> Bool {
  typed_value(answer) is some(value)
    and value.cut(' ').0.lower_ascii() == "yes"
    and not mentions_refusal(answer)
}

fn mentions_refusal(answer: Answer) -> Bool {
  answer.reply is :no | :withdrawn or words.has_refusal_word(answer.remark)
}

// Without a digit, nothing tells this refusal from the next one that's typed.
pub fn is_bare_refusal(answer: Answer) -> Bool {
  mentions_refusal(answer) and not answer.remark.bytes.any(byte => byte.is_digit())
}
