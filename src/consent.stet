// A guardian's answers, and the rule that turns them into a permission.
import time { Date }
import ./buried
import ./spacing

// `since` is the first version of the format that asks the question.
pub table Question | since: Int | title: Str {
  travel           | 1          | "Travel"
  emergency        | 1          | "Emergency treatment"
  swimming         | 2          | "Swimming"
  photos           | 3          | "Photos"
  overnight        | 3          | "Overnight stay"
}

// Every reply but `yes` is a refusal. Of two replies on one day, the one listed later decides.
pub type Reply = yes | unreadable | no | withdrawn

// What's kept of an answer with no readable date: the text after a refusal's word, or else the
// whole answer in brackets (see undated.stet). It's written back where the date would be, so it
// can't be a date, even after a gap. Nor can it have any of the characters that separate a record's
// parts, or a refusal that has lost them.
pub type Remark = Text
  where it.trim() == it,
    not it.has('|'),
    not it.has('='),
    not it.has('\n'),
    spacing.before_date(it) != some(""),
    not buried.has_refusal(it)

pub spec fn is_remark(text: [u8]) -> Bool {
  text.size <= Size.max_items()
    and text.trim() == text
    and not (text.has('|') or text.has('=') or text.has('\n'))
    and is_utf8(text)
    and spacing.without_last_date(text) != some([])
    and not buried.is_in(text)
}

// `date` is none if it couldn't be read, and `remark` is then kept for whoever mends it.
pub data Answer { question: Question, reply: Reply, date: Date?, remark: Remark = "" }
  where reply != :yes or date is not none, date is none or remark.is_empty()

const after_every_day = Int.max_value()

// Puts answers in the order in which they overrule each other. A refusal without a date could have
// been given at any time, so it comes last.
pub fn Answer.precedence(self) -> (Int, Int) {
  (if @date is some(date) { date.day_number() } else { after_every_day }, Int(@reply))
}

// Returns the answer that stands, or none if the question was never answered.
pub fn standing_answer(answers: [Answer], question: Question) -> Answer? {
  claim (result is none) == every answer in answers { answer.question != question }
  claim if result is some(standing) { standing.question == question and answers.has(standing) }
  claim if result is some(standing) {
    every answer in answers {
      if answer.question == question { answer.precedence() <= standing.precedence() }
    }
  }

  answers.filter(answer => answer.question == question).max_by(answer => answer.precedence())
}

pub fn is_allowed(answers: [Answer], question: Question) -> Bool {
  claim result == has_fresh_consent(answers, question)

  standing_answer(answers, question) is some(answer) and answer.reply == :yes
}

// The spec's rule: there's a yes that was given after every refusal.
pub spec fn has_fresh_consent(answers: [Answer], question: Question) -> Bool {
  any consent in answers {
    consent.question == question and consent.reply == :yes and every other in answers {
      if other.question == question and other.reply != :yes { is_later(consent, other) }
    }
  }
}

pub spec fn is_later(answer: Answer, other: Answer) -> Bool {
  answer.date is some(date) and other.date is some(other_date) and date > other_date
}

// There's a refusal on the same day.
pub spec fn is_overruled(answer: Answer, answers: [Answer]) -> Bool {
  answers.has(Answer { ..answer, reply: :unreadable })
}

pub spec fn is_future_yes(answer: Answer, today: Date) -> Bool {
  answer.reply == :yes and answer.date is some(date) and date > today
}

pub spec fn overrules_every_future_yes(answers: [Answer], today: Date) -> Bool {
  every answer in answers {
    not is_future_yes(answer, today) or is_overruled(answer, answers)
  }
}

// Nothing is allowed unless a guardian said yes to it.
pub proof fn silence_is_no(answers: [Answer], question: Question) {
  require every answer in answers { answer.question != question or answer.reply != :yes }

  claim not is_allowed(answers, question)
}

// Whatever else is on file, a withdrawal stands unless there's a yes from a later day.
pub proof fn withdrawal_stands(answers: [Answer], withdrawal: Answer) {
  require answers.has(withdrawal), withdrawal.reply == :withdrawn
  require every answer in answers {
    not (answer.question == withdrawal.question
      and answer.reply == :yes
      and is_later(answer, withdrawal))
  }

  claim not is_allowed(answers, withdrawal.question)
}

// Only which answers there are matters, and not their order or how often each one appears.
pub proof fn order_and_repeats_are_ignored(
  some_answers: [Answer],
  others: [Answer],
  question: Question,
) {
  require every answer in some_answers { others.has(answer) }
  require every answer in others { some_answers.has(answer) }

  claim is_allowed(some_answers, question) == is_allowed(others, question)
}
