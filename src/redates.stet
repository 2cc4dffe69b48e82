// Gives answers new dates.
import time { Date }
import ./consent { Answer }

// `answer` is the one that's quoted, and `date` is its new date.
pub data Redate { answer: Answer, date: Date } where obstacle(answer, date) is none

pub type Obstacle = dated_refusal | not_earlier | bare_refusal

// Says why the answer can't be given that date, if it can't.
pub fn obstacle(answer: Answer, date: Date) -> Obstacle? {
  if answer.date is some(old_date) {
    if answer.reply != :yes { return :dated_refusal }
    if date >= old_date { return :not_earlier }
  } else if answer.reply != :unreadable and not answer.remark.bytes.any(byte => byte.is_digit()) {
    return :bare_refusal
  }

  none
}
