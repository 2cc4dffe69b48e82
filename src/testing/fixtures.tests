// What the tests of several modules share.
import time { Date }
import ../codec { Contents }
import ../consent { Answer, Reply }

pub const today = Date { year: 2027, month: 1, day: 6 }

// The answer has no date if `date` isn't one.
pub fn swimming(reply: Reply, date: Str) -> Answer {
  Answer { question: :swimming, reply, date: Date.parse(date) }
}

pub fn has_broken_record(contents: Contents) -> Bool {
  contents.problems.any(problem => problem.fault.cause is :broken(_))
}
