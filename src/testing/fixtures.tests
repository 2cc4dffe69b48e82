// What the tests of several modules share.
import time { Date }
import ../codec { Contents }
import ../consent { Answer, Reply }
import ../names { Name }
import ../slips { Slip, SlipName }

pub const today = Date { year: 2027, month: 1, day: 6 }

// The answer has no date if `date` isn't one.
pub fn swimming(reply: Reply, date: Str) -> Answer {
  Answer { question: :swimming, reply, date: Date.parse(date) }
}

pub fn slip_of(child: Name, trip: Name, answers: [Answer]) -> Slip {
  Slip { name: SlipName { child, trip }, answers }
}

pub fn has_broken_record(contents: Contents) -> Bool {
  contents.problems.any(problem => problem.fault is :broken(_))
}
