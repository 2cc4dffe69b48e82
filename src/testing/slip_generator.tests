// Generated slips for tests. They use few names and dates, so that slips often overlap and tie.
import time { Date }
import ../consent { Answer, Question, Reply }
import ../names { Name }
import ../slips { Slip }
import ./fixtures { slip_of }

// The first two rows of each table are spellings of one name.
pub table Child   | spelling: Name {
  ada             | "Ada Byron"
  ada_in_capitals | "ADA  BYRON"
  zoe             | "Zoë O'Neil"
}

pub table Trip      | spelling: Name {
  zoo               | "Zoo"
  zoo_in_lower_case | "zoo"
  lakes             | "Lakes 2027"
}

pub type Day = Int where 1 <= it <= 3

// A yes that has no day stands for an unreadable answer.
pub data SampleAnswer { question: Question, reply: Reply, day: Day? }
pub data SampleSlip { child: Child, trip: Trip, answers: List<SampleAnswer> }

pub fn SampleAnswer.answer(self) -> Answer {
  date = if @day is some(day) { Date.of(2020, 9, day) } else { none }
  reply = if @reply == :yes and date is none { Reply.unreadable } else { @reply }
  Answer { question: @question, reply, date }
}

pub fn SampleSlip.slip(self) -> Slip {
  slip_of(@child.spelling, @trip.spelling, @answers.map(sample => sample.answer()))
}
