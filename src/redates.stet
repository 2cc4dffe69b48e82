// Gives answers new dates.
import time { Date }
import ./consent { Answer }
import ./slips { Register, SlipId, SlipName }

// `answer` is the one that's quoted, and `date` is its new date.
pub data Redate { answer: Answer, date: Date } where obstacle(answer, date) is none

pub data SlipRedate { id: SlipId, name: SlipName, redate: Redate }

// It stands for all the copies of an answer on a slip, since a merge would write them alike.
pub type SlipAnswer = (SlipId, Answer)

pub type Obstacle = dated_refusal | not_earlier | bare_refusal

// Says why the answer can't be given that date, if it can't.
pub fn obstacle(answer: Answer, date: Date) -> Obstacle? {
  if answer.date is some(old_date) {
    if answer.reply != :yes { return :dated_refusal }
    if date >= old_date { return :not_earlier }
  } else if answer.reply != :unreadable and not answer.remark.bytes.any(byte => byte.is_digit()) {
    return :bare_refusal
  }

  none
}

// The reader keeps an undated yes as `unreadable (yes 1/9/2026)`.
fn is_yes(answer: Answer) -> Bool {
  if answer.reply != :unreadable { return answer.reply == :yes }
  typed = answer.remark.strip_prefix("(")?.strip_suffix(")") else return false
  (word, rest) = typed.cut(' ')
  word.lower_ascii() == "yes"
    and typed.trim() == typed
    and Date.parse((rest else "").trim()) is none
}

fn Redate.outcome(self) -> Answer {
  Answer {
    question: @answer.question,
    reply: if is_yes(@answer) { :yes } else { @answer.reply },
    date: @date,
  }
}

// Of an answer's new dates, the one that allows least ranks lowest.
fn Redate.rank(self) -> Int {
  if is_yes(@answer) { @date.day_number() } else { -@date.day_number() }
}

fn SlipRedate.target(self) -> SlipAnswer { (@id, @redate.answer) }

// A dated yes takes with it the refusal that a merge may have put on its day.
fn SlipRedate.covers(self) -> List<SlipAnswer> {
  answer = @redate.answer
  if answer.reply == :yes {
    [(@id, answer), (@id, Answer { ..answer, reply: :unreadable })]
  } else {
    [(@id, answer)]
  }
}

// Leaves out each redated yes that matches nothing.
fn counting(redates: [SlipRedate], register: Register) -> List<SlipRedate> {
  ids = Set.of(redates.map(one => one.id)).keys()
  typed = Set.of(ids.flat_map(id => register.answers(id).map(answer => (id, answer))))
  redates.filter(one => not is_yes(one.redate.answer) or typed.has(one.target()))
}

// Returns the answers that stop counting.
pub fn covered(redates: [SlipRedate], register: Register) -> Set<SlipAnswer> {
  Set.of(counting(redates, register).flat_map(one => one.covers()))
}

// Keeps one redate for each answer.
fn chosen(redates: [SlipRedate]) -> List<SlipRedate> {
  redates
    .group_by(one => one.target())
    .values()
    .filter_map(rivals => rivals.min_by(one => one.redate.rank()))
}

// The outcomes are added last, so that no redate can act on another's.
pub fn apply(edit register: Register, redates: [SlipRedate]) {
  if redates.is_empty() { return }

  outcomes = chosen(counting(redates, register)).map(one => one.name.slip([one.redate.outcome()]))
  register.remove_answers(covered(redates, register))
  register.add_all(outcomes)
}
