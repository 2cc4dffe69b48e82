// Gives answers new dates.
import time { Date }
import ./consent { Answer, Reply }
import ./faults { Damage }
import ./slips { Register, Slip, SlipId, SlipName }
import ./undated

// `answer` is the one that's quoted, and `date` is its new date.
pub data Redate { answer: Answer, date: Date } where obstacle(answer, date) is none

pub data SlipRedate { id: SlipId, name: SlipName, redate: Redate }

// It stands for all the copies of an answer on a slip, since a merge would write them alike.
pub type SlipAnswer = (SlipId, Answer)

// ## The rules

// A redated yes that matches nothing does nothing.
spec fn counts(one: SlipRedate, register: Register) -> Bool {
  not is_yes(one.redate.answer) or register.answers(one.id).has(one.redate.answer)
}

spec fn is_covered_by(answer: Answer, quoted: Answer) -> Bool {
  answer == quoted
    or (quoted.reply == :yes
      and answer.reply == :unreadable
      and answer.question == quoted.question
      and answer.date == quoted.date)
}

pub spec fn is_covered(
  id: SlipId,
  answer: Answer,
  redates: [SlipRedate],
  register: Register,
) -> Bool {
  any one in redates {
    one.id == id and counts(one, register) and is_covered_by(answer, one.redate.answer)
  }
}

// A yes takes the earliest of its new dates, and any other answer the latest.
spec fn is_chosen(one: SlipRedate, redates: [SlipRedate]) -> Bool {
  every rival in redates {
    if rival.id == one.id and rival.redate.answer == one.redate.answer {
      if is_yes(one.redate.answer) {
        one.redate.date <= rival.redate.date
      } else {
        one.redate.date >= rival.redate.date
      }
    }
  }
}

spec fn is_outcome_of(answer: Answer, redate: Redate) -> Bool {
  answer.question == redate.answer.question
    and answer.date == some(redate.date)
    and answer.reply == if is_yes(redate.answer) { Reply.yes } else { redate.answer.reply }
}

pub spec fn is_outcome(
  id: SlipId,
  answer: Answer,
  redates: [SlipRedate],
  register: Register,
) -> Bool {
  any one in redates {
    one.id == id
      and counts(one, register)
      and is_chosen(one, redates)
      and is_outcome_of(answer, one.redate)
  }
}

// ## Applying them

// Says why the answer can't be given that date, if it can't.
pub fn obstacle(answer: Answer, date: Date) -> Damage? {
  if answer.date is some(old_date) {
    if answer.reply != :yes { return :dated_refusal }
    if date >= old_date { return :not_earlier }
  } else if undated.is_bare_refusal(answer) {
    return :bare_refusal
  }

  none
}

pub fn is_yes(answer: Answer) -> Bool { answer.reply == :yes or undated.was_yes(answer) }

fn Redate.outcome(self) -> Answer {
  claim every answer: Answer { is_outcome_of(answer, self) == (answer == result) }

  Answer {
    question: @answer.question,
    reply: if is_yes(@answer) { :yes } else { @answer.reply },
    date: @date,
  }
}

// Of an answer's new dates, the one that allows least ranks lowest.
fn Redate.rank(self) -> Int {
  if is_yes(@answer) { @date.day_number() } else { -@date.day_number() }
}

fn SlipRedate.target(self) -> SlipAnswer { (@id, @redate.answer) }

// A dated yes takes with it the refusal that a merge may have put on its day.
fn SlipRedate.covers(self) -> List<SlipAnswer> {
  claim every found: SlipAnswer {
    result.has(found) == (found.0 == @id and is_covered_by(found.1, @redate.answer))
  }

  answer = @redate.answer
  if answer.reply == :yes {
    [(@id, answer), (@id, Answer { ..answer, reply: :unreadable })]
  } else {
    [(@id, answer)]
  }
}

// Leaves out each redated yes that matches nothing.
fn counting(redates: [SlipRedate], register: Register) -> List<SlipRedate> {
  claim every one: SlipRedate {
    result.has(one) == (redates.has(one) and counts(one, register))
  }

  ids = Set.of(redates.map(one => one.id)).keys()
  typed = Set.of(ids.flat_map(id => answers_on(id, register)))
  prove every one in redates { ids.has(one.id) }
  prove every one in redates {
    typed.has((one.id, one.redate.answer)) == register.answers(one.id).has(one.redate.answer)
  } by {
    prove answers_on(one.id, register).has((one.id, one.redate.answer))
      == register.answers(one.id).has(one.redate.answer)
  }

  redates.filter(one => not is_yes(one.redate.answer) or typed.has(one.target()))
}

fn answers_on(id: SlipId, register: Register) -> List<SlipAnswer> {
  claim every found: SlipAnswer {
    result.has(found) == (found.0 == id and register.answers(id).has(found.1))
  }

  register.answers(id).map(answer => (id, answer))
}

// Returns the answers that stop counting.
pub fn covered(redates: [SlipRedate], register: Register) -> Set<SlipAnswer> {
  claim every id: SlipId {
    every answer: Answer {
      result.has((id, answer)) == is_covered(id, answer, redates, register)
    }
  }

  counted = counting(redates, register)
  all = counted.flat_map(one => one.covers())
  prove every found: SlipAnswer {
    all.has(found) == any one in counted {
      found.0 == one.id and is_covered_by(found.1, one.redate.answer)
    }
  }

  Set.of(all)
}

// Keeps one redate for each answer.
fn chosen(redates: [SlipRedate]) -> List<SlipRedate> {
  claim every one in result { redates.has(one) and is_chosen(one, redates) }
  claim every one in redates {
    any kept in result {
      kept.id == one.id and kept.redate.answer == one.redate.answer
    }
  }

  redates
    .group_by(one => one.target())
    .values()
    .filter_map(rivals => rivals.min_by(one => one.redate.rank()))
}

fn winners(redates: [SlipRedate], register: Register) -> List<SlipRedate> {
  claim every one in result {
    redates.has(one) and counts(one, register) and is_chosen(one, redates)
  }

  claim every one in redates {
    not counts(one, register) or any kept in result {
      kept.id == one.id
        and kept.redate.answer == one.redate.answer
        and (kept.redate == one.redate or not is_chosen(one, redates))
    }
  }

  counted = counting(redates, register)
  kept = chosen(counted)
  prove every one in kept { is_chosen(one, redates) } by {
    prove every rival in redates {
      if rival.id == one.id and rival.redate.answer == one.redate.answer { counted.has(rival) }
    }
  }

  kept
}

// Returns a slip for each answer's outcome, as if it had been typed in a record.
fn outcomes(redates: [SlipRedate], register: Register) -> List<Slip> {
  proved require every one in redates { slips.is_name_of(one.name, one.id) }

  claim every id: SlipId {
    every answer: Answer {
      slips.is_on_file(result, id, answer) == is_outcome(id, answer, redates, register)
    }
  }

  claim every id: SlipId {
    (any slip in result { slips.is_name_of(slip.name, id) })
      == any one in redates { one.id == id and counts(one, register) }
  }

  kept = winners(redates, register)
  found = kept.map(one => Slip { name: one.name, answers: [one.redate.outcome()] })
  prove every index, one in kept {
    every id: SlipId { slips.is_name_of(found[index].name, id) == (id == one.id) }
  }

  prove every index, one in kept {
    every answer: Answer {
      found[index].answers.has(answer) == is_outcome_of(answer, one.redate)
    }
  }

  found
}

// The outcomes are added last, so that no redate can act on another's.
pub fn applied(take register: Register, redates: [SlipRedate]) -> Register {
  proved require every one in redates { slips.is_name_of(one.name, one.id) }

  claim every id: SlipId {
    every answer: Answer {
      result.answers(id).has(answer)
        == (((old register).answers(id).has(answer)
            and not is_covered(id, answer, redates, old register))
          or is_outcome(id, answer, redates, old register))
    }
  }

  claim every id: SlipId {
    result.has(id)
      == ((old register).has(id)
        or any one in redates { one.id == id and not is_yes(one.redate.answer) })
  }

  claim redates.size > 0 or identical(result, old register)

  if redates.is_empty() { return register }

  added = outcomes(redates, register)
  register.remove_answers(covered(redates, register))
  register.add_all(added)
  prove every id: SlipId {
    every answer: Answer {
      slips.answers_for(added, id).has(answer) == slips.is_on_file(added, id, answer)
    }
  }

  register
}

// `typed` is a yes to the same question, and has no date or one that's no earlier.
pub spec fn backs(typed: Answer, yes: Answer) -> Bool {
  is_yes(typed) and typed.question == yes.question and not consent.is_later(yes, typed)
}

pub proof fn every_yes_was_typed(
  register: Register,
  redates: [SlipRedate],
  id: SlipId,
  yes: Answer,
) {
  require yes.reply == :yes

  claim if register.answers(id).has(yes) or is_outcome(id, yes, redates, register) {
    any typed in register.answers(id) { backs(typed, yes) }
  }
}
