// The terms and lemmas behind the claims about unmatched refusals.
part of unmatched

spec fn is_in_order(refusals: [Refusal]) -> Bool {
  every later in 0..refusals.size {
    every earlier in 0..later {
      refusals[earlier].answer.precedence() <= refusals[later].answer.precedence()
    }
  }
}

spec fn is_index(refusals: Index) -> Bool {
  every key, list in refusals {
    is_in_order(list) and every refusal in list { refusal.key() == key }
  }
}

proof fn part_is_in_order(refusals: [Refusal], key: (TrustedName, Question)) {
  require is_in_order(refusals)
  decreases refusals.size

  claim is_in_order(refusals.filter(refusal => refusal.key() == key))

  if refusals.last() is some(last) {
    earlier = refusals[..refusals.size - 1]
    part_is_in_order(earlier, key)
  }
}

spec fn is_indexed(index: Index, refusal: Refusal) -> Bool {
  index.get(refusal.key()) is some(list) and list.has(refusal)
}

spec fn is_refusal_on(refusal: Refusal, id: SlipId, roll: Roll, register: Register) -> Bool {
  refusal.id == id
    and refusal.name == trusted_name(id, roll)
    and refusal.answer.reply != :yes
    and standing_answer(register.answers(id), refusal.answer.question) == some(refusal.answer)
}

spec fn Unmatched.is_made_from(self, roll: Roll, register: Register) -> Bool {
  is_index(@refusals) and every refusal: Refusal {
    is_indexed(@refusals, refusal)
      == (not roll.placed.has(refusal.id) and is_refusal_on(refusal, refusal.id, roll, register))
  }
}

spec fn Unmatched.has_later(self, id: SlipId, name: TrustedName, yes: Answer) -> Bool {
  @refusals.get((name, yes.question)) is some(list) and any refusal in list {
    refusal.id == id and refusal.answer.precedence() >= yes.precedence()
  }
}

spec fn Unmatched.overrules(
  self,
  id: SlipId,
  own: SlipId,
  question: Question,
  register: Register,
) -> Bool {
  consent_of(own, question, register) is some(one)
    and (@has_later(id, :trip(own.trip), one.yes) or @has_later(id, :child(own.child), one.yes))
}

spec fn stands_over(added: [Answer], yes: Answer) -> Bool {
  standing_answer(added, yes.question) is some(answer)
    and answer.reply != :yes
    and answer.precedence() >= yes.precedence()
}

proof fn standing_answers_decide(added: [Answer], answers: [Answer], question: Question) {
  claim turns_to_no(added, answers, question)
    == (standing_answer(answers, question) is some(yes)
      and yes.reply == :yes
      and stands_over(added, yes))

  prove consent.is_allowed(answers, question) == has_fresh_consent(answers, question)
}

proof fn later_refusal_stands(
  unmatched: Unmatched,
  roll: Roll,
  register: Register,
  id: SlipId,
  name: TrustedName,
  yes: Answer,
) {
  require unmatched.is_made_from(roll, register)

  claim unmatched.has_later(id, name, yes)
    == (not roll.placed.has(id)
      and name == trusted_name(id, roll)
      and stands_over(register.answers(id), yes))

  if standing_answer(register.answers(id), yes.question) is some(answer) {
    refusal = Refusal { id, name, answer }
    prove is_indexed(unmatched.refusals, refusal)
      == (not roll.placed.has(id) and is_refusal_on(refusal, id, roll, register))
  }

  if unmatched.refusals.get((name, yes.question)) is some(list) {
    prove every refusal in list {
      refusal.name == name
        and refusal.answer.question == yes.question
        and is_indexed(unmatched.refusals, refusal)
    }
  }
}

proof fn overrules_follows_the_rule(
  unmatched: Unmatched,
  roll: Roll,
  register: Register,
  id: SlipId,
  own: SlipId,
  question: Question,
) {
  require unmatched.is_made_from(roll, register), roll.trips.has(own.trip)

  claim unmatched.overrules(id, own, question, register)
    == (not roll.placed.has(id)
      and (id.trip == own.trip or (id.child == own.child and not roll.trips.has(id.trip)))
      and turns_to_no(register.answers(id), register.answers(own), question))

  standing_answers_decide(register.answers(id), register.answers(own), question)
  if consent_of(own, question, register) is some(one) {
    later_refusal_stands(unmatched, roll, register, id, :trip(own.trip), one.yes)
    later_refusal_stands(unmatched, roll, register, id, :child(own.child), one.yes)
  }
}
