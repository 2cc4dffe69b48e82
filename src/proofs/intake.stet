// The lemmas behind the intake's claims.
part of intake

proof fn still_overruled(answers: [Answer], added: [Slip], id: SlipId, today: Date) {
  require consent.overrules_every_future_yes(answers, today)
  require every slip in added { consent.overrules_every_future_yes(slip.answers, today) }

  claim consent.overrules_every_future_yes(answers + slips.answers_for(added, id), today)

  prove consent.overrules_every_future_yes(slips.answers_for(added, id), today)
}

spec fn is_added_refusal(refusal: Answer, answers: [Answer], day: Date) -> Bool {
  any answer in answers {
    consent.is_future_yes(answer, day) and refusal == Answer { ..answer, reply: :unreadable }
  }
}

proof fn slip_reads_back(slip: Slip, again: Slip, id: SlipId, day: Date) {
  require codec.is_read_back(again, slip, day)

  claim slips.is_name_of(again.name, id) == slips.is_name_of(slip.name, id)
  claim every answer in slip.answers { again.answers.has(answer) }
  claim every answer in again.answers {
    slip.answers.has(answer) or is_added_refusal(answer, slip.answers, day)
  }
}

proof fn answers_read_back(written: [Slip], again: [Slip], id: SlipId, day: Date) {
  require again.size == written.size
  require every index, slip in written { codec.is_read_back(again[index], slip, day) }
  decreases written.size

  spec before = slips.answers_for(written, id)
  spec after = slips.answers_for(again, id)
  claim every answer in before { after.has(answer) }
  claim every answer in after { before.has(answer) or is_added_refusal(answer, before, day) }

  if written.size > 0 {
    last = written.size - 1
    answers_read_back(written[..last], again[..last], id, day)
    slip_reads_back(written[last], again[last], id, day)
    prove before
      == slips.answers_for(written[..last], id)
        + if slips.is_name_of(written[last].name, id) { written[last].answers } else { [] }
    prove after
      == slips.answers_for(again[..last], id)
        + if slips.is_name_of(again[last].name, id) { again[last].answers } else { [] }
  }
}

proof fn more_refusals_allow_no_more(answers: [Answer], more: [Answer], question: Question) {
  require every answer in answers { more.has(answer) }
  require every answer in more { answers.has(answer) or answer.reply != :yes }

  claim if consent.has_fresh_consent(more, question) {
    consent.has_fresh_consent(answers, question)
  }
}
