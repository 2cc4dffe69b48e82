// Gathers the slips of several files, along with what's wrong with them.
part proofs/intake

import time { Date }
import ./codec
import ./consent { Answer, Question }
import ./corrections { Change, Correction, Ledger }
import ./faults { Problem }
import ./groups { Group }
import ./joins
import ./redates { SlipAnswer }
import ./rolls
import ./slips { Register, Slip, SlipId }

pub type Intake {
  today: Date,
  register: Register = Register(),
  ledger: Ledger = Ledger(),
  has_broken_record: Bool = false,
  pub readonly record_count: Int = 0,
  reports: List<Report> = [],
}
  // Nothing is merged or printed on the strength of a yes from the future.
  claim every id: SlipId {
    consent.overrules_every_future_yes(@register.answers(id), @today)
  }

  claim @ledger.has_no_future_date(@today)

data Report { file_name: Text, problem: Problem }

pub data BrokenRecord {}

pub BrokenRecord is Shown {
  fn text(self) -> LogLine {
    "nothing was done, because a broken record could hide a withdrawal"
  }
}

pub fn Intake.new(today: Date) -> Intake { Intake { today } }

pub fn Intake.add_file(edit self, name: Str, file: [u8]) {
  // The register gains the file's answers, and loses none of its own.
  claim every id: SlipId {
    @register.answers(id)
      == (old @register).answers(id) + slips.answers_for(codec.read(file, @today).slips, id)
  }

  // That goes for slips too, even those with no answers.
  claim every slip in codec.read(file, @today).slips { @register.has(slip.name.id()) }
  claim every id: SlipId { @register.has(id) or not (old @register).has(id) }

  // The same goes for corrections and undos.
  claim every id: Correction<SlipId> {
    @ledger.has(id)
      == ((old @ledger).has(id) or corrections.is_among(id, codec.read(file, @today).corrections))
  }

  // So a correction holds until a file undoes it, and no file brings it back.
  claim every change: Change<SlipId> {
    undo = Correction { change, is_undo: true }
    if (old @ledger).has(undo) or corrections.is_among(undo, codec.read(file, @today).corrections) {
      not @ledger.holds(change)
    } else {
      @ledger.holds(change) or not (old @ledger).holds(change)
    }
  }

  claim @has_broken_record
    == (old @has_broken_record
      or codec.read(file, @today).problems.any(problem => problem.fault is :broken(_)))

  claim @today == old @today
  claim @reports
    == old @reports
      + codec.read(file, @today).problems.map(problem => Report { file_name: name, problem })

  contents = codec.read(file, @today)
  proof codec.no_future_yes_stands(file, @today)
  proof codec.no_future_date_is_given(file, @today)
  prove every id: SlipId {
    consent.overrules_every_future_yes(
      @register.answers(id) + slips.answers_for(contents.slips, id),
      @today,
    )
  } by {
    still_overruled(@register.answers(id), contents.slips, id, @today)
  }

  @register.add_all(contents.slips)
  @ledger.add_all(contents.corrections)
  @record_count += contents.slips.size + contents.corrections.size
  @reports.append(contents.problems.map(problem => Report { file_name: name, problem }))
  if contents.problems.any(problem => problem.fault is :broken(_)) { @has_broken_record = true }
}

// A redate in any file may cover an answer in any other, so call this once they've all been added.
// A file that's read twice is only reported once.
pub fn Intake.messages(self) -> List<Text> {
  claim every report in @reports { @covers(report.problem) or result.has(report.message()) }
  claim every message in result {
    any report in @reports { not @covers(report.problem) and message == report.message() }
  }

  covered = redates.covered(@ledger.redates(), @register)
  open = @reports.filter_map(report => {
    if is_covered(report.problem, covered) { none } else { report.message() }
  })

  prove every message in open {
    any report in @reports { not @covers(report.problem) and message == report.message() }
  }

  Set.of(open).into_list()
}

spec fn Intake.covers(self, problem: Problem) -> Bool {
  problem.fault is :flawed(flawed) and any id: SlipId {
    slips.is_name_of(flawed.slip, id)
      and redates.is_covered(id, flawed.answer, @ledger.redates(), @register)
  }
}

fn is_covered(problem: Problem, covered: Set<SlipAnswer>) -> Bool {
  claim result
    == (problem.fault is :flawed(flawed) and any id: SlipId {
      slips.is_name_of(flawed.slip, id) and covered.has((id, flawed.answer))
    })

  not covered.is_empty()  // This only saves time, since a name's key is slow to work out.
    and problem.fault is :flawed(flawed)
    and covered.has((flawed.slip.id(), flawed.answer))
}

fn Report.message(self) -> Text {
  claim result == "{@file_name}:{@problem.line_number}: {@problem.message()}"

  "{@file_name}:{@problem.line_number}: {@problem.message()}"
}

// These two are the only ways to the slips, so that nothing is merged or printed from a part of
// them.
pub fn Intake.merged_file(self) -> List<u8> {
  claim fails == @has_broken_record

  if @has_broken_record { fail BrokenRecord {} }
  codec.write(@register.slips(), @ledger.corrections())
}

pub fn Intake.corrected_register(take self, all_groups: [Group]) -> Register {
  claim (fails BrokenRecord) == @has_broken_record
  claim fails == (@has_broken_record or joins.has_clash(@ledger.joins(), all_groups))

  // The redates come before the joins.
  claim if succeeds {
    redated = redates.applied(old @register, @ledger.redates())
    identical(result, joins.applied(redated, @ledger.joins(), all_groups))
  }

  // If there are no corrections, or all are undone, the sheets get the slips as they were read.
  claim if not @has_broken_record and every change: Change<SlipId> { not @ledger.holds(change) } {
    succeeds and identical(result, old @register)
  }

  if @has_broken_record { fail BrokenRecord {} }
  prove if @ledger.joins().first() is some(join) { @ledger.holds(:same(join.0, join.1)) }
  prove if @ledger.redates().first() is some(one) { @ledger.holds(:redate(one.id, one.redate)) }
  redated = redates.applied(take @register, @ledger.redates())
  joins.applied(redated, @ledger.joins(), all_groups)
}

// Whatever the corrections, a `no` or `withdrawn` with a date counts on that date for the child
// that it was typed for or is joined to. If there's no such child, it stays on its own slip.
pub proof fn no_correction_hides_a_dated_refusal(
  intake: Intake,
  all_groups: [Group],
  typed_under: SlipId,
  refusal: Answer,
) {
  require intake.corrected_register(all_groups) succeeds
  require intake.register.answers(typed_under).has(refusal)
  require refusal.reply is :no | :withdrawn, refusal.date is not none

  spec corrected = intake.corrected_register(all_groups)
  spec all_joins = intake.ledger.joins()
  claim every child: SlipId {
    if rolls.is_placed(child, all_groups) and joins.is_joined(typed_under, child, all_joins) {
      corrected.answers(child).has(refusal)
    }
  }

  claim joins.is_on_a_sheet(typed_under, all_joins, all_groups)
    or corrected.answers(typed_under).has(refusal)

  // No redate can quote a refusal that has a date.
  prove not redates.is_covered(typed_under, refusal, intake.ledger.redates(), intake.register)
  prove redates.applied(intake.register, intake.ledger.redates()).answers(typed_under).has(refusal)
}

// Whatever the corrections, a yes on a slip was typed on that slip or on one that's joined to it.
pub proof fn no_correction_makes_up_a_yes(
  intake: Intake,
  all_groups: [Group],
  id: SlipId,
  yes: Answer,
) {
  require intake.corrected_register(all_groups) succeeds
  require intake.corrected_register(all_groups).answers(id).has(yes), yes.reply == :yes

  claim any typed_under: SlipId {
    joins.is_joined(typed_under, id, intake.ledger.joins())
      and any typed in intake.register.answers(typed_under) { redates.backs(typed, yes) }
  }

  redated = redates.applied(intake.register, intake.ledger.redates())
  prove any from: SlipId {
    redated.answers(from).has(yes) and joins.is_joined(from, id, intake.ledger.joins())
  }

  prove every from: SlipId {
    if redated.answers(from).has(yes) {
      any typed in intake.register.answers(from) { redates.backs(typed, yes) }
    }
  } by {
    redates.every_yes_was_typed(intake.register, intake.ledger.redates(), from, yes)
  }
}

// `add_file` adds `again` to the register when the merged file is read on `day`, whether that's to
// merge it again or to print from it.
pub proof fn merged_file_reads_back(intake: Intake, day: Date, id: SlipId) {
  require intake.merged_file() succeeds

  spec contents = codec.read(intake.merged_file(), day)
  spec merged = intake.register.answers(id)
  spec again = slips.answers_for(contents.slips, id)
  claim every answer in merged { again.has(answer) }

  // Only a day before one of the new dates can break a record, or lose a correction.
  claim day < intake.today or intake.ledger.has_no_future_date(day)
  claim if intake.ledger.has_no_future_date(day) {
    not codec.is_stopped(contents.problems) and every correction: Correction<SlipId> {
      corrections.is_among(correction, contents.corrections) == intake.ledger.has(correction)
    }
  }

  // Only a clock that has gone back can add anything, and that never allows more.
  claim if day >= intake.today {
    every answer in again { merged.has(answer) }
  }

  claim every answer in again {
    merged.has(answer) or (answer.reply != :yes and answer.date is not none)
  }

  claim every question: Question {
    if consent.has_fresh_consent(again, question) { consent.has_fresh_consent(merged, question) }
  }

  written = intake.register.slips()
  codec.reads_back_on_any_day(written, intake.ledger.corrections(), day)
  prove if intake.ledger.has_no_future_date(day) {
    every correction in intake.ledger.corrections() {
      not corrections.is_from_the_future(correction, day)
    }
  }

  prove every answer in merged { slips.answers_for(written, id).has(answer) }
  prove every answer in slips.answers_for(written, id) { merged.has(answer) }
  answers_read_back(written, contents.slips, id, day)
  prove every answer in again { merged.has(answer) or is_added_refusal(answer, merged, day) }
  prove consent.overrules_every_future_yes(merged, intake.today)
  prove every question: Question {
    if consent.has_fresh_consent(again, question) { consent.has_fresh_consent(merged, question) }
  } by {
    more_refusals_allow_no_more(merged, again, question)
  }
}
