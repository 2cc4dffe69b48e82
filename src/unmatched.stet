// The refusals on unmatched slips, which are those that are on no sheet. Nobody knows who was
// meant, so each sheet lists those that could overrule one of its yeses.
part proofs/unmatched

import ./consent { Answer, Question, has_fresh_consent, standing_answer }
import ./groups { Group }
import ./rolls { Roll }
import ./slips { Register, SlipId }

// The key of the name that's taken to be spelled right.
type TrustedName = trip(Text) | child(Text)

// `answer` is the one that stands on the slip.
data Refusal { id: SlipId, name: TrustedName, answer: Answer }
data Consent { id: SlipId, yes: Answer }

// Each list is in order of precedence, so that a sheet needn't look at those that it won't list.
type Index = Map<(TrustedName, Question), List<Refusal>>

pub type Unmatched { refusals: Index }

pub data Listing { id: SlipId, questions: List<Question> }

// ## The rule

pub spec fn is_listed(listings: [Listing], id: SlipId, question: Question) -> Bool {
  any listing in listings { listing.id == id and listing.questions.has(question) }
}

// The slip is on no sheet, and has either `own`'s trip, or its child and a trip that has no groups.
spec fn could_be(id: SlipId, own: SlipId, all_groups: [Group]) -> Bool {
  not rolls.is_placed(id, all_groups)
    and (id.trip == own.trip or (id.child == own.child and not rolls.has_trip(all_groups, id.trip)))
}

spec fn turns_to_no(added: [Answer], answers: [Answer], question: Question) -> Bool {
  has_fresh_consent(answers, question) and not has_fresh_consent(answers + added, question)
}

// A sheet lists a slip under a question exactly when changing one of the slip's names could turn a
// yes in that column into NO.
pub proof fn lists_what_could_overrule(
  all_groups: [Group],
  group: Group,
  register: Register,
  id: SlipId,
  question: Question,
) {
  require all_groups.has(group)

  spec listings = Unmatched(Roll(all_groups), register).listings(group, register)
  claim is_listed(listings, id, question) == any own in group.ids() {
    could_be(id, own, all_groups)
      and turns_to_no(register.answers(id), register.answers(own), question)
  }

  roll = Roll(all_groups)
  unmatched = Unmatched(roll, register)
  prove every own in group.ids() {
    unmatched.overrules(id, own, question, register)
      == (could_be(id, own, all_groups)
        and turns_to_no(register.answers(id), register.answers(own), question))
  } by {
    overrules_follows_the_rule(unmatched, roll, register, id, own, question)
  }
}

// ## Finding them

pub fn Unmatched.new(roll: Roll, register: Register) -> Unmatched {
  claim result.is_made_from(roll, register)

  all = register.ids()
    .filter(id => not roll.placed.has(id))
    .flat_map(id => refusals_on(id, roll, register))
  prove every refusal in all {
    not roll.placed.has(refusal.id) and is_refusal_on(refusal, refusal.id, roll, register)
  }

  prove every refusal: Refusal {
    if not roll.placed.has(refusal.id) and is_refusal_on(refusal, refusal.id, roll, register) {
      all.has(refusal)
    }
  } by {
    prove register.ids().has(refusal.id)
    prove refusals_on(refusal.id, roll, register).has(refusal)
  }

  Unmatched { refusals: index_of(all) }
}

fn index_of(refusals: [Refusal]) -> Index {
  claim is_index(result)
  claim every refusal: Refusal { is_indexed(result, refusal) == refusals.has(refusal) }

  ordered = refusals.sorted_by(refusal => refusal.answer.precedence())
  prove every refusal in ordered { refusals.has(refusal) }
  grouped = ordered.group_by(refusal => refusal.key())
  prove every key, list in grouped { list == ordered.filter(refusal => refusal.key() == key) }
  prove every key, list in grouped { is_in_order(list) } by { part_is_in_order(ordered, key) }
  prove every _, list in grouped {
    every refusal in list { ordered.has(refusal) }
  }

  grouped
}

fn Refusal.key(self) -> (TrustedName, Question) { (@name, @answer.question) }

fn refusals_on(id: SlipId, roll: Roll, register: Register) -> List<Refusal> {
  claim every refusal: Refusal {
    result.has(refusal) == is_refusal_on(refusal, id, roll, register)
  }

  name = trusted_name(id, roll)
  var found = List<Refusal>()
  for question in Question.all {
    answer = standing_answer(register.answers(id), question) else continue
    if answer.reply != :yes { found.push(Refusal { id, name, answer }) }
  }

  found
}

fn trusted_name(id: SlipId, roll: Roll) -> TrustedName {
  if roll.trips.has(id.trip) { :trip(id.trip) } else { :child(id.child) }
}

// Returns the slips that the group's sheet has to list, in the order of a merged file.
pub fn Unmatched.listings(self, group: Group, register: Register) -> List<Listing> {
  claim not is_index(@refusals) or every id: SlipId {
    every question: Question {
      is_listed(result, id, question)
        == any own in group.ids() { @overrules(id, own, question, register) }
    }
  }

  if @refusals.is_empty() { return [] }

  children = group.ids()
  found = Question.all.map(question => @overruling(children, question, register))
  by_slip(found)
}

// `found` has the slips for each question.
fn by_slip(found: [Set<SlipId>]) -> List<Listing> {
  require found.size == Question.all.size
  claim every id: SlipId {
    every question: Question {
      is_listed(result, id, question) == found[Int(question)].has(id)
    }
  }

  Set.of(found.flat_map(ids => ids.keys())).keys().sorted().map(id => Listing {
    id,
    questions: Question.all.filter(question => found[Int(question)].has(id)),
  })
}

fn Unmatched.overruling(
  self,
  children: [SlipId],
  question: Question,
  register: Register,
) -> Set<SlipId> {
  proved require every one in children { one.trip == children[0].trip }

  claim not is_index(@refusals) or every id: SlipId {
    result.has(id) == any own in children { @overrules(id, own, question, register) }
  }

  consents = children.filter_map(own => consent_of(own, question, register))

  // A refusal that overrules any of the yeses overrules the earliest.
  earliest = consents.min_by(one => one.yes.precedence()) else return Set()
  by_trip = @after(:trip(earliest.id.trip), earliest.yes)
  by_child = consents.flat_map(one => @after(:child(one.id.child), one.yes))
  prove every own in children {
    if consent_of(own, question, register) is some(one) { consents.has(one) }
  }

  prove every one in consents {
    any own in children { consent_of(own, question, register) == some(one) }
  }

  prove not is_index(@refusals) or every id: SlipId {
    by_child.has(id) == any one in consents { @has_later(id, :child(one.id.child), one.yes) }
  }

  Set.of(by_trip + by_child)
}

fn consent_of(id: SlipId, question: Question, register: Register) -> Consent? {
  answer = try standing_answer(register.answers(id), question)
  if answer.reply == :yes { Consent { id, yes: answer } } else { none }
}

fn Unmatched.after(self, name: TrustedName, yes: Answer) -> List<SlipId> {
  claim not is_index(@refusals) or every id: SlipId { result.has(id) == @has_later(id, name, yes) }

  refusals = @refusals.get((name, yes.question)) else return []
  first = refusals.partition_point(refusal => refusal.answer.precedence() < yes.precedence())
  refusals[first..].map(refusal => refusal.id)
}
