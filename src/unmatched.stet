// The refusals on slips that are on no sheet. Nobody knows who was meant, so each sheet lists those
// that could overrule one of its yeses.
import ./consent { Answer, Question }
import ./groups { Group, Roll }
import ./names
import ./slips { Register, SlipId }

// The key of the name that's taken to be spelled right.
type TrustedName = trip(Text) | child(Text)

// `answer` is the one that stands on the slip.
data Refusal { id: SlipId, name: TrustedName, answer: Answer }

// Each list is in order of precedence, so that a sheet needn't look at those that it won't list.
pub type Unmatched { refusals: Map<(TrustedName, Question), List<Refusal>> }

pub data Listing { id: SlipId, questions: List<Question> }

pub fn Unmatched.new(roll: Roll, register: Register) -> Unmatched {
  all = register.ids()
    .filter(id => not roll.placed.has(id))
    .flat_map(id => { refusals_on(id, roll, register) })

  ordered = all.sorted_by(refusal => refusal.answer.precedence())
  Unmatched { refusals: ordered.group_by(refusal => (refusal.name, refusal.answer.question)) }
}

fn refusals_on(id: SlipId, roll: Roll, register: Register) -> List<Refusal> {
  name: TrustedName = if roll.trips.has(id.trip) { :trip(id.trip) } else { :child(id.child) }
  Question.all
    .filter_map(question => consent.standing_answer(register.answers(id), question))
    .filter(answer => answer.reply != :yes)
    .map(answer => Refusal { id, name, answer })
}

// Returns the slips that the group's sheet has to list, in the order of a merged file.
pub fn Unmatched.listings(self, group: Group, register: Register) -> List<Listing> {
  if @refusals.is_empty() { return [] }

  trip = names.key(group.trip)
  children = group.children.map(child => names.key(child))
  found = Question.all.map(question => Set.of(@overruling(trip, children, question, register)))
  Set.of(found.flat_map(ids => ids.keys())).keys().sorted().map(id => Listing {
    id,
    questions: Question.all.filter(question => found[Int(question)].has(id)),
  })
}

data Consent { child: Text, yes: Answer }

fn Unmatched.overruling(
  self,
  trip: Str,
  children: [Text],
  question: Question,
  register: Register,
) -> List<SlipId> {
  consents = children.filter_map(child => {
    answer = try consent.standing_answer(register.answers(SlipId { trip, child }), question)
    if answer.reply == :yes { Consent { child, yes: answer } } else { none }
  })

  // A refusal that overrules any of the yeses overrules the earliest.
  earliest = consents.min_by(one => one.yes.precedence()) else return []
  @after(:trip(trip), earliest.yes) + consents.flat_map(one => @after(:child(one.child), one.yes))
}

fn Unmatched.after(self, name: TrustedName, yes: Answer) -> List<SlipId> {
  refusals = @refusals.get((name, yes.question)) else return []
  first = refusals.partition_point(refusal => refusal.answer.precedence() < yes.precedence())
  refusals[first..].map(refusal => refusal.id)
}
