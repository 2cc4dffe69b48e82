// Slips, and the register that merges them. Merging only ever adds answers, so that no copy can
// take a withdrawal away.
import ./consent { Answer }
import ./names { Name }

// A slip's two names, as they were typed.
pub data SlipName { child: Name, trip: Name }

pub data Slip { name: SlipName, answers: List<Answer> }

// The keys of a slip's names. Slips with the same id are about the same child on the same trip.
pub data SlipId { trip: Text, child: Text }

pub SlipId is Ordered

pub fn SlipId.new(child: Str, trip: Str) -> SlipId {
  SlipId { trip: names.key(trip), child: names.key(child) }
}

pub fn SlipName.id(self) -> SlipId { SlipId(@child, @trip) }
pub fn SlipName.rank(self) -> List<Rank> { [spelling_rank(@child), spelling_rank(@trip)] }

pub spec fn is_name_of(name: SlipName, id: SlipId) -> Bool {
  has_key(name.child, id.child) and has_key(name.trip, id.trip)
}

pub type Register { by_id: Map<SlipId, Slip> }
  claim every id, slip in @by_id { is_name_of(slip.name, id) }

pub spec fn has_key(name: Str, key: Str) -> Bool {
  names.key(name) returns _ and names.key(name) == key
}

pub fn Register.new() -> Register {
  claim every id: SlipId { result.answers(id).is_empty() }

  Register { by_id: Map() }
}

pub fn Register.has(self, id: SlipId) -> Bool { @by_id.has(id) }

pub fn Register.ids(self) -> List<SlipId> {
  claim every id: SlipId { result.has(id) == @has(id) }

  @by_id.keys()
}

// Returns the slip's names as a merged file spells them.
pub fn Register.name(self, id: SlipId) -> SlipName {
  require @has(id)

  claim is_name_of(result, id)

  @by_id[id].name
}

pub fn Register.answers(self, id: SlipId) -> [Answer] {
  if @by_id.get(id) is some(slip) { slip.answers } else { [] }
}

fn Register.add(edit self, slip: Slip) {
  claim @answers(slip.name.id()) == (old self).answers(slip.name.id()) + slip.answers
  claim every other: SlipId {
    other == slip.name.id() or @answers(other) == (old self).answers(other)
  }

  claim every id: SlipId { @has(id) == (id == slip.name.id() or (old self).has(id)) }

  edit merged = @by_id.get_or_insert(slip.name.id(), Slip { ..slip, answers: [] })
  merged.answers.extend(slip.answers)

  SlipName { child, trip } = slip.name
  if spelling_rank(child) < spelling_rank(merged.name.child) { merged.name.child = child }
  if spelling_rank(trip) < spelling_rank(merged.name.trip) { merged.name.trip = trip }
}

pub type Rank = (Bool, Int, Str)

// The lowest spelling is kept, so that it doesn't matter which came first. "Ada Byron" is lower
// than "ADA BYRON", "Ada  Byron" and "ada byron".
fn spelling_rank(name: Str) -> Rank { (name == name.upper_ascii(), name.size, name) }

pub fn Register.add_all(edit self, slips: [Slip]) {
  claim every id: SlipId {
    @answers(id) == (old self).answers(id) + answers_for(slips, id)
  }

  claim every slip in slips { @has(slip.name.id()) }
  claim every id: SlipId {
    @has(id) == ((old self).has(id) or any slip in slips { is_name_of(slip.name, id) })
  }

  for index, slip in slips {
    invariant every id: SlipId {
      @has(id) == ((old self).has(id) or any done in slips[..index] { is_name_of(done.name, id) })
    }

    invariant every done in slips[..index] { @has(done.name.id()) }
    invariant every id: SlipId {
      @answers(id) == (old self).answers(id) + answers_for(slips[..index], id)
    }

    @add(slip)
  }
}

// These two are only for applying corrections, to a register that won't be merged.
pub fn Register.remove_answers(edit self, answers: Set<(SlipId, Answer)>) {
  claim every id: SlipId { @has(id) == (old self).has(id) }
  claim every id: SlipId {
    every answer: Answer {
      @answers(id).has(answer)
        == ((old self).answers(id).has(answer) and not answers.has((id, answer)))
    }
  }

  for id, edit slip in @by_id { slip.answers.retain(answer => not answers.has((id, answer))) }
}

pub fn Register.remove_all(edit self, ids: Set<SlipId>) {
  claim every id: SlipId {
    if ids.has(id) {
      not @has(id)
    } else {
      @has(id) == (old self).has(id) and @answers(id) == (old self).answers(id)
    }
  }

  @by_id.retain((id, _) => not ids.has(id))
}

pub spec fn answers_for(slips: [Slip], id: SlipId) -> [Answer] {
  claim every answer in result {
    any slip in slips { is_name_of(slip.name, id) and slip.answers.has(answer) }
  }

  claim every slip in slips {
    not is_name_of(slip.name, id) or every answer in slip.answers { result.has(answer) }
  }

  slips.flat_map(slip => if is_name_of(slip.name, id) { slip.answers } else { [] })
}

// Returns one slip for each child on each trip. The list is the same whatever order the slips were
// added in, and however often.
pub fn Register.slips(self) -> List<Slip> {
  claim every id: SlipId {
    every answer in @answers(id) { is_on_file(result, id, answer) }
  }

  claim every slip in result {
    every answer in slip.answers { @answers(slip.name.id()).has(answer) }
  }

  @by_id.keys().sorted().map(id => Slip { ..@by_id[id], answers: in_order(@by_id[id].answers) })
}

pub spec fn is_on_file(slips: [Slip], id: SlipId, answer: Answer) -> Bool {
  any slip in slips { is_name_of(slip.name, id) and slip.answers.has(answer) }
}

// Lists each answer once. A question's standing answer comes before its earlier ones, so a line
// that's cut short can't lose a withdrawal and keep the yes that it withdrew.
fn in_order(answers: [Answer]) -> List<Answer> {
  claim every answer in answers { result.has(answer) }
  claim every answer in result { answers.has(answer) }

  var ordered =
    answers.sorted_by(answer => (-Int(answer.question), answer.precedence(), answer.remark[..]))
  ordered.dedup()
  ordered.reversed()
}
