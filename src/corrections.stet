// The office's corrections, and the ledger that merges them. Like the register it only ever grows,
// so that no copy can take away a correction or an undo.
import time { Date }
import ./redates { Redate, SlipRedate }
import ./slips { SlipId, SlipName, is_name_of }

// `S` stands for a slip, by its names as they were typed or by their keys.
pub type Change<S> = same(S, S) | redate(S, Redate)

pub data Correction<S> { change: Change<S>, is_undo: Bool = false }

// Copies of a correction have the same id, however they're spelled and whichever slip is first.
pub spec fn has_id(correction: Correction<SlipName>, id: Correction<SlipId>) -> Bool {
  correction.is_undo == id.is_undo and match (correction.change, id.change) {
    (:same(one, other), :same(low, high)) => low <= high
      and ((is_name_of(one, low) and is_name_of(other, high))
        or (is_name_of(one, high) and is_name_of(other, low)))
    (:redate(name, redate), :redate(slip, quoted)) => is_name_of(name, slip) and redate == quoted
    else => false
  }
}

pub spec fn is_among(id: Correction<SlipId>, corrections: [Correction<SlipName>]) -> Bool {
  any correction in corrections { has_id(correction, id) }
}

pub spec fn is_from_the_future<S>(correction: Correction<S>, today: Date) -> Bool {
  correction.change is :redate(_, redate) and redate.date > today
}

pub type Ledger { by_id: Map<Correction<SlipId>, Correction<SlipName>> }
  claim every id, correction in @by_id { has_id(correction, id) }

pub fn Ledger.new() -> Ledger {
  claim every id: Correction<SlipId> { not result.has(id) }

  Ledger { by_id: Map() }
}

pub fn Ledger.has(self, id: Correction<SlipId>) -> Bool { @by_id.has(id) }

pub spec fn Ledger.has_no_future_date(self, today: Date) -> Bool {
  every id: Correction<SlipId> { not (@has(id) and is_from_the_future(id, today)) }
}

pub fn Ledger.add_all(edit self, corrections: [Correction<SlipName>]) {
  claim every id: Correction<SlipId> {
    @has(id) == ((old self).has(id) or is_among(id, corrections))
  }

  for correction in corrections { @add(correction) }
}

// The copy with the lowest spelling is kept, so that it doesn't matter which came first.
fn Ledger.add(edit self, correction: Correction<SlipName>) {
  claim every id: Correction<SlipId> { @has(id) == ((old self).has(id) or has_id(correction, id)) }

  (id, spelled) = normalized(correction.change)
  added = Correction { ..correction, change: spelled }
  edit kept = @by_id.get_or_insert(Correction { change: id, is_undo: correction.is_undo }, added)
  if spelling_rank(spelled) < spelling_rank(kept.change) { kept = added }
}

// A join has no direction, so its slips are put in order.
fn normalized(change: Change<SlipName>) -> (Change<SlipId>, Change<SlipName>) {
  claim has_id(Correction { change: result.1 }, Correction { change: result.0 })
  claim every id: Change<SlipId> {
    has_id(Correction { change }, Correction { change: id }) == (id == result.0)
  }

  match change {
    :redate(slip, redate) => (:redate(slip.id(), redate), change)
    :same(one, other) => {
      (one_id, other_id) = (one.id(), other.id())
      if (one_id, one.rank()) <= (other_id, other.rank()) {
        (:same(one_id, other_id), change)
      } else {
        (:same(other_id, one_id), :same(other, one))
      }
    }
  }
}

fn spelling_rank(change: Change<SlipName>) -> List<slips.Rank> {
  match change {
    :same(one, other) => one.rank() + other.rank()
    :redate(slip, _) => slip.rank()
  }
}

// Returns each correction once, undone or not, and then each undo. The list is the same whatever
// order they were added in, and however often.
pub fn Ledger.corrections(self) -> List<Correction<SlipName>> {
  claim every id: Correction<SlipId> { is_among(id, result) == @has(id) }
  claim every correction in result {
    any id: Correction<SlipId> { @has(id) and has_id(correction, id) }
  }

  @by_id.keys().sorted_by(id => (id.is_undo, place(id.change))).map(id => @by_id[id])
}

// The joins come first. No two changes have the same place.
fn place(change: Change<SlipId>) -> (Int, List<SlipId>, List<Int>, Text) {
  match change {
    :same(one, other) => (0, [one, other], [], "")
    :redate(id, Redate { answer, date }) => {
      (day, reply) = answer.precedence()
      (1, [id], [Int(answer.question), day, reply, date.day_number()], answer.remark)
    }
  }
}

// The change has been made, and has never been undone.
pub spec fn Ledger.holds(self, change: Change<SlipId>) -> Bool {
  @has(Correction { change }) and not @has(Correction { change, is_undo: true })
}

fn Ledger.holding(self) -> List<Change<SlipId>> {
  claim every change: Change<SlipId> { result.has(change) == @holds(change) }

  @by_id.keys().filter(id => not @has(Correction { ..id, is_undo: true })).map(id => id.change)
}

pub fn Ledger.joins(self) -> List<(SlipId, SlipId)> {
  claim every join: (SlipId, SlipId) { result.has(join) == @holds(:same(join.0, join.1)) }

  @holding().filter_map(change => if change is :same(one, other) { (one, other) } else { none })
}

pub fn Ledger.redates(self) -> List<SlipRedate> {
  claim every one in result {
    @holds(:redate(one.id, one.redate)) and is_name_of(one.name, one.id)
  }

  claim every id: SlipId {
    every redate: Redate {
      not @holds(:redate(id, redate)) or any one in result { one.id == id and one.redate == redate }
    }
  }

  @holding().filter_map(change => {
    :redate(id, redate) = change else return none
    :redate(name, _) = @by_id[Correction { change }].change else panic("its key is a redate")
    SlipRedate { id, name, redate }
  })
}
