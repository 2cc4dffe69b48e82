// The office's corrections, and the ledger that merges them. Like the register it only ever grows,
// so that no copy can take away a correction or an undo.
import ./redates { Redate, SlipRedate }
import ./slips { SlipId, SlipName }

// `S` stands for a slip, by its names as they were typed or by their keys.
pub type Change<S> = same(S, S) | redate(S, Redate)

pub data Correction<S> { change: Change<S>, is_undo: Bool = false }

pub type Ledger { by_id: Map<Correction<SlipId>, Correction<SlipName>> }

pub fn Ledger.new() -> Ledger { Ledger { by_id: Map() } }

pub fn Ledger.add_all(edit self, corrections: [Correction<SlipName>]) {
  for correction in corrections { @add(correction) }
}

// The copy with the lowest spelling is kept, so that it doesn't matter which came first.
fn Ledger.add(edit self, correction: Correction<SlipName>) {
  (id, spelled) = normalized(correction.change)
  added = Correction { ..correction, change: spelled }
  edit kept = @by_id.get_or_insert(Correction { change: id, is_undo: correction.is_undo }, added)
  if spelling_rank(spelled) < spelling_rank(kept.change) { kept = added }
}

// A join has no direction, so its slips are put in order.
fn normalized(change: Change<SlipName>) -> (Change<SlipId>, Change<SlipName>) {
  match change {
    :redate(slip, redate) => (:redate(slip.id(), redate), change)
    :same(one, other) => {
      (one_id, other_id) = (one.id(), other.id())
      if (one_id, one.rank()) <= (other_id, other.rank()) {
        (:same(one_id, other_id), change)
      } else {
        (:same(other_id, one_id), :same(other, one))
      }
    }
  }
}

fn spelling_rank(change: Change<SlipName>) -> List<slips.Rank> {
  match change {
    :same(one, other) => one.rank() + other.rank()
    :redate(slip, _) => slip.rank()
  }
}

// Returns each correction once, undone or not, and then each undo. The list is the same whatever
// order they were added in, and however often.
pub fn Ledger.corrections(self) -> List<Correction<SlipName>> {
  @by_id.keys().sorted_by(id => (id.is_undo, place(id.change))).map(id => @by_id[id])
}

// The joins come first. No two changes have the same place.
fn place(change: Change<SlipId>) -> (Int, List<SlipId>, List<Int>, Text) {
  match change {
    :same(one, other) => (0, [one, other], [], "")
    :redate(id, Redate { answer, date }) => {
      (day, reply) = answer.precedence()
      (1, [id], [Int(answer.question), day, reply, date.day_number()], answer.remark)
    }
  }
}

// The change has been made, and has never been undone.
pub fn Ledger.holds(self, change: Change<SlipId>) -> Bool {
  @by_id.has(Correction { change }) and not @by_id.has(Correction { change, is_undo: true })
}

fn Ledger.holding(self) -> List<Change<SlipId>> {
  @by_id.keys().map(id => id.change).filter(change => @holds(change))
}

pub fn Ledger.joins(self) -> List<(SlipId, SlipId)> {
  @holding().filter_map(change => if change is :same(one, other) { (one, other) } else { none })
}

pub fn Ledger.redates(self) -> List<SlipRedate> {
  @holding().filter_map(change => {
    :redate(id, redate) = change else return none
    :redate(name, _) = @by_id[Correction { change }].change else panic("its key is a redate")
    SlipRedate { id, name, redate }
  })
}
