// Brings the slips that are joined to a child in a group together under that child's names. Other
// slips stay apart, even if they're joined to each other.
part proofs/joins

import graph { UnionFind }
import ./consent { Answer }
import ./groups { Group }
import ./no_sheets { NoSheets }
import ./rolls { is_placed }
import ./slips { Register, Slip, SlipId, SlipName }

pub type Join = (SlipId, SlipId)

// A child in a group.
data Member { id: SlipId, name: SlipName }

// ## The rule

// No join leads out of `side`.
spec fn is_closed(side: [SlipId], joins: [Join]) -> Bool {
  every join in joins { side.has(join.0) == side.has(join.1) }
}

// The two slips can't be parted without cutting a join. So they're one slip, or a chain of joins
// runs between them, in any directions.
pub spec fn is_joined(one: SlipId, other: SlipId, joins: [Join]) -> Bool {
  every side: List<SlipId> {
    not is_closed(side, joins) or side.has(one) == side.has(other)
  }
}

pub spec fn has_clash(joins: [Join], all_groups: [Group]) -> Bool {
  any one: SlipId {
    any other: SlipId {
      one != other
        and is_placed(one, all_groups)
        and is_placed(other, all_groups)
        and is_joined(one, other, joins)
    }
  }
}

pub spec fn is_on_a_sheet(id: SlipId, joins: [Join], all_groups: [Group]) -> Bool {
  any child: SlipId { is_placed(child, all_groups) and is_joined(id, child, joins) }
}

// The answers that were typed under `from` count for `to`, and for nobody else.
pub spec fn counts_for(from: SlipId, to: SlipId, joins: [Join], all_groups: [Group]) -> Bool {
  if is_on_a_sheet(from, joins, all_groups) {
    is_placed(to, all_groups) and is_joined(from, to, joins)
  } else {
    to == from
  }
}

// ## Applying it

pub fn applied(take register: Register, joins: [Join], all_groups: [Group]) -> Register {
  claim fails == has_clash(joins, all_groups)
  claim if succeeds {
    every id: SlipId {
      result.has(id) == any from: SlipId {
        (old register).has(from) and counts_for(from, id, joins, all_groups)
      }
    }
  }

  claim if succeeds {
    every id: SlipId {
      every answer: Answer {
        result.answers(id).has(answer) == any from: SlipId {
          (old register).answers(from).has(answer) and counts_for(from, id, joins, all_groups)
        }
      }
    }
  }

  claim if succeeds and joins.size == 0 { identical(result, old register) }

  if joins.is_empty() {
    proof nothing_is_joined(joins, all_groups)
    return register
  }

  owners = owners_of(joins, all_groups)
  moved(register, owners)
}

spec fn destination(id: SlipId, owners: Map<SlipId, Member>) -> SlipId {
  if owners.get(id) is some(owner) { owner.id } else { id }
}

spec fn are_named(owners: Map<SlipId, Member>) -> Bool {
  every _, owner in owners { slips.is_name_of(owner.name, owner.id) }
}

fn moved(take register: Register, owners: Map<SlipId, Member>) -> Register {
  proved require are_named(owners)

  claim every id: SlipId {
    result.has(id)
      == any from: SlipId { (old register).has(from) and destination(from, owners) == id }
  }

  claim every id: SlipId {
    every answer: Answer {
      result.answers(id).has(answer) == any from: SlipId {
        (old register).answers(from).has(answer) and destination(from, owners) == id
      }
    }
  }

  owned = register.ids().filter(id => owners.has(id))

  // With `owned.map`, the prover can't show that the list has these slips.
  renamed = List.filled_by(owned.size, index => Slip {
    name: owners[owned[index]].name,
    answers: register.answers(owned[index]),
  })

  prove every id: SlipId { owned.has(id) == (register.has(id) and owners.has(id)) }
  prove every index, from in owned {
    renamed[index].answers == register.answers(from) and every id: SlipId {
      slips.is_name_of(renamed[index].name, id) == (id == destination(from, owners))
    }
  }

  prove every id: SlipId {
    (any slip in renamed { slips.is_name_of(slip.name, id) })
      == any from in owned { destination(from, owners) == id }
  }

  prove every id: SlipId {
    every answer: Answer {
      slips.answers_for(renamed, id).has(answer) == any from in owned {
        register.answers(from).has(answer) and destination(from, owners) == id
      }
    }
  }

  register.remove_all(Set.of(owned))
  register.add_all(renamed)
  register
}

// Finds the child in a group, if there is one, that each slip in a join belongs to.
fn owners_of(joins: [Join], all_groups: [Group]) -> Map<SlipId, Member> {
  claim fails == has_clash(joins, all_groups)
  claim if succeeds { are_named(result) }
  claim if succeeds {
    every from: SlipId {
      every to: SlipId {
        counts_for(from, to, joins, all_groups) == (destination(from, result) == to)
      }
    }
  }

  chain_of = chains(joins)
  by_chain = members_by_chain(chain_of, all_groups)
  messages = clashes(by_chain)
  proof clash_is_in_a_chain(chain_of, by_chain, joins, all_groups)
  if not messages.is_empty() { fail NoSheets { reason: :joined_children, messages } }

  owners = first_members(chain_of, by_chain)
  prove every from: SlipId {
    every to: SlipId {
      counts_for(from, to, joins, all_groups) == (destination(from, owners) == to)
    }
  } by {
    owner_is_joined(chain_of, by_chain, owners, joins, all_groups, from, to)
  }

  owners
}

// Gives each slip in a join a number, which it shares with just the slips that it's joined to.
fn chains(joins: [Join]) -> Map<SlipId, Int> {
  claim are_chains_of(result, joins)

  ids = Set.of(joins.flat_map(join => [join.0, join.1]))
  labels = lowest_joined(ids, joins)
  chain_of = Map.of(ids.keys(), id => (id, Int(labels[number(id, ids)])))
  prove every id: SlipId { chain_of.has(id) == ids.has(id) }

  // A chain's number is the position of one of its slips, so no two chains have the same.
  prove every id, chain in chain_of {
    0 <= chain < ids.size and is_joined(id, ids.key_at(chain), joins)
  }

  // No join leads out of a chain.
  prove every join in joins { chain_of[join.0] == chain_of[join.1] }
  prove are_chains_of(chain_of, joins) by { numbers_are_chains(chain_of, ids.keys(), joins) }
  chain_of
}

// Returns, for each of `ids`, the position of the first one that it's joined to.
fn lowest_joined(ids: Set<SlipId>, joins: [Join]) -> List<Size> {
  proved require every join in joins { ids.has(join.0) and ids.has(join.1) }

  claim result.size == ids.size
  claim every at, label in result {
    label <= at and is_joined(ids.key_at(at), ids.key_at(label), joins)
  }

  claim every join in joins { result[number(join.0, ids)] == result[number(join.1, ids)] }

  var sets = UnionFind.new()
  for index, join in joins {
    invariant every at in 0..ids.size {
      0 <= sets.smallest_in_set(at) <= at
        and is_joined(ids.key_at(at), ids.key_at(sets.smallest_in_set(at)), joins)
    }

    invariant every done in joins[..index] {
      sets.smallest_in_set(number(done.0, ids)) == sets.smallest_in_set(number(done.1, ids))
    }

    _ = sets.union(number(join.0, ids), number(join.1, ids))
  }

  sets.labels(ids.size)
}

fn number(id: SlipId, ids: Set<SlipId>) -> Size {
  ids.position(id) else panic("every slip in a join has a number")
}

fn members_by_chain(chain_of: Map<SlipId, Int>, all_groups: [Group]) -> Map<Int, List<Member>> {
  claim are_members(result, chain_of, all_groups)

  all = all_groups.flat_map(group => members(group))
  prove every member in all {
    is_placed(member.id, all_groups) and slips.is_name_of(member.name, member.id)
  }

  prove every id: SlipId {
    not is_placed(id, all_groups) or any member in all { member.id == id }
  }

  joined = all.filter(member => chain_of.has(member.id))
  by_chain = joined.group_by(member => chain_of[member.id])
  prove every chain, list in by_chain {
    every member in list { joined.has(member) and chain_of[member.id] == chain }
  }

  prove every chain, list in by_chain {
    every member in joined { chain_of[member.id] != chain or list.has(member) }
  }

  prove every member in joined {
    by_chain.get(chain_of[member.id]) is some(list) and list.has(member)
  }

  by_chain
}

fn members(group: Group) -> List<Member> {
  claim result.size == group.children.size
  claim every index, member in result {
    member.name == SlipName { child: group.children[index], trip: group.trip }
      and slips.is_name_of(member.name, member.id)
  }

  ids = group.ids()
  List.filled_by(ids.size, index => Member {
    id: ids[index],
    name: SlipName { child: group.children[index], trip: group.trip },
  })
}

fn first_members(
  chain_of: Map<SlipId, Int>,
  by_chain: Map<Int, List<Member>>,
) -> Map<SlipId, Member> {
  claim are_first_members(result, chain_of, by_chain)

  var owners = Map<SlipId, Member>()
  for id, chain in chain_of {
    if by_chain.get(chain) is some(joined) { owners[id] = joined[0] }
  }

  owners
}

fn clashes(by_chain: Map<Int, List<Member>>) -> List<Text> {
  claim result.is_empty() == has_one_member_each(by_chain)

  var messages = List<Text>()
  for _, joined in by_chain {
    first = joined[0]
    messages.append(joined.filter(other => other.id != first.id).map(other => {
      "{describe(first.name)} and {describe(other.name)} are joined, but both are in groups"
    }))
  }

  messages
}

fn describe(name: SlipName) -> Text { "\"{name.child}\" on \"{name.trip}\"" }
