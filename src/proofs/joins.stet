// The terms and lemmas behind the claims about joins.
part of joins

spec fn share_a_chain(one: SlipId, other: SlipId, chain_of: Map<SlipId, Int>) -> Bool {
  one == other or (chain_of.has(one) and chain_of.get(one) == chain_of.get(other))
}

spec fn are_chains_of(chain_of: Map<SlipId, Int>, joins: [Join]) -> Bool {
  every one: SlipId {
    every other: SlipId {
      is_joined(one, other, joins) == share_a_chain(one, other, chain_of)
    }
  }
}

spec fn are_members(
  by_chain: Map<Int, List<Member>>,
  chain_of: Map<SlipId, Int>,
  all_groups: [Group],
) -> Bool {
  (every chain, list in by_chain {
    list.size > 0 and every member in list {
      is_placed(member.id, all_groups)
        and slips.is_name_of(member.name, member.id)
        and chain_of.get(member.id) == some(chain)
    }
  })
    and every id, chain in chain_of {
      not is_placed(id, all_groups)
        or (by_chain.get(chain) is some(list) and any member in list { member.id == id })
    }
}

spec fn has_one_member_each(by_chain: Map<Int, List<Member>>) -> Bool {
  every _, list in by_chain {
    every member in list { member.id == list[0].id }
  }
}

spec fn are_first_members(
  owners: Map<SlipId, Member>,
  chain_of: Map<SlipId, Int>,
  by_chain: Map<Int, List<Member>>,
) -> Bool {
  every id: SlipId {
    owners.get(id)
      == if chain_of.get(id) is some(chain) and by_chain.get(chain) is some(list) {
        list.first()
      } else {
        none
      }
  }
}

proof fn side_parts_them(side: List<SlipId>, one: SlipId, other: SlipId, joins: [Join]) {
  require is_closed(side, joins), side.has(one), not side.has(other)

  claim not is_joined(one, other, joins)
}

proof fn nothing_is_joined(joins: [Join], all_groups: [Group]) {
  require joins.size == 0

  claim not has_clash(joins, all_groups)
  claim every from: SlipId {
    every to: SlipId { counts_for(from, to, joins, all_groups) == (from == to) }
  }

  prove every one: SlipId {
    every other: SlipId { is_joined(one, other, joins) == (one == other) }
  } by {
    if one != other { side_parts_them([one], one, other, joins) }
  }
}

proof fn numbers_are_chains(chain_of: Map<SlipId, Int>, ids: [SlipId], joins: [Join]) {
  require every id, chain in chain_of { 0 <= chain < ids.size and is_joined(id, ids[chain], joins) }
  require every join in joins {
    chain_of.has(join.0) and chain_of.get(join.0) == chain_of.get(join.1)
  }

  claim are_chains_of(chain_of, joins)

  prove every one: SlipId {
    every other: SlipId {
      is_joined(one, other, joins) == share_a_chain(one, other, chain_of)
    }
  } by {
    if share_a_chain(one, other, chain_of) {
      prove is_joined(one, other, joins)
    } else if chain_of.has(one) {
      side = chain_of.keys().filter(id => chain_of.get(id) == chain_of.get(one))
      prove every id: SlipId { side.has(id) == (chain_of.get(id) == chain_of.get(one)) }
      side_parts_them(side, one, other, joins)
    } else {
      side_parts_them([one], one, other, joins)
    }
  }
}

proof fn clash_is_in_a_chain(
  chain_of: Map<SlipId, Int>,
  by_chain: Map<Int, List<Member>>,
  joins: [Join],
  all_groups: [Group],
) {
  require are_chains_of(chain_of, joins), are_members(by_chain, chain_of, all_groups)

  claim has_clash(joins, all_groups) != has_one_member_each(by_chain)

  prove every _, list in by_chain {
    every member in list {
      is_joined(member.id, list[0].id, joins) and is_placed(list[0].id, all_groups)
    }
  }
}

proof fn owner_is_joined(
  chain_of: Map<SlipId, Int>,
  by_chain: Map<Int, List<Member>>,
  owners: Map<SlipId, Member>,
  joins: [Join],
  all_groups: [Group],
  from: SlipId,
  to: SlipId,
) {
  require are_chains_of(chain_of, joins), are_members(by_chain, chain_of, all_groups)
  require has_one_member_each(by_chain), are_first_members(owners, chain_of, by_chain)

  claim counts_for(from, to, joins, all_groups) == (destination(from, owners) == to)

  prove every child: SlipId {
    if is_placed(child, all_groups) and is_joined(from, child, joins) {
      destination(from, owners) == child
    }
  }
}
