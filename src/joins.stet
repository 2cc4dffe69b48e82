// Brings the slips that are joined to a child in a group together under that child's names. Other
// slips stay apart, even if they're joined to each other.
import graph { UnionFind }
import ./groups { Group }
import ./slips { Register, Slip, SlipId, SlipName }

pub type Join = (SlipId, SlipId)

pub data JoinedChildren { messages: List<Text> }

pub JoinedChildren is Shown {
  fn text(self) -> LogLine {
    "no sheets were printed, because joined children would get each other's permissions"
  }
}

// A child in a group.
data Member { id: SlipId, name: SlipName }

pub fn apply(edit register: Register, joins: [Join], all_groups: [Group]) {
  if joins.is_empty() { return }

  owners = owners_of(joins, all_groups)
  moved = register.ids().filter(id => owners.has(id))
  renamed = moved.map(id => owners[id].name.slip(register.answers(id)))
  register.remove_all(Set.of(moved))
  register.add_all(renamed)
}

// Finds the child in a group, if there is one, that each slip in a join belongs to.
fn owners_of(joins: [Join], all_groups: [Group]) -> Map<SlipId, Member> {
  chain_of = chains(joins)
  by_chain = all_groups
    .flat_map(group => members(group))
    .filter(member => chain_of.has(member.id))
    .group_by(member => chain_of[member.id])

  messages = by_chain.values().flat_map(joined => clashes(joined))
  if not messages.is_empty() { fail JoinedChildren { messages } }

  var owners = Map<SlipId, Member>()
  for id, chain in chain_of {
    if by_chain.get(chain) is some(joined) { owners[id] = joined[0] }
  }

  owners
}

// Gives each slip in a join a number, which it shares with just the slips that it's joined to.
fn chains(joins: [Join]) -> Map<SlipId, Int> {
  ids = Set.of(joins.flat_map(join => [join.0, join.1]))
  var sets = UnionFind.new()
  for (one, other) in joins { _ = sets.union(number(one, ids), number(other, ids)) }

  labels = sets.labels(ids.size)
  Map.of(ids.keys(), id => (id, Int(labels[number(id, ids)])))
}

fn number(id: SlipId, ids: Set<SlipId>) -> Size {
  ids.position(id) else panic("every slip in a join has a number")
}

fn members(group: Group) -> List<Member> {
  ids = group.ids()
  List.filled_by(ids.size, index => Member {
    id: ids[index],
    name: SlipName { child: group.children[index], trip: group.trip },
  })
}

fn clashes(joined: [Member]) -> List<Text> {
  first = joined[0]
  joined.filter(other => other.id != first.id).map(other => {
    "{describe(first.name)} and {describe(other.name)} are joined, but both are in groups"
  })
}

fn describe(name: SlipName) -> Text { "\"{name.child}\" on \"{name.trip}\"" }
