// Keeps track of what the links still ask for, as a sweep decides the parts from first to last.
// There can be as many links as parts, so they'd be far too slow as capacities. But if linked parts
// are decided close together, few links are open at a time.

import ./budget { list_work }
import ./links { GroupLink, Links, Side }

// One end of a need. If this end's part takes `side`, the other has to take it too. So that's
// :carried for the part that needs, and :dropped for the one that's needed. The needs are
// numbered, and both ends have the same number.
pub data Strand { other: Size, side: Side, need: Size }

// A part's strands, in the order of their other ends, and the groups that it's in.
pub data Knot { strands: List<Strand> = [], groups: List<Size> = [] }

// There is a knot for each part, or none at all if there are no links.
pub data Tangle {
  knots: List<Knot> = [],
  groups: List<GroupLink> = [],
  need_count: Size = 0,
  link_count: Int = 0,
}

// What the parts that have been decided ask of the rest. `sides` has the parts that are left with
// no choice, and `counts` the groups that are begun, with how many more members each needs. Both
// are in order, so that the same debts are always equal.
pub data Debts { sides: List<(Size, Side)> = [], counts: List<(Size, Size)> = [] }

pub fn Tangle.of(links: Links, part_count: Size) -> Tangle {
  if links.count() == 0 { return Tangle {} }

  var knots = List.filled(part_count, Knot {}), need: Size = 0
  for part, needed in links.needs {
    for other in needed {
      knots[part].strands.push(Strand { other, side: :carried, need })
      knots[other].strands.push(Strand { other: part, side: :dropped, need })
      need += 1
    }
  }

  for edit knot in knots { knot.strands.sort_by(strand => strand.other) }
  for position, group in links.groups {
    for member in group.members { knots[member].groups.push(position) }
  }

  Tangle { knots, groups: links.groups, need_count: need, link_count: links.count() }
}

pub fn Tangle.is_empty(self) -> Bool { @knots.is_empty() }

// Returns the parts in an order that leaves few links open at a time. Each cluster of linked parts
// is kept together, and goes at the earliest of its parts' turns. Within a turn, the heaviest is
// first.
pub fn Tangle.walk(self, turns: [Size], weights: [F64]) -> List<Size> {
  // The groups are nodes too, after the parts.
  count = @knots.size
  neighbors = @knots.map(knot => {
    knot.strands.map(strand => strand.other) + knot.groups.map(group => Size(count + group))
  }) + @groups.map(group => group.members)

  // The walk is depth first. It starts at a hub, since so much turns on that, and then goes to the
  // neighbor with the fewest of its own still to visit, so as to leave no loose ends behind.
  hubs_first = List.filled_by(count, part => Size(part)).sorted_by(part => -neighbors[part].size)
  var unvisited = neighbors.map(nodes => Int(nodes.size))
  var is_visited = List.filled(neighbors.size, false)
  var clusters = List<List<Size>>()
  for start in hubs_first {
    var cluster = List<Size>(), waiting: List<Size> = [start]
    while waiting.pop() is some(node) {
      if replace(edit is_visited[node], true) { continue }
      if node < count { cluster.push(node) }
      for other in neighbors[node] { unvisited[other] -= 1 }
      waiting.append(neighbors[node].sorted_by(other => (-unvisited[other], -other)))
    }

    clusters.push(cluster)
  }

  clusters.retain(cluster => not cluster.is_empty())
  clusters.sort_by(
    cluster => (cluster.map(part => turns[part]).min() else 0, -cluster.sum(part => weights[part]))
  )
  clusters.join([])
}

// Returns the strands from a part to those that are decided after it.
pub fn Tangle.later_strands(self, part: Size) -> [Strand] {
  strands = @knots[part].strands
  strands[strands.partition_point(strand => strand.other < part)..]
}

pub fn Tangle.earlier_strands(self, part: Size) -> [Strand] {
  strands = @knots[part].strands
  strands[..strands.partition_point(strand => strand.other < part)]
}

// Returns what's owed once the next part has taken a side, or none if that breaks a link.
pub fn Tangle.after(self, take debts: Debts, part: Size, side: Side) -> Debts? {
  if debts.sides.first() is some((first, _)) and first == part {
    if debts.sides.remove(0).1 != side { return none }
  }

  for strand in @later_strands(part) {
    if strand.side != side { continue }
    at = debts.sides.partition_point(((other, _)) => other < strand.other)
    if debts.sides.get(at) is some((other, owed)) and other == strand.other {
      if owed != side { return none }
    } else {
      debts.sides.insert(at, (strand.other, side))
    }
  }

  for group in @knots[part].groups {
    GroupLink { members, least } = @groups[group]
    at = debts.counts.partition_point(((other, _)) => other < group)
    if members[0] == part { debts.counts.insert(at, (group, least)) }
    if debts.counts.get(at)?.0 != group { continue }

    if side is :carried { debts.counts[at].1 -= 1 }
    later = members.size - members.partition_point(member => member <= part)
    if debts.counts[at].1 > later { return none }
    if debts.counts[at].1 == 0 { _ = debts.counts.remove(at) }
  }

  debts
}

// The work of going through all the parts and their links, there and back.
pub fn Tangle.pass_work(self) -> Int { 20 * (@knots.size + @link_count) }

// The work of `after`, and of keeping and pricing what it returns.
pub fn Tangle.step_work(self, debts: Debts, part: Size) -> Int {
  knot = @knots[part]
  owing = debts.sides.sum(((other, _)) => 16 + @knots[other].strands.size) + 16 * debts.counts.size
  4 * list_work + owing + 16 * (knot.strands.size + knot.groups.size)
}
