// An item's needs and groups, with positions in place of names.

import graph { Components, Graph }
import ../model/failures { Failure }
import ../model/items { Item }

// Links only ask which of these a part is, and not how it's carried.
pub type Side = carried | dropped

// What one of the item's groups asks: at least `least` of the members have to be carried. None is
// listed twice, and there are enough.
pub data GroupLink { members: List<Size>, least: Size }

// `needs` has each part that needs others, and lists those once each, in order. The groups are in
// the item's order.
pub data Links { needs: Map<Size, List<Size>> = Map(), groups: List<GroupLink> = [] }

// Fails for the first name that isn't that of exactly one part.
pub fn check_names(item: Item) fails Failure {
  claim succeeds == item.has_clear_names()
  claim succeeds or fails :unknown_part(_) | :ambiguous_part(_)
  claim if fails :unknown_part(name) { item.count_named(name) == 0 }
  claim if fails :ambiguous_part(name) { item.count_named(name) > 1 }

  if item.lists_no_names() { return }

  var counts = Map<Text, Int>()
  for at, part in item.parts {
    invariant every name: Text {
      (counts.get(name) else 0) == item.parts[..at].count(other => other.name == name)
    }

    counts.increment(part.name)
  }

  for part in item.parts { check_each(part.needs, counts) }
  for group in item.groups { check_each(group.members, counts) }
}

fn check_each(names: [Text], counts: Map<Text, Int>) fails Failure {
  for name in names {
    count = counts.get(name) else 0
    if count == 0 { fail Failure.unknown_part(name) }
    if count > 1 { fail Failure.ambiguous_part(name) }
  }
}

// The item's names have to have been checked.
pub fn Links.of(item: Item) -> Links {
  var owners = Map<Text, Size>()
  if not item.lists_no_names() {
    for position, part in item.parts { owners[part.name] = position }
  }

  var links = Links {}
  for position, part in item.parts {
    needed = positions(part.needs, owners).filter(other => other != position)
    if not needed.is_empty() { links.needs[position] = needed }
  }

  for group in item.groups {
    members = positions(group.members, owners)
    links.groups.push(GroupLink { least: min(group.at_least, members.size), members })
  }

  links
}

fn positions(names: [Text], owners: Map<Text, Size>) -> List<Size> {
  var found = names.map(name => owners[name])
  found.sort()
  found.dedup()
  found
}

pub fn Links.needs_of(self, part: Size) -> [Size] { @needs.get(part) else [] }

// How many needs and members there are, which is about the work of going through them.
pub fn Links.count(self) -> Int {
  @needs.map((_, needed) => needed.size).sum() + @groups.sum(group => group.members.size)
}

// Returns these parts, and then all that they need, directly or not.
pub fn Links.with_needs(self, parts: [Size]) -> Set<Size> {
  graph.reachable(parts, part => copy @needs_of(part))
}

// Labels the parts, so that those in a loop of needs have the same label, and any other part that
// one needs has a lower one.
pub fn loops_of(part_count: Size, needs_of: fn(Size) -> List<Size>) -> Components {
  Graph
    .filled_by(
      part_count,
      (edges, part) => edges.add_all(needs_of(Size(part)).map(other => Int(other))),
    )
    .strongly_connected_components()
}

// `sides` has the side of each part that has just one open to it. This fills in those that follow,
// and returns the links that are left among the other parts, or none if they can't be honored.
pub fn Links.settle(self, edit sides: List<Side?>) -> Links? {
  var needers = Links {}
  for part, needed in @needs {
    for other in needed { needers.needs.get_or_insert(other, []).push(part) }
  }

  // Carrying a part never rules another out, so the drops are known first.
  dropped = needers.with_needs(needers.needs.keys().filter(part => sides[part] == Side.dropped))
  var carried = @needs.keys().filter(part => sides[part] == Side.carried)
  for part in dropped {
    if sides[part] == Side.carried { return none }
    sides[part] = :dropped
  }

  for group in @groups {
    able = group.members.filter(member => sides[member] != Side.dropped)
    if able.size < group.least { return none }
    if able.size == group.least { carried.append(able) }
  }

  for part in @with_needs(carried) { sides[part] = :carried }

  var open = Links {}
  for part, needed in @needs {
    others = needed.filter(other => sides[part] is none and sides[other] is none)
    if not others.is_empty() { open.needs[part] = others }
  }

  for group in @groups {
    least = group.least - group.members.count(member => sides[member] == Side.carried)
    members = group.members.filter(member => sides[member] is none)
    if least > 0 { open.groups.push(GroupLink { members, least }) }
  }

  open
}

// Returns the parts that have a need, are needed, or are in a group.
pub fn Links.parts(self) -> Set<Size> {
  var parts = Set.of(@needs.keys() + @groups.flat_map(group => group.members))
  for _, needed in @needs { parts.extend(needed) }
  parts
}

// Returns the needs of these parts, and these groups, with each part numbered by where it is in
// `parts`. That has to have all that they need, and all the members.
pub fn Links.among(self, parts: Set<Size>, groups: [GroupLink]) -> Links {
  var links = Links {}
  for at in 0..parts.size {
    needed = @needs.get(parts.key_at(at)) else continue
    links.needs[at] = places(needed, parts)
  }

  links.groups = groups.map(group => GroupLink { ..group, members: places(group.members, parts) })
  links
}

fn places(listed: [Size], parts: Set<Size>) -> List<Size> {
  listed.map(part => Size(parts.position(part) else panic("no linked part is left out"))).sorted()
}
