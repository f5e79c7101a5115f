// Checks what a failure blames, and the limits that it names, against the slow model.

import refit { Conflict, Container, Obstacle }
import ./slow_model { World }
import ./worlds { planned }

// A required part, or a group that asks for something, by its position.
pub type Demand = part(Size) | group(Size)

pub fn check_conflicts(world: World, conflicts: [Conflict]) {
  named = conflicts.map(conflict => blamed(conflict))
  demands = demands_of(world)
  var hopeless = List<List<Demand>>()
  for demand in demands {
    if not can_carry(world, [demand]) { hopeless.push([demand]) }
  }

  if hopeless.is_empty() {
    expect named.size == 1 and not can_carry(world, named[0])
    for demand in named[0] {
      expect demands.has(demand)
      expect can_carry(world, named[0].filter(other => other != demand))
    }

    expect named[0] == subsets_of(demands).first_where(subset => not can_carry(world, subset))
  } else {
    expect named == hopeless
  }

  for conflict in conflicts {
    check_names(world, conflict)
    expect conflict.obstacles == obstacles_to(world, blamed(conflict))
      and not conflict.is_incomplete
    expect conflict.needed == world.part_names(needs_at_fault(world, blamed(conflict)))
  }
}

pub fn check_names(world: World, conflict: Conflict) {
  expect conflict.parts.all(part => part.name == world.item.parts[part.position].name)
  expect conflict.groups.all(group => group.name == world.item.groups[group.position].name)
  expect conflict.obstacles.all(obstacle => obstacle.limits.size > 0)
}

// Checks that there's no plan for the demands, even with only the limits that are named.
pub fn check_ruled_out(world: World, demands: [Demand], obstacles: [Obstacle]) {
  var lenient = requiring(world, demands)
  for at, edit container in lenient.containers {
    container.limits.retain(limit => obstacles[at].limits.has(limit.name))
  }

  expect planned(lenient) fails :cannot_carry(_) | :no_container(_)
}

// Returns every subset of the members, in the order of their last member, then of their next to
// last, and so on. So each comes after all the smaller ones that are inside it.
fn subsets_of<T: Copy + Owned>(members: [T]) -> List<List<T>> {
  var subsets: List<List<T>> = [[]]
  for member in members { subsets.append(subsets.map(subset => subset + [member])) }
  subsets
}

pub fn demands_of(world: World) -> List<Demand> {
  var demands = List<Demand>()
  for at, part in world.item.parts {
    if part.need is :required { demands.push(:part(at)) }
  }

  for at, group in world.item.groups {
    if min(group.at_least, group.members.size) > 0 { demands.push(:group(at)) }
  }

  demands
}

pub fn blamed(conflict: Conflict) -> List<Demand> {
  conflict.parts.map(part => Demand.part(part.position))
    + conflict.groups.map(group => Demand.group(group.position))
}

// The other parts that these need directly, if they could be carried were there no needs at all.
fn needs_at_fault(world: World, demands: [Demand]) -> List<Size> {
  var needless = copy world
  for edit part in needless.item.parts { part.needs = [] }
  if not can_carry(needless, demands) { return [] }

  needers = demands.flat_map(demand => match demand {
    :part(at) => List.filled(1, at)
    :group(at) => world.named(world.item.groups[at].members)
  })

  List.filled_by(world.item.parts.size, at => Size(at)).filter(at => {
    not demands.has(:part(at)) and needers.any(needer => world.needed_by(needer).has(at))
  })
}

// For each container, every limit that blocks the demands by itself, or else the first set that
// does.
pub fn obstacles_to(world: World, demands: [Demand]) -> List<Obstacle> {
  world.containers.map(container => {
    all = List.filled_by(container.limits.size, at => Size(at))
    var named = all.filter(limit => blocks(world, container, [limit], demands))
    if named.is_empty() {
      named = subsets_of(all).first_where(subset => blocks(world, container, subset, demands))
        else panic("all of a container's limits block what's blamed")
    }

    Obstacle { container: container.name, limits: named.map(at => container.limits[at].name) }
  })
}

pub fn blocks(world: World, container: Container, limits: [Size], demands: [Demand]) -> Bool {
  lenient = Container { ..container, limits: limits.map(at => container.limits[at]) }
  not can_carry(World { ..world, containers: [lenient] }, demands)
}

fn can_carry(world: World, demands: [Demand]) -> Bool {
  requiring(world, demands).best_score() is not none
}

// Makes the other parts optional, and has the other groups ask for nothing.
pub fn requiring(take world: World, demands: [Demand]) -> World {
  for at, edit part in world.item.parts {
    part.need = if demands.has(:part(at)) { :required } else { :optional(0) }
  }

  for at, edit group in world.item.groups {
    if not demands.has(:group(at)) { group.at_least = 0 }
  }

  world
}
