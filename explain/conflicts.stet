// Works out which required parts and groups are to blame when there is no plan, and then which
// limits.

import ../model/failures { Conflict, Failure, Obstacle }
import ../model/items { GroupName, Item }
import ../model/limits { Container }
import ../search/budget { Budget }
import ../search/drafts { Job }
import ./inquiry { Demand, Inquiry, Unanswered, groups_in, parts_in }

// If it `needs_routes`, the failure is incomplete, but would do if no more can be listed.
pub data Diagnosis { failure: Failure, needs_routes: Bool }

// The job has to be known to have no plan.
pub fn Diagnosis.of(job: Job, edit budget: Budget) -> Diagnosis {
  failure = diagnose(job, edit budget)

  // More routes may help even if it was work that ran out, since it takes none to see that a part
  // is refused once all of its routes are listed.
  Diagnosis { needs_routes: failure.is_incomplete() and not job.has_all_routes(), failure }
}

fn diagnose(job: Job, edit budget: Budget) -> Failure {
  // The failure names at least one part or group if any is demanded, and names no others.
  claim if job.item.parts.any(part => part.need is :required)
      or job.item.groups.any(group => group.asks_for_something()) {
    result is :cannot_carry(conflicts) and blames_required(conflicts, job.item)
  } else {
    result is :no_container(_)
  }

  claim if result is :no_container(named) { are_obstacles(named, job.containers) }
  claim if result is :cannot_carry(conflicts) {
    every conflict in conflicts { are_obstacles(conflict.obstacles, job.containers) }
  }

  var required = List<Demand>()
  for position, part in job.item.parts {
    // Whatever is blamed later is picked from this list.
    invariant are_required(required, job.item)

    if part.need is :required { required.push(:part(position)) }
  }

  for position, group in job.item.groups {
    invariant are_required(required, job.item)

    if group.asks_for_something() { required.push(:group(position)) }
  }

  inquiry = Inquiry.of(job)
  if required.is_empty() { return :no_container(obstacles(inquiry, [], edit budget)) }

  // If a question is left open, the answer is those that are known to be at fault by then.
  (hopeless, is_left_open) = inquiry.hopeless(required, edit budget)
  if not hopeless.is_empty() {
    singly = hopeless.map(demand => List.filled(1, demand))
    return :cannot_carry(conflicts_of(inquiry, singly, is_left_open, edit budget))
  }

  var is_incomplete = is_left_open
  if not is_incomplete {
    narrow(
      edit required,
      demands => not inquiry.can_carry(job.containers, demands, edit budget),
    ) catch Unanswered(_) {
      is_incomplete = true
    }
  }

  :cannot_carry(conflicts_of(inquiry, [required], is_incomplete, edit budget))
}

// Given some demands or limits that are at fault together, though none is by itself, lets off each
// one without which the rest still are, from last to first. If it's cut short, those that are left
// are still at fault.
fn narrow<T: Equal + Copy + Owned>(
  edit suspects: List<T>,
  is_at_fault: fn([T]) -> Bool fails Unanswered,
) fails Unanswered {
  claim every suspect in suspects { (old suspects).has(suspect) }
  claim suspects.is_empty() == (old suspects).is_empty()

  // It tries more and more at once until that's too many, and then closes in on the one that has to
  // stay. So a long run of bystanders costs little.
  var end = suspects.size, stride = 1, is_closing_in = false
  while end > 0 and suspects.size > 2 {
    stride = min(stride, min(end, suspects.size - 2))
    others = suspects[..end - stride] + suspects[end..]
    if is_at_fault(others) {
      suspects = others
      end -= stride
    } else if stride > 1 {
      is_closing_in = true
    } else {
      end -= 1
      is_closing_in = false
      continue
    }

    stride = if is_closing_in { stride.ceil_div(2) } else { 2 * stride }
  }
}

// Work goes to the needed parts of all the conflicts before it goes to the limits of any.
fn conflicts_of(
  inquiry: Inquiry,
  blamed: [List<Demand>],
  is_incomplete: Bool,
  edit budget: Budget,
) -> List<Conflict> {
  proved require blamed.size > 0
  proved require every demands in blamed {
    demands.size > 0 and are_required(demands, inquiry.job.item)
  }

  claim blames_required(result, inquiry.job.item)
  claim every conflict in result { are_obstacles(conflict.obstacles, inquiry.job.containers) }

  needs = blamed.map(demands => {
    some(inquiry.needs_at_fault(demands, edit budget)) catch Unanswered(_) { none }
  })

  List.filled_by(blamed.size, at => {
    conflict(
      inquiry,
      blamed[at],
      needs[at] else [],
      is_incomplete or needs[at] is none,
      edit budget,
    )
  })
}

fn conflict(
  inquiry: Inquiry,
  demands: [Demand],
  needed: [Size],
  is_incomplete: Bool,
  edit budget: Budget,
) -> Conflict {
  proved require demands.size > 0 and are_required(demands, inquiry.job.item)
  claim names_required(result, inquiry.job.item)
  claim are_obstacles(result.obstacles, inquiry.job.containers)

  item = inquiry.job.item
  named = obstacles(inquiry, demands, edit budget)
  Conflict {
    parts: parts_in(demands).map(position => item.part_name(position)),
    groups: groups_in(demands)
      .map(position => GroupName { name: item.groups[position].name, position }),
    needed: needed.map(position => item.part_name(position)),
    is_incomplete: is_incomplete or named.any(obstacle => obstacle.is_incomplete),
    obstacles: named,
  }
}

fn obstacles(inquiry: Inquiry, demands: [Demand], edit budget: Budget) -> List<Obstacle> {
  claim are_obstacles(result, inquiry.job.containers)

  inquiry.job.containers.map(container => obstacle(inquiry, container, demands, edit budget))
}

// The container is known not to meet the demands, so all its limits together block them. That's the
// answer if a question is left open before a better one is found.
fn obstacle(
  inquiry: Inquiry,
  container: Container,
  demands: [Demand],
  edit budget: Budget,
) -> Obstacle {
  claim is_obstacle(result, container)

  var named = List<Size>(), is_incomplete = false
  for limit in 0..container.limits.size {
    is_blocked = blocks(inquiry, container, [limit], demands, edit budget) catch Unanswered(_) {
      is_incomplete = true
      continue
    }

    if is_blocked { named.push(limit) }
  }

  if named.is_empty() {
    named = List.filled_by(container.limits.size, limit => Size(limit))
    if not is_incomplete {
      narrow(
        edit named,
        limits => blocks(inquiry, container, limits, demands, edit budget),
      ) catch Unanswered(_) {
        is_incomplete = true
      }
    }
  }

  limits = named.map(limit => container.limits[limit].name)
  Obstacle { container: container.name, limits, is_incomplete }
}

// Whether there would be no way to meet the demands, even with only these of the container's
// limits.
fn blocks(
  inquiry: Inquiry,
  container: Container,
  limits: [Size],
  demands: [Demand],
  edit budget: Budget,
) -> Bool fails Unanswered {
  lenient = Container { name: container.name, limits: limits.map(limit => container.limits[limit]) }
  not inquiry.can_carry([lenient], demands, edit budget)
}

pub spec fn blames_required(conflicts: [Conflict], item: Item) -> Bool {
  conflicts.size > 0 and every conflict in conflicts { names_required(conflict, item) }
}

// It names something, and only required parts and groups that ask for something.
spec fn names_required(conflict: Conflict, item: Item) -> Bool {
  has_required_parts = every named in conflict.parts {
    item.parts.get(named.position) is some(part)
      and part.name == named.name
      and part.need is :required
  }

  has_asking_groups = every named in conflict.groups {
    item.groups.get(named.position) is some(group)
      and group.name == named.name
      and group.at_least > 0
      and group.members.size > 0
  }

  conflict.parts.size + conflict.groups.size > 0 and has_required_parts and has_asking_groups
}

spec fn are_required(demands: [Demand], item: Item) -> Bool {
  every demand in demands {
    match demand {
      :part(position) => item.parts.get(position) is some(part) and part.need is :required
      :group(position) => item.groups.get(position) is some(group) and group.asks_for_something()
    }
  }
}

pub spec fn are_obstacles(named: [Obstacle], containers: [Container]) -> Bool {
  named.size == containers.size
    and every at, container in containers { is_obstacle(named[at], container) }
}

// It names some of the container's own limits, and at least one if there are any.
spec fn is_obstacle(named: Obstacle, container: Container) -> Bool {
  named.container == container.name
    and (named.limits.size > 0) == (container.limits.size > 0)
    and every name in named.limits {
      any limit in container.limits { limit.name == name }
    }
}
