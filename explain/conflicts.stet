// Works out which required parts are to blame when there is no plan.

import ../model/content { Content }
import ../model/failures { Conflict, Failure, Obstacle, PartName }
import ../model/items { Item }
import ../model/limits { Container, unmet_names }
import ../search/budget { Budget, OutOfWork }
import ../search/drafts { Job }
import ./inquiry { Inquiry }

pub fn diagnose(job: Job, edit budget: Budget) -> Failure {
  // The failure names at least one part if any is required, and names no others.
  claim if job.item.parts.any(part => part.need is :required) {
    result is :cannot_carry(conflicts) and blames_required(conflicts, job.item)
  } else {
    result is :no_container(_)
  }

  claim if result is :no_container(named) { are_obstacles(named, job.containers, []) }
  claim if result is :cannot_carry(conflicts) {
    every conflict in conflicts { names_obstacles(conflict, job.item, job.containers) }
  }

  var required = List<Size>()
  for position, part in job.item.parts {
    invariant are_required(required, job.item)

    if part.need is :required { required.push(position) }
  }

  if required.is_empty() { return :no_container(obstacles(job, [])) }

  // If the budget runs out, the answer is the parts that are known to be at fault by then.
  inquiry = Inquiry.of(job)
  var hopeless = List<Size>(), is_incomplete = false
  for part in required {
    invariant are_required(hopeless, job.item)

    is_carried = inquiry.can_carry(job.containers, [part], edit budget) catch OutOfWork(_) {
      is_incomplete = true
      continue
    }

    if not is_carried { hopeless.push(part) }
  }

  if not hopeless.is_empty() {
    return :cannot_carry(hopeless.map(part => conflict(job, [part], is_incomplete)))
  }

  if not is_incomplete {
    narrow(
      edit required,
      parts => not inquiry.can_carry(job.containers, parts, edit budget),
    ) catch OutOfWork(_) {
      is_incomplete = true
    }
  }

  :cannot_carry([conflict(job, required, is_incomplete)])
}

// Given a group that's at fault, though no member is by itself, lets off each member without which
// the rest still are, from last to first. If it's cut short, what's left is still at fault.
fn narrow(edit group: List<Size>, is_at_fault: fn([Size]) -> Bool fails OutOfWork) fails OutOfWork {
  claim every member in group { (old group).has(member) }
  claim group.is_empty() == (old group).is_empty()

  // It tries more and more at once until that's too many, and then closes in on the one that has to
  // stay. So a long run of bystanders costs little.
  var end = group.size, stride = 1, is_closing_in = false
  while end > 0 and group.size > 2 {
    stride = min(stride, min(end, group.size - 2))
    others = group[..end - stride] + group[end..]
    if is_at_fault(others) {
      group = others
      end -= stride
    } else if stride > 1 {
      is_closing_in = true
    } else {
      end -= 1
      is_closing_in = false
      continue
    }

    stride = if is_closing_in { stride.ceil_div(2) } else { 2 * stride }
  }
}

fn conflict(job: Job, parts: [Size], is_incomplete: Bool) -> Conflict {
  claim names_obstacles(result, job.item, job.containers)

  Conflict {
    parts: parts.map(position => PartName { name: job.item.parts[position].name, position }),
    obstacles: obstacles(job, parts),
    is_incomplete,
  }
}

fn obstacles(job: Job, parts: [Size]) -> List<Obstacle> {
  contents = parts.map(part => job.item.parts[part].content)
  job.containers.map(container => {
    Obstacle { container: container.name, limits: container.broken_limits(contents) }
  })
}

pub spec fn blames_required(conflicts: [Conflict], item: Item) -> Bool {
  conflicts.size > 0 and every conflict in conflicts {
    conflict.parts.size > 0 and every named in conflict.parts {
      item.parts.get(named.position) is some(part)
        and part.name == named.name
        and part.need is :required
    }
  }
}

spec fn are_required(positions: [Size], item: Item) -> Bool {
  every position in positions {
    item.parts.get(position) is some(part) and part.need is :required
  }
}

pub spec fn names_obstacles(conflict: Conflict, item: Item, containers: [Container]) -> Bool {
  (every named in conflict.parts { named.position < item.parts.size })
    and are_obstacles(
      conflict.obstacles,
      containers,
      conflict.parts.map(named => item.parts[named.position].content),
    )
}

// For each container in turn, just the limits that these parts break are named.
pub spec fn are_obstacles(named: [Obstacle], containers: [Container], contents: [Content]) -> Bool {
  named.size == containers.size and every at, container in containers {
    named[at].container == container.name and named[at].limits == unmet_names(container, contents)
  }
}
