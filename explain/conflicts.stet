// Works out which required parts are to blame when there is no plan.

import ../model/content { Content }
import ../model/failures { Conflict, Failure, Obstacle, PartName }
import ../model/items { Item }
import ../model/limits { Container, unmet_names }
import ../search/budget { Budget, OutOfWork }
import ../search/drafts { Job }
import ../search/search

pub fn diagnose(job: Job, edit budget: Budget) -> Failure {
  // The failure names at least one part if any is required, and names no others.
  claim if job.item.parts.any(part => part.need is :required) {
    result is :cannot_carry(conflicts) and blames_required(conflicts, job.item)
  } else {
    result is :no_container(_)
  }

  claim if result is :no_container(named) { are_obstacles(named, job.containers, []) }
  claim if result is :cannot_carry(conflicts) {
    every conflict in conflicts { names_obstacles(conflict, job.item, job.containers) }
  }

  var required = List<Size>()
  for position, part in job.item.parts {
    invariant are_required(required, job.item)

    if part.need is :required { required.push(position) }
  }

  if required.is_empty() { return :no_container(obstacles(job, [])) }

  // If the budget runs out, the answer is the parts that are known to be at fault by then.
  var relaxed = copy job, hopeless = List<Size>(), has_work = true
  for part in required {
    invariant are_required(hopeless, job.item)

    if fits_nowhere(job, part) {
      hopeless.push(part)
    } else if has_work and not fits_alone(job, part) {
      is_carried = can_carry(edit relaxed, [part], edit budget) catch OutOfWork(_) {
        has_work = false
        continue
      }

      if not is_carried { hopeless.push(part) }
    }
  }

  if not hopeless.is_empty() {
    return :cannot_carry(hopeless.map(part => conflict(job, [part])))
  }

  if has_work {
    narrow(edit relaxed, edit required, edit budget) catch OutOfWork(_) {}
  }

  :cannot_carry([conflict(job, required)])
}

// Whether no container or merge takes the part, whatever it's converted to. That needs no search.
fn fits_nowhere(job: Job, part: Size) -> Bool {
  job.routes[part].all(route => {
    not job.containers.any(container => container.admits(route.content))
      and job.merges.all(
        merge => not merge.takes(route.content) and merge.start(route.content) is none
      )
  })
}

// This spares most parts a search.
fn fits_alone(job: Job, part: Size) -> Bool {
  job.routes[part].any(route => {
    alone = [copy route.content]
    job.containers.any(container => container.accepts(alone))
  })
}

// Given parts that can't be carried together, lets off each one without which the rest still can't.
fn narrow(edit job: Job, edit parts: List<Size>, edit budget: Budget) {
  claim every part in parts { (old parts).has(part) }
  claim parts.is_empty() == (old parts).is_empty()

  for at in reverse 0..parts.size {
    // Each of them can be carried alone, so it takes two.
    if parts.size <= 2 { return }
    others = parts[..at] + parts[at + 1..]
    if not can_carry(edit job, others, edit budget) { parts = others }
  }
}

// Whether there's a plan once just these parts are marked as required. The others may still help,
// as a video does in a container that has to have one.
fn can_carry(edit job: Job, parts: [Size], edit budget: Budget) -> Bool {
  for edit part in job.item.parts { part.need = :optional(0) }
  for part in parts { job.item.parts[part].need = :required }
  search.has_draft(job, edit budget)
}

fn conflict(job: Job, parts: [Size]) -> Conflict {
  claim names_obstacles(result, job.item, job.containers)

  Conflict {
    parts: parts.map(position => PartName { name: job.item.parts[position].name, position }),
    obstacles: obstacles(job, parts),
  }
}

fn obstacles(job: Job, parts: [Size]) -> List<Obstacle> {
  contents = parts.map(part => job.item.parts[part].content)
  job.containers.map(container => {
    Obstacle { container: container.name, limits: container.broken_limits(contents) }
  })
}

pub spec fn blames_required(conflicts: [Conflict], item: Item) -> Bool {
  conflicts.size > 0 and every conflict in conflicts {
    conflict.parts.size > 0 and every named in conflict.parts {
      item.parts.get(named.position) is some(part)
        and part.name == named.name
        and part.need is :required
    }
  }
}

spec fn are_required(positions: [Size], item: Item) -> Bool {
  every position in positions {
    item.parts.get(position) is some(part) and part.need is :required
  }
}

pub spec fn names_obstacles(conflict: Conflict, item: Item, containers: [Container]) -> Bool {
  (every named in conflict.parts { named.position < item.parts.size })
    and are_obstacles(
      conflict.obstacles,
      containers,
      conflict.parts.map(named => item.parts[named.position].content),
    )
}

// For each container in turn, just the limits that these parts break are named.
pub spec fn are_obstacles(named: [Obstacle], containers: [Container], contents: [Content]) -> Bool {
  named.size == containers.size and every at, container in containers {
    named[at].container == container.name and named[at].limits == unmet_names(container, contents)
  }
}
