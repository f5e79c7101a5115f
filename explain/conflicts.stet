// Works out which required parts are to blame when there is no plan.

import ../model/failures { Conflict, Failure, Obstacle, PartName }
import ../search/budget { Budget, OutOfWork }
import ../search/drafts { Job }
import ../search/search

pub fn diagnose(take job: Job, edit budget: Budget) -> Failure {
  var required = List<Size>()
  for position, part in job.item.parts {
    if part.need is :required { required.push(position) }
  }

  if required.is_empty() { return :no_container(obstacles(job, [])) }

  // If the budget runs out, the parts that are known by then to be at fault are the answer.
  var hopeless = List<Size>()
  {
    for part in required {
      if not fits_alone(job, part) and not can_carry(edit job, [part], edit budget) {
        hopeless.push(part)
      }
    }

    if hopeless.is_empty() { narrow(edit job, edit required, edit budget) }
  } catch OutOfWork(_) {}

  if hopeless.is_empty() { return :cannot_carry([conflict(job, required)]) }
  :cannot_carry(hopeless.map(part => conflict(job, [part])))
}

// This spares most parts a search.
fn fits_alone(job: Job, part: Size) -> Bool {
  job.routes[part].any(route => {
    alone = [copy route.content]
    job.containers.any(container => container.accepts(alone))
  })
}

// Given parts that can't be carried together, lets off each one without which the rest still can't.
fn narrow(edit job: Job, edit parts: List<Size>, edit budget: Budget) {
  for at in reverse 0..parts.size {
    others = parts[..at] + parts[at + 1..]
    if not can_carry(edit job, others, edit budget) { parts = others }
  }
}

// Whether there's a plan once just these parts are marked as required. The others may still help,
// as a video does in a container that has to have one.
fn can_carry(edit job: Job, parts: [Size], edit budget: Budget) -> Bool {
  for edit part in job.item.parts { part.need = :optional(0) }
  for part in parts { job.item.parts[part].need = :required }
  search.has_draft(job, edit budget)
}

fn conflict(job: Job, parts: [Size]) -> Conflict {
  Conflict {
    parts: parts.map(position => PartName { name: job.item.parts[position].name, position }),
    obstacles: obstacles(job, parts),
  }
}

fn obstacles(job: Job, parts: [Size]) -> List<Obstacle> {
  contents = parts.map(part => job.item.parts[part].content)
  job.containers.map(container => {
    Obstacle { container: container.name, limits: container.broken_limits(contents) }
  })
}
