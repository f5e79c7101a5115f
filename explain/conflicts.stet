// Works out which required parts are to blame when there is no plan.

import ../model/failures { Conflict, Failure, Obstacle, PartName }
import ../search/drafts { Job }
import ../search/search

pub fn diagnose(take job: Job) -> Failure {
  var required = List<Size>()
  for position, part in job.item.parts {
    if part.need is :required { required.push(position) }
  }

  if required.is_empty() { return :no_container(obstacles(job, [])) }

  hopeless = required.filter(part => not can_carry(edit job, [part]))
  if not hopeless.is_empty() {
    return :cannot_carry(hopeless.map(part => conflict(job, [part])))
  }

  rivals = narrow(edit job, required)
  :cannot_carry([conflict(job, rivals)])
}

// Given parts that can't be carried together, lets off each one without which the rest still can't.
fn narrow(edit job: Job, take parts: List<Size>) -> List<Size> {
  for at in reverse 0..parts.size {
    others = parts[..at] + parts[at + 1..]
    if not can_carry(edit job, others) { parts = others }
  }

  parts
}

// Whether there's a plan once just these parts are marked as required. The others may still help,
// as a video does in a container that has to have one.
fn can_carry(edit job: Job, parts: [Size]) -> Bool {
  contents = parts.map(part => job.item.parts[part].content)
  if job.containers.any(container => container.accepts(contents)) { return true }

  for edit part in job.item.parts { part.need = :optional(0) }
  for part in parts { job.item.parts[part].need = :required }
  search.has_draft(job)
}

fn conflict(job: Job, parts: [Size]) -> Conflict {
  Conflict {
    parts: parts.map(position => PartName { name: job.item.parts[position].name, position }),
    obstacles: obstacles(job, parts),
  }
}

fn obstacles(job: Job, parts: [Size]) -> List<Obstacle> {
  contents = parts.map(part => job.item.parts[part].content)
  job.containers.map(container => {
    Obstacle { container: container.name, limits: container.broken_limits(contents) }
  })
}
