// Turns a draft into a plan, by finding the limit behind each change. It leaves the change out, and
// sees what breaks.

import ../model/plans { Decision, Packaging, Plan, Treatment }
import ../search/drafts { Draft, Job }

pub fn explain(job: Job, draft: Draft) -> Plan {
  Plan {
    container: job.containers[draft.container].name,
    container_position: draft.container,
    packaging: packaging(job, draft),
    decisions: List.filled_by(job.item.parts.size, part => {
      Decision { part: job.item.parts[part].name, treatment: treatment(job, draft, part) }
    }),
    outputs: draft.outputs(job),
    loss: draft.loss(job),
  }
}

fn packaging(job: Job, draft: Draft) -> Packaging {
  if job.containers[draft.container].name == job.item.container { return :same }

  own = job.containers.first_where(container => container.name == job.item.container)
    else return :unsupported

  broken = own.broken_limits(job.item.contents())
  :moved(broken.first() else panic("an acceptable item stays in its container"))
}

fn treatment(job: Job, draft: Draft, part: Size) -> Treatment {
  match draft.assignments[part].role {
    :carried => :keep
    :dropped => {
      broken = draft.stopped(part).broken_limits(job)
      :drop(broken.first() else panic("the draft has no needless change"))
    }
  }
}
