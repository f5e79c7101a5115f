// Turns a draft into a plan, by finding the limit behind each change. It leaves the change out, and
// sees what breaks.

part reasons_proof

import ../model/following {
  chain, converted, gives_outputs, has_allowed_chains, has_true_loss, loss_of,
}
import ../model/plans { Decision, Merging, Packaging, Plan, Step, Treatment }
import ../search/drafts { Draft, Job, Role }
import ../search/tallies { Tally }

pub fn explain(job: Job, draft: Draft) -> Plan {
  proved require draft.assignments.size == job.item.parts.size and job.has_true_routes()
  claim result.decisions.size == job.item.parts.size
  claim every part, decision in result.decisions {
    if decision.treatment is :drop(_) { draft.assignments[part].role is :dropped }
  }

  claim (result.packaging is :same) == (result.container == job.item.container)
  claim result.sources_match_decisions()
  claim result.has_a_host_per_merge()
  claim gives_outputs(result, job.item, job.conversions, job.merges)
  claim has_true_loss(result, job.item, job.containers, job.conversions, job.merges)
  claim every longest: Size? {
    if job.has_allowed_routes(longest) { has_allowed_chains(result, job.conversions, longest) }
  }

  tally = Tally.of(job, draft)
  with_needs = tally.broken_with_needs(job, draft)
  hosts = List.filled_by(job.merges.size, merge => draft.host_of(merge))
  plan = Plan {
    container: job.containers[draft.container].name,
    container_position: draft.container,
    packaging: packaging(job, draft),
    decisions: List.filled_by(job.item.parts.size, part => {
      (reasons, dropped_needs) = reasons_and_needs(job, draft, tally, with_needs, part)
      Decision {
        part: job.item.parts[part].name,
        treatment: treatment(job, draft, hosts, part, reasons),
        dropped_needs: dropped_needs.map(other => job.item.part_name(other)),
      }
    }),
    outputs: draft.outputs(job),
    loss: draft.loss(job),
  }

  proof sources_follow(plan, job, draft)
  proof contents_follow(plan, job, draft)
  proof loss_follows(plan, job, draft)
  plan
}

fn packaging(job: Job, draft: Draft) -> Packaging {
  if job.is_own(draft.container) { return :same }

  own = job.containers.first_where(container => container.name == job.item.container)
    else return :unsupported

  broken = own.broken_limits(draft.contents(job))
  :moved(broken.first() else panic("an item stays in a container that accepts the result"))
}

// `hosts` has each merge's host, so that it isn't looked for again for every guest.
fn treatment(job: Job, draft: Draft, hosts: [Size?], part: Size, reasons: [Text]) -> Treatment {
  proved require every merge, found in hosts {
    if found is some(host) { draft.role_of(host) == Role.host(merge) }
  }

  claim describes(result, draft, part)
  claim has_route(result, job, draft, part)

  assignment = draft.assignments[part]
  conversions = job.routes[part][assignment.route].conversions
  steps = List.filled_by(conversions.size, at => {
    position = conversions[at]
    Step { name: job.conversions[position].name, position, forced_by: reasons[at] }
  })

  match assignment.role {
    :carried => if steps.is_empty() { :keep } else { :convert(steps) }
    :dropped => :drop(reasons[0])
    :host(merge) | :guest(merge) => :merge(Merging {
      merge: Step { name: job.merges[merge].name, position: merge, forced_by: reasons[steps.size] },
      conversions: steps,
      host: hosts[merge] else panic("a draft's merges have hosts"),
    })
  }
}

// Returns a part's reasons, and the dropped parts that it needs if it was only dropped for those.
fn reasons_and_needs(
  job: Job,
  draft: Draft,
  tally: Tally,
  with_needs: Map<Size, List<Size>>,
  part: Size,
) -> (List<Text>, List<Size>) {
  if with_needs.get(part) is some(broken)
      and tally.without(job, draft, part, 0).is_acceptable(job) {
    first = broken.first() else panic("the draft has no needless drop")
    return ([job.containers[draft.container].limits[first].name], draft.dropped_needs(job, part))
  }

  (reasons_for(job, draft, tally, part), [])
}

// Returns a limit for each change that's made to a part, in order. It's one that would be broken if
// just that change were left out.
fn reasons_for(job: Job, draft: Draft, tally: Tally, part: Size) -> List<Text> {
  stages = List.filled_by(job.change_count(part, draft.assignments[part]), kept => {
    tally.cut_short(job, draft, part, kept).tally.broken_limits(job)
  })

  limits = job.containers[draft.container].limits
  List.filled_by(stages.size, change => {
    broken = tally.without(job, draft, part, change).tally.broken_limits(job)
    limits[soonest_met(broken, stages[change + 1..])].name
  })
}

// Of the limits that are broken without a change, picks one that the change meets, or else the one
// that it leads to meeting the soonest.
fn soonest_met(broken: [Size], later_stages: [List<Size>]) -> Size {
  soonest = broken.min_by(limit => {
    later_stages.find_where(still_broken => not still_broken.has(limit)) else later_stages.size
  })

  soonest else panic("the draft has no needless change")
}
