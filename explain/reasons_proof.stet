// A plan's decisions and its outputs are made from the draft separately. This shows that they
// agree.

part of reasons

// Whether a treatment says what the draft does with a part.
spec fn describes(treatment: Treatment, draft: Draft, part: Int) -> Bool {
  role = draft.role_of(part) else return false
  match treatment {
    :keep | :convert(_) => role is :carried
    :drop(_) => role is :dropped
    :merge(merging) => {
      merge = merging.merge.position
      (role == :host(merge) or role == :guest(merge))
        and draft.role_of(merging.host) == Role.host(merge)
    }
  }
}

spec fn has_route(treatment: Treatment, job: Job, draft: Draft, part: Int) -> Bool {
  treatment is :drop(_)
    or (draft.route_of(job, part) is some(route) and chain(treatment) == route.conversions)
}

spec fn is_plan_for(plan: Plan, job: Job, draft: Draft) -> Bool {
  plan.decisions.size == job.item.parts.size
    and draft.assignments.size == job.item.parts.size
    and job.has_true_routes()
    and draft.has_outputs(job, plan.outputs)
    and every part, decision in plan.decisions {
      describes(decision.treatment, draft, part) and has_route(decision.treatment, job, draft, part)
    }
}

proof fn sources_follow(plan: Plan, job: Job, draft: Draft) {
  require is_plan_for(plan, job, draft)
  claim plan.sources_match_decisions()
  claim plan.has_a_host_per_merge()
}

proof fn contents_follow(plan: Plan, job: Job, draft: Draft) {
  require is_plan_for(plan, job, draft)
  claim gives_outputs(plan, job.item, job.conversions, job.merges)

  prove every output in plan.outputs {
    identical(
      draft.source_contents(job, output),
      output.sources.map(
        part => converted(plan, job.item, job.conversions, part) else output.content
      ),
    )
  }
}

proof fn loss_follows(plan: Plan, job: Job, draft: Draft) {
  require is_plan_for(plan, job, draft)

  spec parts = range_list(0, job.item.parts.size)
  claim parts.sum(part => loss_of(plan, job.item, job.conversions, job.merges, part))
    == parts.sum(part => draft.loss_at(job, part))

  prove every part in 0..job.item.parts.size {
    loss_of(plan, job.item, job.conversions, job.merges, part) == draft.loss_at(job, part)
  }
}
