// Fits an item with several parts to what its recipient accepts.

pub module

import ./explain/conflicts { Diagnosis }
import ./explain/inquiry
import ./explain/reasons
import ./model/content
import ./model/conversions
import ./model/failures
import ./model/following { gives_outputs, has_allowed_chains, has_true_loss }
import ./model/honoring { fills_groups, honors_links, keeps_needs }
import ./model/items
import ./model/limits
import ./model/merges
import ./model/plans
import ./search/budget { Budget, OutOfWork }
import ./search/drafts { Draft, Job }
import ./search/links { check_names }
import ./search/search { Outcome }
import ./search/surveys { Survey }

pub type Value = content.Value
pub type Content = content.Content
pub type Condition = content.Condition

pub type Need = items.Need
pub type Part = items.Part
pub type Group = items.Group
pub type Item = items.Item
pub type PartName = items.PartName
pub type GroupName = items.GroupName

pub type Loss = limits.Loss
pub type Rule = limits.Rule
pub type Limit = limits.Limit
pub type Container = limits.Container

pub type Conversion = conversions.Conversion
pub type Change = conversions.Change
pub type Denominator = conversions.Denominator
pub type Merge = merges.Merge

pub type Plan = plans.Plan
pub type Packaging = plans.Packaging
pub type Decision = plans.Decision
pub type Treatment = plans.Treatment
pub type Step = plans.Step
pub type Merging = plans.Merging
pub type Output = plans.Output

pub type Failure = failures.Failure
pub type Conflict = failures.Conflict
pub type Obstacle = failures.Obstacle
pub type Unfinished = failures.Unfinished

pub data Options {
  // The longest chain of conversions that a part may go through.
  most_conversions: Size? = none,
  // How much the search may do before it gives up. It counts steps, and not time. Using up the
  // default has taken up to 30 seconds, and 2 GB of memory.
  most_work: Size = 5_000_000_000,
  // Tells the recipient that something was left out. It's the last output of a plan that drops a
  // part, unless it would break a limit of that plan's container. It changes nothing else.
  notice: Content? = none,
}

// Picks one of the recipient's containers, and the least damaging treatment for each part.
pub fn plan(
  item: Item,
  containers: [Container],
  conversions: [Conversion] = [],
  merges: [Merge] = [],
  options: Options = Options {},
) -> Plan fails Failure {
  // An item that's already acceptable is left untouched, unless it lists a bad name.
  claim if is_acceptable(item, containers) and item.has_clear_names() {
    succeeds and is_unchanged(item, result)
  }

  // The call fails for a name just if one that's listed isn't that of exactly one part.
  claim item.has_clear_names() == not (fails :unknown_part(_) | :ambiguous_part(_))
  claim if fails :unknown_part(name) { item.count_named(name) == 0 }
  claim if fails :ambiguous_part(name) { item.count_named(name) > 1 }

  // A plan keeps these rules even if it's only offered with a failure.
  claim if succeeds {
    is_sound(result, item, containers, conversions, merges, options)
  }

  claim if fails :too_much_work(unfinished) and unfinished.best is some(best) {
    is_sound(best, item, containers, conversions, merges, options)
  }

  // Only required parts are blamed, and groups that ask for something.
  claim if fails :cannot_carry(blamed) { conflicts.blames_required(blamed, item) }
  claim if fails :no_container(_) {
    (every part in item.parts { part.need is :optional(_) })
      and every group in item.groups { group.at_least == 0 or group.members.size == 0 }
  }

  // For each container in turn, a failure names some of that container's limits.
  claim if fails :no_container(named) { conflicts.are_obstacles(named, containers) }
  claim if fails :cannot_carry(blamed) {
    every conflict in blamed { conflicts.are_obstacles(conflict.obstacles, containers) }
  }

  Options { most_conversions, most_work, notice } = options
  planned = plan_parts(item, containers, conversions, merges, most_conversions, most_work) catch e {
    :too_much_work(unfinished) = e else fail e
    fail too_much_work(
      most_work,
      unfinished.best.map(best => with_notice(best, containers, notice)),
    )
  }

  with_notice(planned, containers, notice)
}

// This isn't given the notice, so none of its choices can depend on that.
fn plan_parts(
  item: Item,
  containers: [Container],
  conversions: [Conversion],
  merges: [Merge],
  most_conversions: Size?,
  most_work: Size,
) -> Plan fails Failure {
  claim if succeeds {
    is_sound_for_parts(result, item, containers, conversions, merges, most_conversions)
  }

  claim if fails :too_much_work(unfinished) and unfinished.best is some(best) {
    is_sound_for_parts(best, item, containers, conversions, merges, most_conversions)
  }

  check_names(item)
  if containers.find_where(container => is_at_home(item, container)) is some(position) {
    return untouched(item, position)
  }

  var budget = Budget { left: most_work }
  var survey = Survey.of(item, containers, conversions, merges, most_conversions)

  // Each round lists more routes. Once it's known that there's no plan, they're only for naming the
  // causes, and this has the failure as far as it has got.
  var incomplete: Failure? = none
  loop {
    var has_work = true
    survey.extend(edit budget) catch OutOfWork(_) {
      if incomplete is some(failure) { fail failure }
      has_work = false
    }

    job = survey.job()
    outcome: Outcome = if inquiry.has_refused_demand(job) {
      :impossible
    } else if has_work {
      search.best_draft(job, edit budget)
    } else {
      :unfinished(none)
    }

    match outcome {
      :best(draft) => return checked_plan(job, draft)
      :needs_routes => {}
      :impossible => {
        diagnosis = Diagnosis.of(job, edit budget)
        if not diagnosis.needs_routes { fail diagnosis.failure }
        incomplete = diagnosis.failure
      }
      :unfinished(best) => {
        fail too_much_work(most_work, best.map(draft => checked_plan(job, draft)))
      }
    }
  }
}

fn checked_plan(job: Job, draft: Draft) -> Plan {
  proved require draft.keeps_required(job) and job.has_true_routes()
  claim meets_limits(result, job.containers)
  claim keeps_required(result, job.item)
  claim keeps_needs(result, job.item) and fills_groups(result, job.item)
  claim is_consistent(result) and says_if_moved(result, job.item)
  claim gives_outputs(result, job.item, job.conversions, job.merges)
  claim has_true_loss(result, job.item, job.containers, job.conversions, job.merges)
  claim every longest: Size? {
    if job.has_allowed_routes(longest) { has_allowed_chains(result, job.conversions, longest) }
  }

  planned = reasons.explain(job, draft)
  if not job.containers[draft.container].accepts(planned.contents()) {
    panic("the search keeps to the limits")
  }

  if not honors_links(planned, job.item) { panic("the search honors the needs and groups") }

  planned
}

// No room is made for the notice, so it's left out if the recipient would refuse the result.
fn with_notice(take planned: Plan, containers: [Container], notice: Content?) -> Plan {
  claim if notice is none { identical(result, old planned) }
  claim if not (old planned).has_notice() { identical(result.without_notice(), old planned) }
  claim if meets_limits(old planned, containers) and not (old planned).has_notice() {
    meets_limits(result, containers) and has_due_notice(result, containers, notice)
  }

  content = notice else return planned
  if planned.decisions.any(decision => decision.treatment is :drop(_))
      and containers[planned.container_position].accepts(planned.contents() + [content]) {
    planned.outputs.push(Output { content, sources: [] })
  }

  planned
}

fn too_much_work(most_work: Int, take best: Plan?) -> Failure {
  :too_much_work(Unfinished { most_work, best })
}

fn is_at_home(item: Item, container: Container) -> Bool {
  container.name == item.container and container.accepts(item.contents())
}

fn untouched(item: Item, container_position: Size) -> Plan {
  claim is_consistent(result) and keeps_required(result, item)
  claim keeps_needs(result, item) and fills_groups(result, item)

  Plan {
    container: item.container,
    container_position,
    packaging: :same,
    decisions: item.parts.map(part => Decision { part: part.name, treatment: :keep }),
    outputs: List.filled_by(item.parts.size, at => {
      Output { content: item.parts[at].content, sources: [at] }
    }),
    loss: 0,
  }
}

spec fn is_acceptable(item: Item, containers: [Container]) -> Bool {
  any container in containers {
    container.name == item.container and every limit in container.limits {
      limits.holds(limit, item.parts.map(part => part.content))
    }
  }
}

spec fn is_unchanged(item: Item, planned: Plan) -> Bool {
  planned.container == item.container
    and planned.packaging is :same
    and planned.loss == 0
    and planned.decisions.size == item.parts.size
    and planned.outputs.size == item.parts.size
    and every at, part in item.parts {
      planned.decisions[at].treatment is :keep
        and identical(planned.outputs[at].content, part.content)
    }
}

spec fn is_sound(
  planned: Plan,
  item: Item,
  containers: [Container],
  conversions: [Conversion],
  merges: [Merge],
  options: Options,
) -> Bool {
  bare = planned.without_notice()
  meets_limits(planned, containers)
    and has_due_notice(planned, containers, options.notice)
    and is_sound_for_parts(bare, item, containers, conversions, merges, options.most_conversions)
}

// The rules for a plan whose outputs are all made of the item's parts.
spec fn is_sound_for_parts(
  planned: Plan,
  item: Item,
  containers: [Container],
  conversions: [Conversion],
  merges: [Merge],
  most_conversions: Size?,
) -> Bool {
  not planned.has_notice()
    and meets_limits(planned, containers)
    and keeps_required(planned, item)
    and keeps_needs(planned, item)
    and fills_groups(planned, item)
    and is_consistent(planned)
    and says_if_moved(planned, item)
    and gives_outputs(planned, item, conversions, merges)
    and has_true_loss(planned, item, containers, conversions, merges)
    and has_allowed_chains(planned, conversions, most_conversions)
}

// A plan ends with the notice just if one is given, a part is dropped, and the limits allow it.
spec fn has_due_notice(planned: Plan, containers: [Container], notice: Content?) -> Bool {
  content = notice else return not planned.has_notice()
  container = containers.get(planned.container_position) else return false
  sent = planned.without_notice().outputs.map(output => output.content) + [content]
  is_due = (any decision in planned.decisions { decision.treatment is :drop(_) })
    and every limit in container.limits { limits.holds(limit, sent) }

  planned.has_notice() == is_due
    and if is_due {
      identical(planned.outputs[planned.outputs.size - 1].content, content)
    }
}

spec fn meets_limits(planned: Plan, containers: [Container]) -> Bool {
  containers.get(planned.container_position) is some(container)
    and container.name == planned.container
    and every limit in container.limits {
      limits.holds(limit, planned.outputs.map(output => output.content))
    }
}

spec fn keeps_required(planned: Plan, item: Item) -> Bool {
  planned.decisions.size == item.parts.size and every at, part in item.parts {
    if part.need is :required {
      planned.decisions[at].treatment is not :drop(_)
        and any output in planned.outputs { output.sources.has(at) }
    }
  }
}

spec fn is_consistent(planned: Plan) -> Bool {
  planned.sources_match_decisions() and planned.has_a_host_per_merge()
}

// A caller who's told that the item stays would send it in its old container.
spec fn says_if_moved(planned: Plan, item: Item) -> Bool {
  (planned.packaging is :same) == (planned.container == item.container)
}
