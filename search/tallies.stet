// Tries leaving out one of a draft's changes. Running totals let it see what that would break
// without going over the other parts, which for every change would take the square of the parts.

import graph
import ../model/content { Content }
import ../model/merges { addend }
import ./drafts { Assignment, Draft, Job, Role }
import ./links { loops_of }
import ./routes { first_steps, without_step }

// What the outputs take of one limit, and how many of them it doesn't admit.
type Load { share: i128 = 0, refused: Int = 0 }

// The parts in one merge. `sums` has what the guests add to each of its `adds`, and `refused` is
// how many of them it doesn't take.
type Pile { start: Content? = none, guests: Int = 0, refused: Int = 0, sums: List<i128> }

// There is a load for each of the container's limits, and a pile for each merge. A trial's tally
// only has the piles that it touches, since there can be as many as there are parts.
pub type Tally { container: Size, loads: List<Load>, piles: Map<Size, Pile> }

// `content` is what the part is tried with, if its route only leads to something that's as good.
type Revision { part: Size, assignment: Assignment, content: Content? = none }
  claim @assignment.role is not :dropped

// New assignments for some of a draft's parts, and its tally once they're made.
pub type Trial { revisions: List<Revision>, pub readonly tally: Tally }

pub fn Tally.of(job: Job, draft: Draft) -> Tally {
  var tally = Tally {
    container: draft.container,
    loads: job.containers[draft.container].limits.map(_ => Load {}),
    piles: Map(),
  }

  for at, merge in job.merges {
    tally.piles[at] = Pile { sums: List.filled(merge.adds.size, i128(0)) }
  }

  for part, assignment in draft.assignments {
    tally.count(job, assignment.role, job.routes[part][assignment.route].content, 1)
  }

  tally
}

// Returns the positions of the limits that are broken, since their names may repeat.
pub fn Tally.broken_limits(self, job: Job) -> List<Size> {
  limits = job.containers[@container].limits
  List.filled_by(limits.size, at => Size(at)).filter(at => {
    @loads[at].refused > 0 or @loads[at].share > limits[at].capacity()
  })
}

// Tries just the first `kept` of a part's changes, which has to leave one out. A merge that came
// later stays if it still applies.
pub fn Tally.cut_short(self, job: Job, draft: Draft, part: Size, kept: Size) -> Trial {
  @fall_back(job, draft, part, first_steps(job.routes[part], draft.assignments[part].route, kept))
}

// Tries leaving out one of a part's changes. The later ones stay if they still apply.
pub fn Tally.without(self, job: Job, draft: Draft, part: Size, change: Size) -> Trial {
  route = draft.assignments[part].route
  if change == job.routes[part][route].conversions.size {
    return @fall_back(job, draft, part, route)
  }

  (content, listed) = without_step(job.routes[part], route, change, job.conversions, job.sizes)
  @fall_back(job, draft, part, listed, content)
}

// Tries putting a dropped part back, along with every dropped part that it needs, directly or not.
pub fn Tally.with_needs(self, job: Job, draft: Draft, part: Size) -> Trial {
  parts = graph.reachable([part], other => draft.dropped_needs(job, other))
  @putting_back(job, draft, parts.into_list())
}

// For each part that needs a dropped one, returns the limits that `with_needs` would break. Along a
// chain or around a loop, that would take the square of the parts, so each builds on the one below.
pub fn Tally.broken_with_needs(self, job: Job, draft: Draft) -> Map<Size, List<Size>> {
  var broken = Map<Size, List<Size>>()
  if job.links.needs.is_empty() { return broken }

  needs = List.filled_by(draft.assignments.size, part => draft.dropped_needs(job, part))
  loops = loops_of(needs.size, part => copy needs[part])
  var tallies = Map<Int, Tally>()
  for label in 0..loops.count {
    parts = loops.members(label).map(part => Size(part))
    if draft.assignments[parts[0]].role is not :dropped { continue }

    var below = Set.of(parts.flat_map(part => needs[part].map(other => Int(loops.labels[other]))))
    below.swap_remove(label)
    trial = if below.size == 1 {
      tallies[below.key_at(0)].putting_back(job, draft, parts)
    } else {
      @with_needs(job, draft, parts[0])
    }

    for part in parts {
      if not needs[part].is_empty() { broken[part] = trial.tally.broken_limits(job) }
    }

    tallies[label] = trial.tally
  }

  broken
}

fn Tally.putting_back(self, job: Job, draft: Draft, parts: [Size]) -> Trial {
  kept = Assignment { role: :carried }
  @trying(job, draft, parts.map(part => Revision { part, assignment: kept }))
}

// Gives a part a shorter route. If it's given the one that it has, its merge or drop is undone.
fn Tally.fall_back(
  self,
  job: Job,
  draft: Draft,
  part: Size,
  route: Size,
  content: Content? = none,
) -> Trial {
  was = draft.assignments[part]
  var revisions: List<Revision> = [
    Revision { part, assignment: Assignment { route, role: :carried }, content },
  ]
  :host(merge) | :guest(merge) = was.role else return @trying(job, draft, revisions)

  if route != was.route {
    revision = Revision { part, assignment: Assignment { ..was, route }, content }
    still_merged = @trying(job, draft, [revision])
    if still_merged.tally.merged(job, merge) is not none { return still_merged }
  }

  taken_out = @trying(job, draft, revisions)
  if taken_out.tally.merged(job, merge) is not none { return taken_out }

  // The merge can't go on without this part, so it's called off.
  for other, assignment in draft.assignments {
    if other != part and (assignment.role == :host(merge) or assignment.role == :guest(merge)) {
      revisions.push(Revision {
        part: other,
        assignment: Assignment { ..assignment, role: :carried },
      })
    }
  }

  @trying(job, draft, revisions)
}

fn Tally.trying(self, job: Job, draft: Draft, revisions: [Revision]) -> Trial {
  var tally = Tally { container: @container, loads: @loads, piles: Map() }
  for Revision { part, assignment, content } in revisions {
    was = draft.assignments[part]
    if was.role is :host(merge) | :guest(merge) and not tally.piles.has(merge) {
      tally.piles[merge] = @piles[merge]
    }

    tally.count(job, was.role, job.routes[part][was.route].content, -1)
    tally.count(job, assignment.role, content else job.routes[part][assignment.route].content, 1)
  }

  Trial { revisions, tally }
}

// Becomes the tally that the draft will have once the trial is applied to it.
pub fn Tally.adopt(edit self, job: Job, draft: Draft, trial: Trial) {
  listed = trial.revisions.map(revision => Revision { ..revision, content: none })
  after = @trying(job, draft, listed).tally
  @loads = after.loads
  for merge, pile in after.piles { @piles[merge] = pile }
}

pub fn Trial.is_acceptable(self, job: Job) -> Bool { @tally.broken_limits(job).is_empty() }

pub fn Trial.apply_to(self, edit draft: Draft) {
  claim every job: Job {
    if (old draft).keeps_required(job) { draft.keeps_required(job) }
  }

  for Revision { part, assignment, .. } in @revisions { draft.assignments[part] = assignment }
}

// Counts a part in if `sign` is 1, and takes it back out if it's -1.
fn Tally.count(edit self, job: Job, role: Role, content: Content, sign: Int) {
  if role is :carried { @count_output(job, content, sign) }
  :host(position) | :guest(position) = role else return

  if @merged(job, position) is some(before) { @count_output(job, before, -1) }

  merge = job.merges[position]
  edit pile = @piles[position]
  if role is :host(_) {
    pile.start = if sign > 0 { merge.start(content) } else { none }
  } else if merge.takes(content) {
    pile.guests += sign
    for at, property in merge.adds { pile.sums[at] += sign * addend(content, property) }
  } else {
    pile.refused += sign
  }

  if @merged(job, position) is some(after) { @count_output(job, after, 1) }
}

fn Tally.count_output(edit self, job: Job, content: Content, sign: Int) {
  for at, limit in job.containers[@container].limits {
    if limit.admits(content) {
      @loads[at].share += sign * i128(limit.share(content))
    } else {
      @loads[at].refused += sign
    }
  }
}

// Returns none if the merge doesn't apply to its pile. A trial never adds a guest, so there can't
// be too many.
fn Tally.merged(self, job: Job, merge: Size) -> Content? {
  pile = @piles[merge]
  start = try pile.start
  if pile.guests == 0 or pile.refused > 0 { return none }

  var merged = copy start
  for at, property in job.merges[merge].adds {
    merged.properties[property] = :number(try Int.of(addend(start, property) + pile.sums[at]))
  }

  merged
}
