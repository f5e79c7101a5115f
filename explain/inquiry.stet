// Answers whether some of an item's parts and groups could be carried, if the other parts were
// optional and the other groups asked for nothing. A failure asks that many times, so each answer
// searches as little of the item as it can.

import ../model/content { Content }
import ../model/items { Item, Part }
import ../model/limits { Container }
import ../search/budget { Budget, OutOfWork, list_work }
import ../search/drafts { Job }
import ../search/links { GroupLink, Links, loops_of }
import ../search/search

// What can be blamed: a required part or a group, by its position.
pub type Demand = part(Size) | group(Size)

// Why a question is left open: the budget ran out, or a search found nothing among the routes that
// are listed so far.
pub type Unanswered = out_of_work | needs_routes

// A search begins with this many helpers for each demand that it's asked about. If they aren't
// enough, the next has this many times more.
const helper_factor = 8

// The helpers are the parts that might make room for others, as a video does in a container that
// has to have one, or that a merge might take. Any other optional part may as well be dropped,
// unless one that's carried needs it.
pub type Inquiry { pub readonly job: read Job, helpers: List<Size> }

pub fn Inquiry.of(job: Job) -> Inquiry {
  claim identical(result.job, job)

  var roles = List<List<Size>>()
  for container in job.containers {
    for limit in container.limits {
      roles.push(parts_where(job, content => limit.admits(content) and limit.share(content) < 0))
    }
  }

  for merge in job.merges {
    roles.push(parts_where(job, content => merge.start(content) is not none))
    roles.push(parts_where(job, content => merge.takes(content)))
  }

  // The roles take turns, so that the first few helpers have some for each.
  var helpers = Set<Size>()
  for turn in 0..job.item.parts.size {
    roles.retain(role => turn < role.size)
    for role in roles { helpers.add(role[turn]) }
  }

  Inquiry { job, helpers: helpers.into_list() }
}

pub fn parts_in(demands: [Demand]) -> List<Size> {
  demands.filter_map(demand => if demand is :part(part) { some(part) } else { none })
}

pub fn groups_in(demands: [Demand]) -> List<Size> {
  demands.filter_map(demand => if demand is :group(group) { some(group) } else { none })
}

// Returns the parts that can be converted to something that passes the test.
fn parts_where(job: Job, passes: fn(Content) -> Bool) -> List<Size> {
  List
    .filled_by(job.routes.size, part => Size(part))
    .filter(part => job.routes[part].any(route => passes(route.content)))
}

// Whether one of the containers could meet all these demands.
pub fn Inquiry.can_carry(
  self,
  containers: [Container],
  demands: [Demand],
  edit budget: Budget,
) -> Bool fails Unanswered {
  @can_carry_with(@job.links, containers, demands, edit budget)
}

// Returns the demands that can't be met even by themselves, and whether that was left open for
// any of them.
pub fn Inquiry.hopeless(self, demands: [Demand], edit budget: Budget) -> (List<Demand>, Bool) {
  claim every demand in result.0 { demands.has(demand) }

  // If a part can be carried, so can all that it needs. So the ends of the chains are asked first.
  loops = loops_of(@job.item.parts.size, part => copy @job.links.needs_of(part))
  in_turn = demands.sorted_by(demand => {
    if demand is :part(part) and @job.links.needs.has(part) {
      -1 - Int(loops.labels[part])
    } else {
      0
    }
  })

  var carried = Set<Size>(), failed = Set<Demand>(), is_incomplete = false
  for demand in in_turn {
    if demand is :part(part) and carried.has(part) { continue }
    is_met = @can_carry(@job.containers, [demand], edit budget) catch Unanswered(_) {
      is_incomplete = true
      continue
    }

    if not is_met {
      failed.add(demand)
    } else if demand is :part(part) and @job.links.needs.has(part) {
      carried.add_all(@job.links.with_needs([part]))
    }
  }

  (demands.filter(demand => failed.has(demand)), is_incomplete)
}

// Returns the other parts that these demands need directly, if they could be met but for needs.
pub fn Inquiry.needs_at_fault(self, demands: [Demand], edit budget: Budget) -> List<Size>
    fails Unanswered {
  required = parts_in(demands)
  members = groups_in(demands).flat_map(group => @job.links.groups[group].members)
  var needed = Set<Size>()
  for part in required + members { needed.extend(@job.links.needs_of(part)) }
  needed.remove_all(Set.of(required))
  if needed.is_empty() or not @can_carry_with(Links {}, @job.containers, demands, edit budget) {
    return []
  }

  needed.keys().sorted()
}

// The needs that hold are those in `links`. It takes no work to see that a part fits alone, or that
// nothing takes it, or enough of a group.
fn Inquiry.can_carry_with(
  self,
  links: Links,
  containers: [Container],
  demands: [Demand],
  edit budget: Budget,
) -> Bool fails Unanswered {
  if demands is [:part(part)]
      and links.needs_of(part).is_empty()
      and fits_alone(@job, containers, part) {
    return true
  }

  if demands.any(demand => is_refused(@job, containers, demand)) { return false }

  is_found = @has_draft(links, containers, demands, edit budget) catch OutOfWork(_) {
    fail :out_of_work
  }

  if not is_found and not @job.has_all_routes() { fail :needs_routes }
  is_found
}

// Searches the routes that are listed, with more and more helpers.
fn Inquiry.has_draft(
  self,
  links: Links,
  containers: [Container],
  demands: [Demand],
  edit budget: Budget,
) -> Bool fails OutOfWork {
  var count = max(1, demands.size)
  loop {
    count *= helper_factor

    // A search with nearly all the helpers would cost about as much as the last one.
    if count * helper_factor > @helpers.size { count = @helpers.size }
    trial = reduced(@job, links, containers, demands, @helpers[..count], edit budget)
    if search.has_draft(trial, edit budget) { return true }
    if count == @helpers.size { return false }
  }
}

// Whether it's plain, without a search, that a required part or a group can't be carried.
pub fn has_refused_demand(job: Job) -> Bool {
  for at, part in job.item.parts {
    if part.need is :required and is_refused(job, job.containers, :part(at)) { return true }
  }

  for at in 0..job.item.groups.size {
    if is_refused(job, job.containers, :group(at)) { return true }
  }

  false
}

fn fits_alone(job: Job, containers: [Container], part: Size) -> Bool {
  job.routes[part].any(route => {
    alone = [copy route.content]
    containers.any(container => container.accepts(alone))
  })
}

fn is_refused(job: Job, containers: [Container], demand: Demand) -> Bool {
  match demand {
    :part(part) => job.placement(part, containers) is :refused
    :group(group) => {
      GroupLink { members, least } = job.links.groups[group]
      members.count(member => job.placement(member, containers) is not :refused) < least
    }
  }
}

// Returns a job with just these demands and helpers, and what they need. It's only fit for a
// search, which knows a part by its need and its routes, so the contents and the conversions aren't
// copied.
fn reduced(
  job: Job,
  links: Links,
  containers: [Container],
  demands: [Demand],
  helpers: [Size],
  edit budget: Budget,
) -> Job fails OutOfWork {
  required = parts_in(demands)
  groups = groups_in(demands).map(group => job.links.groups[group])
  optional = groups.flat_map(group => group.members) + helpers
  rule_count = containers.sum(container => 1 + container.limits.size) + job.merges.size
  budget.spend((required.size + optional.size + 8 * rule_count) * list_work)

  listed = Set.of(required + optional)
  parts = links.with_needs(listed.keys())
  kept = links.among(parts, groups)
  budget.spend((parts.size - listed.size + kept.count()) * list_work)

  stand_ins = List.filled_by(parts.size, at => Part {
    name: "",
    content: Content(""),
    need: if at < required.size { :required } else { :optional(0) },
  })

  Job {
    item: Item { container: job.item.container, parts: stand_ins },
    containers,
    conversions: [],
    merges: job.merges,
    routes: parts.map(part => job.routes[part]),
    links: kept,
  }
}
