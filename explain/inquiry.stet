// Answers whether some of an item's parts could be carried, if all the others were optional. A
// failure asks that many times, so each answer searches as little of the item as it can.

import ../model/content { Content }
import ../model/items { Item, Part }
import ../model/limits { Container }
import ../search/budget { Budget, OutOfWork, list_work }
import ../search/drafts { Job }
import ../search/search

// A search begins with this many helpers for each part that it's asked about. If they aren't
// enough, the next has this many times more.
const helper_factor = 8

// The helpers are the parts that might make room for others, as a video does in a container that
// has to have one, or that a merge might take. Any other optional part may as well be dropped,
// unless one that's carried needs it.
pub type Inquiry { pub readonly job: read Job, helpers: List<Size> }

pub fn Inquiry.of(job: Job) -> Inquiry {
  var roles = List<List<Size>>()
  for container in job.containers {
    for limit in container.limits {
      roles.push(parts_where(job, content => limit.admits(content) and limit.share(content) < 0))
    }
  }

  for merge in job.merges {
    roles.push(parts_where(job, content => merge.start(content) is not none))
    roles.push(parts_where(job, content => merge.takes(content)))
  }

  // The roles take turns, so that the first few helpers have some for each.
  var helpers = Set<Size>()
  for turn in 0..job.item.parts.size {
    roles.retain(role => turn < role.size)
    for role in roles { helpers.add(role[turn]) }
  }

  Inquiry { job, helpers: helpers.into_list() }
}

// Returns the parts that can be converted to something that passes the test.
fn parts_where(job: Job, passes: fn(Content) -> Bool) -> List<Size> {
  List
    .filled_by(job.routes.size, part => Size(part))
    .filter(part => job.routes[part].any(route => passes(route.content)))
}

// Whether one of the containers could carry all these parts. It takes no work to see that a part
// fits alone, or that nothing takes it.
pub fn Inquiry.can_carry(self, containers: [Container], parts: [Size], edit budget: Budget) -> Bool
    fails OutOfWork {
  if parts is [part] and fits_alone(@job, containers, part) { return true }
  if parts.any(part => fits_nowhere(@job, containers, part)) { return false }

  var count = max(1, parts.size)
  loop {
    count *= helper_factor

    // A search with nearly all the helpers would cost about as much as the last one.
    if count * helper_factor > @helpers.size { count = @helpers.size }
    trial = reduced(@job, containers, parts, @helpers[..count], edit budget)
    if search.has_draft(trial, edit budget) { return true }
    if count == @helpers.size { return false }
  }
}

fn fits_alone(job: Job, containers: [Container], part: Size) -> Bool {
  job.links.needs_of(part).is_empty() and job.routes[part].any(route => {
    alone = [copy route.content]
    containers.any(container => container.accepts(alone))
  })
}

// Whether no container or merge takes the part, whatever it's converted to.
fn fits_nowhere(job: Job, containers: [Container], part: Size) -> Bool {
  job.routes[part].all(route => {
    not containers.any(container => container.admits(route.content))
      and job.merges.all(
        merge => not merge.takes(route.content) and merge.start(route.content) is none
      )
  })
}

// Returns a job with just these parts and what they need. It's only fit for a search, which knows a
// part by its need and its routes, so the contents and the conversions aren't copied.
fn reduced(
  job: Job,
  containers: [Container],
  required: [Size],
  optional: [Size],
  edit budget: Budget,
) -> Job fails OutOfWork {
  rule_count = containers.sum(container => 1 + container.limits.size) + job.merges.size
  budget.spend((required.size + optional.size + 8 * rule_count) * list_work)

  listed = Set.of(required + optional)
  parts = job.links.with_needs(listed.keys())
  links = job.links.among(parts)
  budget.spend((parts.size - listed.size + links.count()) * list_work)

  stand_ins = List.filled_by(parts.size, at => Part {
    name: "",
    content: Content(""),
    need: if at < required.size { :required } else { :optional(0) },
  })

  Job {
    item: Item { container: job.item.container, parts: stand_ins },
    containers,
    conversions: [],
    merges: job.merges,
    routes: parts.map(part => job.routes[part]),
    links,
  }
}
