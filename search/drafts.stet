// A draft says what to do with each part, but not yet what comes of it, or why.

import ../model/content { Content }
import ../model/conversions { Conversion, is_allowed }
import ../model/items { Item }
import ../model/limits { Container, Loss }
import ../model/merges { Merge }
import ../model/plans { Output, are_in_order }
import ./links { Links }
import ./places { Placement, Places }
import ./routes { Route }
import ./sizes { Sizes }

// All that the caller described, and the routes that each part can take. If some of a part's routes
// aren't listed yet, `unlisted` has the least that one of those could lose. `signed` has the
// properties that might be negative.
pub data Job {
  item: Item,
  containers: List<Container>,
  conversions: List<Conversion>,
  merges: List<Merge>,
  routes: List<Frozen<List<Route>>>,
  unlisted: Map<Size, Int> = Map(),
  sizes: Sizes = Sizes {},
  signed: Set<Text> = Set(),
  links: Links = Links {},
}

// A host or a guest has its merge's position.
pub type Role = carried | dropped | host(Size) | guest(Size)

// `route` is a position among the part's routes. The first of them leaves it as it is.
pub data Assignment { route: Size = 0, role: Role }

// There is an assignment for each of the item's parts.
pub data Draft { container: Size, assignments: List<Assignment> }

pub fn Job.has_all_routes(self) -> Bool { @unlisted.is_empty() }

pub fn Job.route_count(self) -> Int { @routes.sum(routes => routes.size) }

// Says whether one of these containers, or one of the job's merges, might take a part.
pub fn Job.placement(self, part: Size, containers: [Container]) -> Placement {
  places = Places { containers, merges: @merges, signed: @signed }
  places.placement(@routes[part], @unlisted.get(part))
}

// Returns a loss that no draft is below if it has an unlisted route, or none if there are no such.
pub fn Job.unlisted_loss(self) -> Int? {
  if @has_all_routes() { return none }

  least = List.filled_by(@routes.size, part => @least_part_loss(part))
  moving = List.filled_by(@containers.size, container => @container_loss(container)).min() else 0
  moving + least.sum() + try @unlisted.map((part, loss) => loss - least[part]).min()
}

// Returns a loss that the part has at least, whatever is done with the others.
fn Job.least_part_loss(self, part: Size) -> Int {
  carrying = match @placement(part, @containers) {
    :placed(loss) | :needs_routes(loss) => loss
    :refused => 0
  }

  if @item.parts[part].need is :optional(loss) { min(loss, carrying) } else { carrying }
}

// Whether the item is in this container already.
pub fn Job.is_own(self, container: Size) -> Bool { @containers[container].name == @item.container }

pub fn Job.container_loss(self, container: Size) -> Loss {
  if @is_own(container) { 0 } else { @containers[container].loss }
}

pub fn Job.part_loss(self, part: Size, assignment: Assignment) -> Int {
  converting = @routes[part][assignment.route].loss
  match assignment.role {
    :carried => converting
    :host(merge) => converting + @merges[merge].loss
    :guest(merge) => converting + @merges[merge].loss_per_guest
    :dropped => {
      :optional(loss) = @item.parts[part].need else panic("only an optional part is dropped")
      loss
    }
  }
}

// A part's changes are its conversions, and then its merge or its drop if it has one.
pub fn Job.change_count(self, part: Size, assignment: Assignment) -> Size {
  @routes[part][assignment.route].conversions.size + if assignment.role is :carried { 0 } else { 1 }
}

pub fn Draft.loss(self, job: Job) -> Int {
  claim result
    == job.container_loss(@container)
      + range_list(0, @assignments.size).sum(part => @loss_at(job, part))

  var loss = Int(job.container_loss(@container))
  for part, assignment in @assignments { loss += job.part_loss(part, assignment) }
  loss
}

// Works out what the draft makes of the item's parts.
pub fn Draft.outputs(self, job: Job) -> List<Output> {
  claim @has_outputs(job, result)

  var outputs = List<Output>()
  for part in 0..@assignments.size {
    invariant every output in outputs { output.place() < part and @makes(job, output) }

    // No part that's sent has been skipped.
    invariant every done in 0..part {
      if @assignments[done].role is :carried | :host(_) {
        any output in outputs { output.place() == done }
      }
    }

    if @output_at(job, part) is some(output) { outputs.push(output) }
  }

  outputs
}

// Returns what's sent in a part's place.
fn Draft.output_at(self, job: Job, part: Size) -> Output? {
  claim (result is not none) == (@assignments[part].role is :carried | :host(_))
  claim if result is some(output) { output.place() == part and @makes(job, output) }

  match @assignments[part].role {
    :carried => Output { content: @converted(job, part), sources: [part] }
    :host(merge) => {
      output = @merged(job, merge) else panic("a draft's merges apply")
      if output.sources[0] != part { panic("a draft's merges have one host each") }
      output
    }
    :dropped | :guest(_) => none
  }
}

fn Draft.converted(self, job: Job, part: Size) -> read Content {
  job.routes[part][@assignments[part].route].content
}

// Returns none if the merge doesn't apply to the parts that it has been given.
fn Draft.merged(self, job: Job, merge: Size) -> Output? {
  claim if result is some(output) { @merges_into(job, merge, output) }

  host = try @host_of(merge)
  var guests = List<Size>()
  for part, assignment in @assignments {
    invariant every guest in guests { guest < part and @assignments[guest].role == :guest(merge) }
    invariant every at in 0..guests.size {
      every earlier in 0..at { guests[earlier] < guests[at] }
    }

    invariant every done in 0..part {
      if @assignments[done].role == :guest(merge) { guests.has(done) }
    }

    if assignment.role == :guest(merge) { guests.push(part) }
  }

  contents = guests.map(guest => copy @converted(job, guest))
  content = try job.merges[merge].apply(@converted(job, host), contents)
  output = Output { content, sources: [host] + guests }
  prove identical(@source_contents(job, output)[1..], contents)
  output
}

pub fn Draft.host_of(self, merge: Size) -> Size? {
  @assignments.find_where(assignment => assignment.role == :host(merge))
}

// Returns the dropped parts that a part needs directly.
pub fn Draft.dropped_needs(self, job: Job, part: Size) -> List<Size> {
  job.links.needs_of(part).filter(other => @assignments[other].role is :dropped)
}

pub fn Draft.contents(self, job: Job) -> List<Content> {
  @outputs(job).map(output => output.content)
}

pub spec fn Draft.role_of(self, part: Int) -> Role? { @assignments.get(part)?.role }

pub spec fn Draft.route_of(self, job: Job, part: Int) -> Route? {
  (try job.routes.get(part)).get((try @assignments.get(part)).route)
}

pub spec fn Draft.loss_at(self, job: Job, part: Int) -> Int {
  converting = @route_of(job, part)?.loss else 0
  match @role_of(part) {
    some(:carried) | none => converting
    some(:host(merge)) => converting + (job.merges.get(merge)?.loss else 0)
    some(:guest(merge)) => converting + (job.merges.get(merge)?.loss_per_guest else 0)
    some(:dropped) => if job.item.parts.get(part)?.need is some(:optional(loss)) { loss } else { 0 }
  }
}

pub spec fn Draft.source_contents(self, job: Job, output: Output) -> [Content] {
  output.sources.map(part => @route_of(job, part)?.content else output.content)
}

pub spec fn Job.has_true_routes(self) -> Bool {
  @routes.size == @item.parts.size and every part, routes in @routes {
    every route in routes { route.is_from(@item.parts[part].content, @conversions) }
  }
}

pub spec fn Job.has_allowed_routes(self, longest: Size?) -> Bool {
  every routes in @routes {
    every route in routes { is_allowed(route.conversions, @conversions, longest) }
  }
}

pub spec fn Draft.has_outputs(self, job: Job, outputs: [Output]) -> Bool {
  are_in_order(outputs)
    and (every output in outputs { @makes(job, output) })
    and every part, assignment in @assignments {
      if assignment.role is :carried | :host(_) {
        any output in outputs { output.place() == part }
      }
    }
}

// Whether this is the output of a part that the draft carries, or of one of its merges.
pub spec fn Draft.makes(self, job: Job, output: Output) -> Bool {
  match @role_of(output.place()) {
    some(:carried) => output.sources.size == 1
      and @route_of(job, output.place()) is some(route)
      and identical(route.content, output.content)
    some(:host(merge)) => @merges_into(job, merge, output)
    some(:dropped) | some(:guest(_)) | none => false
  }
}

spec fn Draft.merges_into(self, job: Job, merge: Size, output: Output) -> Bool {
  sources = @source_contents(job, output)
  merge < job.merges.size
    and sources.size > 0
    and job.merges[merge].gives(sources[0], sources[1..], output.content)
    and @role_of(output.place()) == Role.host(merge)
    and output.lists_guests_once()
    and (every at in 1..output.sources.size { @role_of(output.sources[at]) == Role.guest(merge) })
    and every part, assignment in @assignments {
      (if assignment.role == :guest(merge) { output.sources.has(part) })
        and (if assignment.role == :host(merge) { output.place() <= part })
    }
}

// Whether the assignment leaves the part in the item, or else the part is optional.
pub spec fn Job.allows(self, part: Int, assignment: Assignment) -> Bool {
  assignment.role is not :dropped
    or (@item.parts.get(part) is some(found) and found.need is :optional(_))
}

pub spec fn Draft.keeps_required(self, job: Job) -> Bool {
  @assignments.size == job.item.parts.size
    and every part, assignment in @assignments { job.allows(part, assignment) }
}
