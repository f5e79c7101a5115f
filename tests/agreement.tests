// Compares the package with the slow model.

import refit { Conflict, Container, Content, Item, Limit, Obstacle, Output, PartName, Plan, Step }
import ../bench/workloads { Problem, Workload }
import ./helpers { failure_of }
import ./slow_model { Fate, World, is_met, parts_ending }
import ./worlds { Numbers, gated_world, linked_world, planned, random_notice, random_world }

const fixed_seeds = 3500

test "it agrees with the slow model on generated problems" (seed: u64, numbers: Numbers) {
  check(random_world(seed, most_parts: 4, numbers))
}

test "it agrees with the slow model on a fixed run of small problems" {
  set_time_limit(120s)
  numbers = each(Numbers.all)
  for seed in 0..fixed_seeds { check(random_world(u64(seed), most_parts: 3, numbers)) }
}

test "it agrees with the slow model when conversions only open the way for others" {
  numbers = each(Numbers.all)
  var opened = 0
  for seed in 0..fixed_seeds {
    world = gated_world(u64(seed), numbers)
    check(world)
    plan = planned(world) catch _ { continue }
    steps = fates_of(plan).flat_map(fate => fate.chain)
    if steps.any(step => world.conversions[step].name == "open") { opened += 1 }
  }

  expect opened >= 10
}

test "it agrees with the slow model on generated problems with links" (
  seed: u64,
  numbers: Numbers,
) {
  check(linked_world(seed, part_count: 4, numbers))
}

test "it agrees with the slow model on a fixed run of small problems with links" {
  set_time_limit(120s)
  numbers = each(Numbers.all)
  var counts = Map<Text, Int>()
  for seed in 0..fixed_seeds {
    world = linked_world(u64(seed), part_count: 3, numbers)
    check(world)
    plan = planned(world) catch e {
      :cannot_carry(conflicts) = e else continue
      for conflict in conflicts {
        if not conflict.needed.is_empty() { counts.increment("conflict with needs") }
        if conflict.groups.is_empty() { continue }
        counts.increment(
          if blamed(world, conflict).size == 1 { "group" } else { "group in a clash" }
        )
      }

      continue
    }

    if plan.decisions.any(decision => not decision.dropped_needs.is_empty()) {
      counts.increment("drop with needs")
    }
  }

  expect counts.size == 4 and counts.filter((_, count) => count < 10) == Map()
}

// Makes problems of up to eight parts, with or without links.
fn larger_world(seed: Int, has_links: Bool) -> World {
  if has_links {
    linked_world(u64(seed), part_count: 8)
  } else {
    random_world(u64(seed), most_parts: 8)
  }
}

// If the problems were all easy, or all hopeless, agreeing on them would show little.
test "the fixed run has each kind of answer at least ten times" {
  numbers = each(Numbers.all)
  var counts = Map<Answer, Int>()
  for seed in 0..fixed_seeds {
    for answer in answers(random_world(u64(seed), most_parts: 3, numbers)) {
      counts.increment(answer)
    }
  }

  expect Answer.all.filter(answer => (counts.get(answer) else 0) < 10) == []
}

type Answer =
  | untouched
  | moved
  | dropped
  | converted
  | chained
  | merged
  | converted_and_merged
  | hopeless
  | clash
  | blocked_twice
  | blocked_by_group
  | no_container

fn answers(world: World) -> List<Answer> {
  plan = planned(world) catch e {
    :cannot_carry(conflicts) = e else return [:no_container]
    var kinds: List<Answer> = [if conflicts[0].parts.size == 1 { :hopeless } else { :clash }]
    if conflicts[0].obstacles.first() is some(obstacle) and obstacle.limits.size > 1 {
      container = world.containers[0]
      is_single = List
        .filled_by(container.limits.size, at => Size(at))
        .any(limit => blocks(world, container, [limit], blamed(world, conflicts[0])))
      kinds.push(if is_single { :blocked_twice } else { :blocked_by_group })
    }

    return kinds
  }

  if plan.is_untouched() { return [:untouched] }

  var found = plan.decisions.filter_map(decision => match decision.treatment {
    :drop(_) => some(Answer.dropped)
    :convert(steps) => some(if steps.size == 1 { Answer.converted } else { :chained })
    :merge(merging) => {
      some(if merging.conversions.is_empty() { Answer.merged } else { :converted_and_merged })
    }
    :keep => none
  })

  if plan.packaging is :moved(_) { found.push(:moved) }
  found
}

test "the benchmarks' plans keep the rules, and give the right reasons" {
  (workload, part_count) =
    each((Workload.film, 80), (Workload.album, 80), (Workload.mail, 80), (Workload.archives, 18))
  problem = workload.problem(Size(part_count))
  Problem { item, containers, conversions, merges } = problem
  check_plan(World { item, containers, conversions, merges }, problem.plan())
}

test "whenever the work runs out, what it returns still keeps the rules" {
  set_time_limit(120s)
  has_links = each(false, true)
  var offered = 0
  for seed in 0..500 {
    world = larger_world(seed, has_links)
    least_loss = some(planned(world).loss) catch _ { none }
    for doublings in 0..14 {
      plan = planned(world, most_work: 500 << doublings) catch e {
        if e is not :too_much_work(_) { expect least_loss is none }
        if e is :too_much_work(unfinished) and unfinished.best is some(best) {
          check_plan(world, best)
          offered += 1
        }

        if e is :cannot_carry(conflicts) {
          for conflict in conflicts {
            check_names(world, conflict)
            expect planned(requiring(world, blamed(world, conflict))) fails :cannot_carry(_)
          }
        }

        continue
      }

      check_plan(world, plan)
      expect plan.loss == least_loss
    }
  }

  expect offered > 0
}

test "the limits that a failure names rule out its parts, however little work is left" {
  has_links = each(false, true)
  for seed in 0..500 {
    var world = larger_world(seed, has_links)
    for edit container in world.containers {
      for at, edit limit in container.limits { limit.name = "limit {at}" }
    }

    for doublings in 0..14 {
      _ = planned(world, most_work: 500 << doublings) catch e {
        match e {
          :cannot_carry(conflicts) => for conflict in conflicts {
            check_ruled_out(world, blamed(world, conflict), conflict.obstacles)
          }
          :no_container(obstacles) => check_ruled_out(world, [], obstacles)
          :too_much_work(_) => {}
          :unknown_part(_) | :ambiguous_part(_) => panic("the names are sound")
        }

        continue
      }
    }
  }
}

test "a notice changes no answer but for its own output, on any budget" (
  seed: u64,
  numbers: Numbers,
) {
  world =
    each(random_world(seed, most_parts: 8, numbers), linked_world(seed, part_count: 6, numbers))
  for doublings in 0..16 {
    _ = check_notice(world, random_notice(seed, numbers), 500 << doublings)
  }
}

test "a fixed run sends, withholds and has no use for notices, in offered plans too" {
  set_time_limit(120s)
  var counts = Map<(Notice, Bool), Int>()
  for seed in 0..500 {
    world = larger_world(seed, has_links: seed % 2 == 0)
    for doublings in 0..14 {
      seen = check_notice(world, random_notice(u64(seed), :small), 500 << doublings) else continue
      counts.increment(seen)
    }
  }

  expect counts.size == 6
}

type Notice = sent | withheld | needless

// Compares a call's answers with and without a notice. If there's a plan, returns what became of
// the notice, and whether the plan was only offered.
fn check_notice(world: World, notice: Content, most_work: Size) -> (Notice, Bool)? {
  noticed = World { ..world, notice }
  plan = planned(world, most_work) catch plain {
    failure = failure_of(() => planned(noticed, most_work))
    if plain is :too_much_work(before) and before.best is some(best) {
      :too_much_work(after) = failure else panic("a notice doesn't change the kind of failure")
      expect after.most_work == most_work
      return (check_added(noticed, best, after.best), true)
    }

    expect failure == plain
    return none
  }

  (check_added(noticed, plan, planned(noticed, most_work)), false)
}

fn check_added(world: World, plain: Plan, plan: Plan?) -> Notice {
  fates = fates_of(plain)
  content = world.notice_for(plain.container_position, fates) else {
    expect plan == plain
    return if parts_ending(fates, :dropped).is_empty() { :needless } else { :withheld }
  }

  expect plan == Plan { ..plain, outputs: plain.outputs + [Output { content, sources: [] }] }
  :sent
}

fn check_ruled_out(world: World, parts: [Size], obstacles: [Obstacle]) {
  var lenient = requiring(world, parts)
  for at, edit container in lenient.containers {
    container.limits.retain(limit => obstacles[at].limits.has(limit.name))
  }

  expect planned(lenient) fails :cannot_carry(_) | :no_container(_)
}

fn check(world: World) {
  plan = planned(world) catch e {
    expect world.best_score() is none
    match e {
      :cannot_carry(conflicts) => check_conflicts(world, conflicts)
      :no_container(obstacles) => {
        expect demands(world).is_empty()
        expect obstacles == obstacles_to(world, [])
      }
      :too_much_work(_) => panic("a small problem needs little work")
      :unknown_part(_) | :ambiguous_part(_) => panic("the names are sound")
    }

    return
  }

  check_plan(world, plan)
  score = world.score(plan.container_position, fates_of(plan))
  expect world.best_score() == score
}

// Checks all but that the plan is the best.
fn check_plan(world: World, plan: Plan) {
  fates = fates_of(plan)
  container = world.containers[plan.container_position]
  contents = plan.outputs.map(output => output.content)
  expect plan.container == container.name and fates.size == world.item.parts.size
  expect world.outcome(fates) == contents and world.is_honored(fates)
  expect container.limits.all(limit => is_met(limit, contents))
  expect plan.loss == world.score(plan.container_position, fates).loss

  var sources = List<List<Size>>()
  for part, fate in fates {
    if fate.ending is :alone { sources.push([part]) }
    if fate.ending is :host(merge) { sources.push([part] + parts_ending(fates, :guest(merge))) }
  }

  expect plan.outputs.map(output => output.sources) == sources

  own = world.containers.filter(other => other.name == world.item.container)
  match plan.packaging {
    :same => expect plan.container == world.item.container
    :unsupported => expect own.is_empty()
    :moved(name) => {
      expect own.all(other => other.limits.any(limit => not is_met(limit, contents)))
      expect broken(own[0], contents).first()?.name == name
    }
  }

  for part in 0..fates.size { check_reasons(world, plan, fates, part) }
}

fn fates_of(plan: Plan) -> List<Fate> {
  List.filled_by(plan.decisions.size, part => match plan.decisions[part].treatment {
    :keep => Fate { ending: :alone }
    :drop(_) => Fate { ending: :dropped }
    :convert(steps) => Fate { chain: positions(steps), ending: :alone }
    :merge(merging) => {
      merge = merging.merge.position
      expect plan.outputs.any(
        output => output.sources[0] == merging.host and output.sources.has(part)
      )
      Fate {
        chain: positions(merging.conversions),
        ending: if merging.host == part { :host(merge) } else { :guest(merge) },
      }
    }
  })
}

fn positions(steps: [Step]) -> List<Size> { steps.map(step => step.position) }

// Checks the name of a part and of each of its steps, and returns the reasons that they give.
fn reasons(world: World, plan: Plan, part: Size) -> List<Text> {
  expect plan.decisions[part].part == world.item.parts[part].name
  match plan.decisions[part].treatment {
    :keep => []
    :drop(limit) => [limit]
    :convert(steps) => {
      expect not steps.is_empty()
      conversion_reasons(world, steps)
    }
    :merge(merging) => {
      expect merging.merge.name == world.merges[merging.merge.position].name
      conversion_reasons(world, merging.conversions) + [merging.merge.forced_by]
    }
  }
}

fn conversion_reasons(world: World, steps: [Step]) -> List<Text> {
  expect steps.all(step => step.name == world.conversions[step.position].name)
  steps.map(step => step.forced_by)
}

// Each change names a limit that's broken if just that change is left out. Of those, it's the one
// that the part's treatment meets soonest, and then the one that's listed first.
fn check_reasons(world: World, plan: Plan, fates: [Fate], part: Size) {
  given = reasons(world, plan, part)
  container = world.containers[plan.container_position]
  chain = fates[part].chain
  stages = List.filled_by(given.size, kept => sent_with(world, fates, part, chain[..kept]))
    + [plan.outputs.map(output => output.content)]

  dropped_needs = plan.decisions[part].dropped_needs
  if fates[part].ending is :dropped and broken(container, stages[0]).is_empty() {
    expect given[0] == broken(container, sent_with_needs(world, fates, part)).first()?.name
    expect dropped_needs
      == part_names(world, world.needed_by(part).filter(other => fates[other].ending is :dropped))
    return
  }

  expect dropped_needs.is_empty()
  for at, name in given {
    expect not broken(container, stages[at]).is_empty()

    var others = copy chain[..at]
    for later in at + 1..chain.size {
      if world.converted(part, others + [chain[later]]) is not none { others.push(chain[later]) }
    }

    candidates = broken(container, sent_with(world, fates, part, others))
    in_order_met =
      stages[at + 1..].flat_map(later => candidates.filter(limit => is_met(limit, later)))
    expect in_order_met.first()?.name == name
  }
}

fn broken(container: Container, contents: [Content]) -> List<Limit> {
  container.limits.filter(limit => not is_met(limit, contents))
}

// Returns what's sent if a part gets a shorter chain, or else the same chain without the merge or
// the drop that ends it. It undoes no more of a merge than that calls for.
fn sent_with(world: World, take fates: List<Fate>, part: Size, chain: [Size]) -> List<Content> {
  was = copy fates[part]
  fates[part].chain = chain
  if chain.size < was.chain.size and world.outcome(fates) is some(contents) { return contents }

  fates[part].ending = :alone
  if world.outcome(fates) is none and was.ending is :host(merge) | :guest(merge) {
    for edit fate in fates {
      if fate.ending == :host(merge) or fate.ending == :guest(merge) { fate.ending = :alone }
    }
  }

  world.outcome(fates) else panic("a change can always be left out")
}

// Returns what's sent if a dropped part is put back, and so is each that's then missed.
fn sent_with_needs(world: World, take fates: List<Fate>, part: Size) -> List<Content> {
  fates[part].ending = :alone
  while not world.is_honored(fates) {
    for needer in parts_ending(fates, :alone) {
      for other in world.needed_by(needer) {
        if fates[other].ending is :dropped { fates[other].ending = :alone }
      }
    }
  }

  world.outcome(fates) else panic("a part can always be put back")
}

fn part_names(world: World, parts: [Size]) -> List<PartName> {
  parts.map(position => PartName { name: world.item.parts[position].name, position })
}

fn check_conflicts(world: World, conflicts: [Conflict]) {
  named = conflicts.map(conflict => blamed(world, conflict))
  required = demands(world)
  var hopeless = List<List<Size>>()
  for demand in required {
    if not can_carry(world, [demand]) { hopeless.push([demand]) }
  }

  if hopeless.is_empty() {
    expect named.size == 1 and not can_carry(world, named[0])
    for part in named[0] {
      expect required.has(part)
      expect can_carry(world, named[0].filter(other => other != part))
    }

    expect named[0] == groups_of(required).first_where(group => not can_carry(world, group))
  } else {
    expect named == hopeless
  }

  for conflict in conflicts {
    check_names(world, conflict)
    expect conflict.obstacles == obstacles_to(world, blamed(world, conflict))
      and not conflict.is_incomplete
    expect conflict.needed == part_names(world, needs_at_fault(world, blamed(world, conflict)))
  }
}

// Returns every group of the members, in the order of their last member, then of their next to
// last, and so on. So each comes after all the smaller groups that are inside it.
fn groups_of(members: [Size]) -> List<List<Size>> {
  var groups: List<List<Size>> = [[]]
  for member in members { groups.append(groups.map(group => group + [member])) }
  groups
}

// Returns the required parts and the groups that ask for something. In these tests, a group is
// numbered as if it were one more part.
fn demands(world: World) -> List<Size> {
  Item { parts, groups, .. } = world.item
  List.filled_by(parts.size + groups.size, at => Size(at)).filter(at => {
    if at < parts.size { return parts[at].need is :required }
    group = groups[at - parts.size]
    min(group.at_least, group.members.size) > 0
  })
}

fn blamed(world: World, conflict: Conflict) -> List<Size> {
  conflict.parts.map(part => part.position)
    + conflict.groups.map(group => Size(world.item.parts.size + group.position))
}

fn check_names(world: World, conflict: Conflict) {
  expect conflict.parts.all(part => part.name == world.item.parts[part.position].name)
  expect conflict.groups.all(group => group.name == world.item.groups[group.position].name)
  expect conflict.obstacles.all(obstacle => obstacle.limits.size > 0)
}

// The other parts that these need directly, if they could be carried were there no needs at all.
fn needs_at_fault(world: World, parts: [Size]) -> List<Size> {
  var needless = copy world
  for edit part in needless.item.parts { part.needs = [] }
  if not can_carry(needless, parts) { return [] }

  count = world.item.parts.size
  needers = parts.flat_map(at => {
    if at < count { List.filled(1, at) } else { world.named(world.item.groups[at - count].members) }
  })

  List.filled_by(count, at => Size(at)).filter(at => {
    not parts.has(at) and needers.any(needer => world.needed_by(needer).has(at))
  })
}

// For each container, every limit that blocks the parts by itself, or else the first group that
// does.
fn obstacles_to(world: World, parts: [Size]) -> List<Obstacle> {
  world.containers.map(container => {
    all = List.filled_by(container.limits.size, at => Size(at))
    var named = all.filter(limit => blocks(world, container, [limit], parts))
    if named.is_empty() {
      named = groups_of(all).first_where(group => blocks(world, container, group, parts))
        else panic("all of a container's limits block the parts that are blamed")
    }

    Obstacle { container: container.name, limits: named.map(at => container.limits[at].name) }
  })
}

fn blocks(world: World, container: Container, limits: [Size], parts: [Size]) -> Bool {
  lenient = Container { ..container, limits: limits.map(at => container.limits[at]) }
  not can_carry(World { ..world, containers: [lenient] }, parts)
}

fn can_carry(world: World, parts: [Size]) -> Bool {
  requiring(world, parts).best_score() is not none
}

fn requiring(take world: World, parts: [Size]) -> World {
  for position, edit part in world.item.parts {
    part.need = if parts.has(position) { :required } else { :optional(0) }
  }

  for position, edit group in world.item.groups {
    if not parts.has(world.item.parts.size + position) { group.at_least = 0 }
  }

  world
}
