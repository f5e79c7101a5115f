// Checks the reasons that a plan gives, by leaving each change out in the slow model.

import refit { Container, Content, Limit, Plan, Step }
import ./slow_model { Fate, World, is_met, parts_ending }

// Each change names a limit that's broken if just that change is left out. Of those, it's the one
// that the part's treatment meets soonest, and then the one that's listed first.
pub fn check_reasons(world: World, plan: Plan, fates: [Fate], part: Size) {
  given = reasons(world, plan, part)
  container = world.containers[plan.container_position]
  chain = fates[part].chain
  stages = List.filled_by(given.size, kept => sent_with(world, fates, part, chain[..kept]))
    + [plan.outputs.map(output => output.content)]

  dropped_needs = plan.decisions[part].dropped_needs
  if fates[part].ending is :dropped and broken(container, stages[0]).is_empty() {
    expect given[0] == broken(container, sent_with_needs(world, fates, part)).first()?.name
    expect dropped_needs
      == world.part_names(world.needed_by(part).filter(other => fates[other].ending is :dropped))
    return
  }

  expect dropped_needs.is_empty()
  for at, name in given {
    expect not broken(container, stages[at]).is_empty()

    var others = copy chain[..at]
    for later in at + 1..chain.size {
      if world.converted(part, others + [chain[later]]) is not none { others.push(chain[later]) }
    }

    candidates = broken(container, sent_with(world, fates, part, others))
    in_order_met =
      stages[at + 1..].flat_map(later => candidates.filter(limit => is_met(limit, later)))
    expect in_order_met.first()?.name == name
  }
}

// Checks the name of a part and of each of its steps, and returns the reasons that they give.
fn reasons(world: World, plan: Plan, part: Size) -> List<Text> {
  expect plan.decisions[part].part == world.item.parts[part].name
  match plan.decisions[part].treatment {
    :keep => []
    :drop(limit) => [limit]
    :convert(steps) => {
      expect not steps.is_empty()
      conversion_reasons(world, steps)
    }
    :merge(merging) => {
      expect merging.merge.name == world.merges[merging.merge.position].name
      conversion_reasons(world, merging.conversions) + [merging.merge.forced_by]
    }
  }
}

fn conversion_reasons(world: World, steps: [Step]) -> List<Text> {
  expect steps.all(step => step.name == world.conversions[step.position].name)
  steps.map(step => step.forced_by)
}

pub fn broken(container: Container, contents: [Content]) -> List<Limit> {
  container.limits.filter(limit => not is_met(limit, contents))
}

// Returns what's sent if a part gets a shorter chain, or else the same chain without the merge or
// the drop that ends it. It undoes no more of a merge than that calls for.
fn sent_with(world: World, take fates: List<Fate>, part: Size, chain: [Size]) -> List<Content> {
  was = copy fates[part]
  fates[part].chain = chain
  if chain.size < was.chain.size and world.outcome(fates) is some(contents) { return contents }

  fates[part].ending = :alone
  if world.outcome(fates) is none and was.ending is :host(merge) | :guest(merge) {
    for edit fate in fates {
      if fate.ending == :host(merge) or fate.ending == :guest(merge) { fate.ending = :alone }
    }
  }

  world.outcome(fates) else panic("a change can always be left out")
}

// Returns what's sent if a dropped part is put back, and so is each that's then missed.
fn sent_with_needs(world: World, take fates: List<Fate>, part: Size) -> List<Content> {
  fates[part].ending = :alone
  while not world.is_honored(fates) {
    for needer in parts_ending(fates, :alone) {
      for other in world.needed_by(needer) {
        if fates[other].ending is :dropped { fates[other].ending = :alone }
      }
    }
  }

  world.outcome(fates) else panic("a part can always be put back")
}
