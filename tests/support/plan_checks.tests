// Checks a plan against the slow model.

import refit { Plan, Step }
import ./reason_checks { broken, check_reasons }
import ./slow_model { Fate, World, is_met, parts_ending }

// Checks all but that the plan is the best.
pub fn check_plan(world: World, plan: Plan) {
  fates = fates_of(plan)
  container = world.containers[plan.container_position]
  contents = plan.outputs.map(output => output.content)
  expect plan.container == container.name and fates.size == world.item.parts.size
  expect world.outcome(fates) == contents and world.is_honored(fates)
  expect container.limits.all(limit => is_met(limit, contents))
  expect plan.loss == world.score(plan.container_position, fates).loss

  var sources = List<List<Size>>()
  for part, fate in fates {
    if fate.ending is :alone { sources.push([part]) }
    if fate.ending is :host(merge) { sources.push([part] + parts_ending(fates, :guest(merge))) }
  }

  expect plan.outputs.map(output => output.sources) == sources

  own = world.containers.filter(other => other.name == world.item.container)
  match plan.packaging {
    :same => expect plan.container == world.item.container
    :unsupported => expect own.is_empty()
    :moved(name) => {
      expect own.all(other => other.limits.any(limit => not is_met(limit, contents)))
      expect broken(own[0], contents).first()?.name == name
    }
  }

  for part in 0..fates.size { check_reasons(world, plan, fates, part) }
}

pub fn fates_of(plan: Plan) -> List<Fate> {
  List.filled_by(plan.decisions.size, part => match plan.decisions[part].treatment {
    :keep => Fate { ending: :alone }
    :drop(_) => Fate { ending: :dropped }
    :convert(steps) => Fate { chain: positions(steps), ending: :alone }
    :merge(merging) => {
      merge = merging.merge.position
      expect plan.outputs.any(
        output => output.sources[0] == merging.host and output.sources.has(part)
      )
      Fate {
        chain: positions(merging.conversions),
        ending: if merging.host == part { :host(merge) } else { :guest(merge) },
      }
    }
  })
}

fn positions(steps: [Step]) -> List<Size> { steps.map(step => step.position) }
