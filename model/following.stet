// What a caller gets by following a plan's steps. This is only for claims.

import ./content { Content }
import ./conversions { Conversion, chain_loss, followed, is_allowed }
import ./items { Item }
import ./limits { Container }
import ./merges { Merge }
import ./plans { Output, Plan, Treatment }

// The positions of the conversions that a treatment makes.
pub spec fn chain(treatment: Treatment) -> [Size] {
  match treatment {
    :keep | :drop(_) => []
    :convert(steps) => steps.map(step => step.position)
    :merge(merging) => merging.conversions.map(step => step.position)
  }
}

// Every step applies to what it's given, and the outputs are what comes of them.
pub spec fn gives_outputs(
  plan: Plan,
  item: Item,
  conversions: [Conversion],
  merges: [Merge],
) -> Bool {
  (every part in 0..item.parts.size { converted(plan, item, conversions, part) is not none })
    and every output in plan.outputs {
      sources =
        output.sources.map(part => converted(plan, item, conversions, part) else output.content)
      is_made_of(output, sources, plan, merges)
    }
}

pub spec fn converted(plan: Plan, item: Item, conversions: [Conversion], part: Int) -> Content? {
  treatment = (try plan.decisions.get(part)).treatment
  followed((try item.parts.get(part)).content, conversions, chain(treatment))
}

spec fn is_made_of(output: Output, sources: [Content], plan: Plan, merges: [Merge]) -> Bool {
  first = sources.first() else return false
  decision = plan.decisions.get(output.place()) else return false
  if decision.treatment is :merge(merging) {
    merges.get(merging.merge.position) is some(merge)
      and merge.gives(first, sources[1..], output.content)
  } else {
    sources.size == 1 and identical(first, output.content)
  }
}

// The plan's loss is the sum of the caller's numbers for all that it does.
pub spec fn has_true_loss(
  plan: Plan,
  item: Item,
  containers: [Container],
  conversions: [Conversion],
  merges: [Merge],
) -> Bool {
  container = containers.get(plan.container_position) else return false
  moving = if container.name == item.container { 0 } else { container.loss }
  plan.loss
    == moving
      + range_list(0, item.parts.size).sum(part => loss_of(plan, item, conversions, merges, part))
}

pub spec fn loss_of(
  plan: Plan,
  item: Item,
  conversions: [Conversion],
  merges: [Merge],
  part: Int,
) -> Int {
  treatment = plan.decisions.get(part)?.treatment else return 0
  converting = chain_loss(conversions, chain(treatment))
  match treatment {
    :keep | :convert(_) => converting
    :drop(_) => if item.parts.get(part)?.need is some(:optional(loss)) { loss } else { 0 }
    :merge(merging) => {
      merge = merges.get(merging.merge.position) else return 0
      converting + if merging.host == part { merge.loss } else { merge.loss_per_guest }
    }
  }
}

pub spec fn has_allowed_chains(plan: Plan, conversions: [Conversion], longest: Size?) -> Bool {
  every decision in plan.decisions { is_allowed(chain(decision.treatment), conversions, longest) }
}
