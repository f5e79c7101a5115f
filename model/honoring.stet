// Checks a plan against the item's needs and groups. It goes by their names, so that it doesn't
// rest on the positions that the search was given.

import ./items { Item }
import ./plans { Plan }

pub fn honors_links(plan: Plan, item: Item) -> Bool {
  require plan.decisions.size == item.parts.size
  claim if result { keeps_needs(plan, item) and fills_groups(plan, item) }

  var dropped = Set<Text>()
  for at, part in item.parts {
    invariant every done in 0..at { is_carried(plan, done) or dropped.has(item.parts[done].name) }

    if plan.decisions[at].treatment is :drop(_) { dropped.add(part.name) }
  }

  for at, part in item.parts {
    if plan.decisions[at].treatment is :drop(_) { continue }
    if part.needs.any(name => dropped.has(name)) { return false }
  }

  item.groups.all(group => {
    members = Set.of(group.members).keys()
    members.count(name => not dropped.has(name)) >= min(group.at_least, members.size)
  })
}

// No part is carried without those that it needs.
pub spec fn keeps_needs(plan: Plan, item: Item) -> Bool {
  every at, part in item.parts {
    if is_carried(plan, at) {
      every name in part.needs { carries_named(plan, item, name) }
    }
  }
}

// Each group has as many members carried as it asks for, or else all of them.
pub spec fn fills_groups(plan: Plan, item: Item) -> Bool {
  every group in item.groups {
    members = Set.of(group.members).keys()
    members.count(name => carries_named(plan, item, name)) >= min(group.at_least, members.size)
  }
}

spec fn carries_named(plan: Plan, item: Item, name: Str) -> Bool {
  every at, part in item.parts {
    if part.name == name { is_carried(plan, at) }
  }
}

spec fn is_carried(plan: Plan, part: Int) -> Bool {
  plan.decisions.get(part) is some(decision) and decision.treatment is not :drop(_)
}
