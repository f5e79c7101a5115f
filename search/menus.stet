// Turns the choice of treatments for one container into knapsack problems.

import ./budget { Budget, list_work }
import ./drafts { Assignment, Draft, Job }
import ./entries { Entry, Slot, lone_entries, slots_for }
import ./knapsack { Blocks, Choice, Knapsack, Twins }
import ./links { Side }
import ./weights { Weights }

// The problem for one container and one set of merges. The knapsack's groups are the parts, and
// `assignments` says what each of its choices stands for.
pub data Menu { container: Size, assignments: List<List<Assignment>>, blocks: Blocks }

// A merge's position, and the position of one of its slots.
type Use { merge: Size, slot: Size }

// Returns a menu for each way to pick some of the merges, and a slot for each.
pub fn menus_for(job: Job, container: Size, weights: Weights, edit budget: Budget) -> List<Menu> {
  claim if succeeds {
    every menu in result { menu.keeps_required(job) }
  }

  budget.spend(job.route_count() * (job.containers[container].limits.size + 1) * list_work)
  lone = List.filled_by(job.item.parts.size, part => {
    lone_entries(job, job.containers[container], part)
  })

  slots = List.filled_by(job.merges.size, merge => {
    slots_for(job, job.containers[container], merge, edit budget)
  })

  combinations(job, slots, edit budget).filter_map(uses => {
    picked = uses.map(use => slots[use.merge][use.slot])
    Menu.of(job, container, weights, lone, picked, edit budget)
  })
}

// Returns the ways to pick some of the merges, and one of each's slots. Merges that are alike have
// the same slots, so they're only used in order, and with their slots in order.
fn combinations(job: Job, slots: [List<Slot>], edit budget: Budget) -> List<List<Use>> {
  var found: List<List<Use>> = [[]]
  for merge, offered in slots {
    earlier = job.merges[..merge].find_last_where(other => other.is_like(job.merges[merge]))
    without_merge = found.size
    budget.spend(merge + without_merge)
    for at in 0..without_merge {
      // Each merge takes a host and at least one guest.
      if 2 * (found[at].size + 1) > job.item.parts.size { continue }

      var first_slot = 0
      if earlier is some(twin) {
        first_slot = found[at].last_where(use => use.merge == twin)?.slot else continue
      }

      for slot in first_slot..offered.size {
        budget.spend(2 * list_work + 32 * found[at].size)
        found.push(found[at] + [Use { merge, slot }])
      }
    }
  }

  found
}

// Returns none if there's a part that nothing can be done with.
fn Menu.of(
  job: Job,
  container: Size,
  weights: Weights,
  lone: [List<Entry>],
  slots: [Slot],
  edit budget: Budget,
) -> Menu? {
  proved require lone.size == job.item.parts.size
  proved require every part, entries in lone {
    every entry in entries { job.allows(part, entry.assignment) }
  }

  claim if succeeds and result is some(menu) { menu.keeps_required(job) }

  limits = job.containers[container].limits
  unreserved = List.filled_by(limits.size, row => {
    limits[row].capacity() - slots.sum(slot => slot.reserved[row])
  })

  capacities = unreserved + slots.flat_map(slot => slot.capacities)

  var assignments = List<List<Assignment>>(), groups = List<List<Choice>>()
  for part, entries in lone {
    var offered = entries.map(entry => entry.assignment)
    var group =
      entries.map(entry => choice(job, weights, part, entry, limits.size, capacities.size))
    var first_row = limits.size
    for slot in slots {
      for entry in slot.entries[part] {
        offered.push(entry.assignment)
        group.push(choice(job, weights, part, entry, first_row, capacities.size))
      }

      first_row += slot.capacities.size
    }

    // The knapsack keeps a copy of each choice, and a few more lists of the same size for the
    // group.
    budget.spend((2 * group.size + 4) * (list_work + 16 * capacities.size))
    assignments.push(offered)
    groups.push(group)
  }

  knapsack =
    try Knapsack.of(groups, capacities, edit budget, twins(job, slots, limits.size), job.links)
  Menu { container, assignments, blocks: Blocks.of(knapsack, edit budget) }
}

// The slots have their capacities one after another, from `first_row` on.
fn twins(job: Job, slots: [Slot], first_row: Size) -> List<Twins> {
  starts =
    List.filled_by(slots.size, at => first_row + slots[..at].sum(slot => slot.capacities.size))
  var pairs = List<Twins>()
  for at, slot in slots {
    for later in at + 1..slots.size {
      if not slot.is_twin_of(slots[later], job) { continue }
      pairs.push(Twins { first: starts[at], second: starts[later], size: slot.capacities.size })
    }
  }

  pairs
}

// The entry's slot has its capacities from `first_row` on, and it takes nothing of the other
// slots'.
fn choice(
  job: Job,
  weights: Weights,
  part: Size,
  entry: Entry,
  first_row: Size,
  rows: Size,
) -> Choice {
  var shares = entry.shares
  shares.grow_to(first_row, 0)
  shares.extend(entry.slot_shares)
  shares.grow_to(rows, 0)
  side: Side = if entry.assignment.role is :dropped { :dropped } else { :carried }
  Choice { cost: weights.part_cost(job, part, entry.assignment), shares, side }
}

pub fn Menu.draft(self, picks: [Size]) -> Draft {
  assignments = List.filled_by(@assignments.size, part => @assignments[part][picks[part]])
  Draft { container: @container, assignments }
}

pub spec fn Menu.keeps_required(self, job: Job) -> Bool {
  @assignments.size == job.item.parts.size and every part, offered in @assignments {
    every assignment in offered { job.allows(part, assignment) }
  }
}
