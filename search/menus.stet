// Turns the choice of treatments for one container into knapsack problems.

import ../model/limits { Limit }
import ./branches { Blueprint, Branches, chooser_work }
import ./budget { Budget, list_work }
import ./drafts { Assignment, Draft, Job }
import ./entries { Entry, Slot, lone_entries }
import ./knapsack { Choice }
import ./links { Side }
import ./offers { Lineup, combinations, offers_for }
import ./pools { Pool, dealt }
import ./rows { Rows }
import ./weights { Weights }

// The problem for one container and one lineup of merges. Its knapsacks have a chooser for each
// part, and `assignments` says what each of those choices stands for. They have a dial for each
// pool.
pub data Menu {
  container: Size,
  assignments: List<List<Assignment>>,
  pools: List<Pool>,
  branches: Branches,
}

// Returns a menu for each way to pick some of the merges, and a slot for each.
pub fn menus_for(job: Job, container: Size, weights: Weights, edit budget: Budget) -> List<Menu> {
  claim if succeeds {
    every menu in result { menu.keeps_required(job) }
  }

  budget.spend(job.route_count() * (job.containers[container].limits.size + 1) * list_work)
  lone = List.filled_by(job.item.parts.size, part => {
    lone_entries(job, job.containers[container], part)
  })

  offers = offers_for(job, job.containers[container], edit budget)
  combinations(offers, job.item.parts.size, edit budget).filter_map(uses => {
    Menu.of(job, container, weights, lone, Lineup.of(offers, uses), edit budget)
  })
}

// Returns none if there's a part that nothing can be done with.
fn Menu.of(
  job: Job,
  container: Size,
  weights: Weights,
  lone: [List<Entry>],
  lineup: Lineup,
  edit budget: Budget,
) -> Menu? {
  proved require lone.size == job.item.parts.size
  proved require every part, entries in lone {
    every entry in entries { job.allows(part, entry.assignment) }
  }

  claim if succeeds and result is some(menu) { menu.keeps_required(job) }

  Lineup { slots, twins, pools } = lineup
  limits = job.containers[container].limits
  rows = Rows.of(limits.size, slots, pools.size)

  var assignments = List<List<Assignment>>(), choosers = List<List<Choice>>()
  for part, entries in lone {
    var offered = entries.map(entry => entry.assignment)
    var chooser = entries.map(entry => choice(job, weights, part, entry, rows))
    for at, slot in slots {
      for entry in slot.entries[part] {
        offered.push(entry.assignment)
        chooser.push(choice(job, weights, part, entry, rows, slot: at))
      }
    }

    budget.spend(chooser_work(chooser.size, rows.count))
    assignments.push(offered)
    choosers.push(chooser)
  }

  dials = pools.map(pool => {
    most_uses = min(pool.listings.size, job.item.parts.size / 2)
    budget.spend(chooser_work(most_uses, rows.count))
    pool.dial(pools, slots, rows, most_uses)
  })

  blueprint = Blueprint {
    choosers,
    dials,
    capacities: capacities_for(limits, slots, pools, rows),
    twins: twins.map(((first, second)) => rows.twins(first, second)),
    links: job.links,
  }

  Menu { container, assignments, pools, branches: try Branches.of(blueprint, edit budget) }
}

fn capacities_for(limits: [Limit], slots: [Slot], pools: [Pool], rows: Rows) -> List<i128> {
  var capacities = rows.with_limits(List.filled_by(limits.size, row => {
    limits[row].capacity() - slots.sum(slot => slot.reserved[row])
  }))

  for at, slot in slots { rows.set_slot(edit capacities, at, slot.capacities) }
  rows.set_pools(edit capacities, pools.map(pool => pool.spare_listings(pools)))
  capacities
}

// `slot` is where the entry's slot is among the menu's, if the part is merged.
fn choice(
  job: Job,
  weights: Weights,
  part: Size,
  entry: Entry,
  rows: Rows,
  slot: Size? = none,
) -> Choice {
  var shares = rows.with_limits(entry.shares)
  if slot is some(at) { rows.set_slot(edit shares, at, entry.slot_shares) }
  side: Side = if entry.assignment.role is :dropped { :dropped } else { :carried }
  Choice { cost: weights.part_cost(job, part, entry.assignment), shares, side }
}

pub fn Menu.draft(self, picks: [Size]) -> Draft {
  assignments = List.filled_by(@assignments.size, part => @assignments[part][picks[part]])
  Draft { container: @container, assignments: dealt(assignments, @pools) }
}

pub spec fn Menu.keeps_required(self, job: Job) -> Bool {
  @assignments.size == job.item.parts.size and every part, offered in @assignments {
    every assignment in offered { job.allows(part, assignment) }
  }
}
