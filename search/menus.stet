// Turns the choice of treatments for one container into knapsack problems.

import ../model/limits { Container }
import ./branches { Blueprint, Branches, chooser_work }
import ./budget { Budget, list_work }
import ./drafts { Assignment, Draft, Job }
import ./entries { Entry, Slot, lone_entries, slots_for }
import ./knapsack { Choice, Twins }
import ./links { Side }
import ./pools { Pool, dealt, listings_of }
import ./weights { Weights }

// The problem for one container and one set of merges. The knapsack's choosers are the parts, and
// `assignments` says what each of their choices stands for. It has a dial for each pool.
pub data Menu {
  container: Size,
  assignments: List<List<Assignment>>,
  pools: List<Pool>,
  branches: Branches,
}

// The slots of one of the job's merges, and the position of the last before it that's alike.
type Offer { slots: List<Slot> = [], earlier: Size? = none, pool: Pool? = none }

// A merge's position, and the position of one of its slots.
type Use { merge: Size, slot: Size }

// Returns a menu for each way to pick some of the merges, and a slot for each.
pub fn menus_for(job: Job, container: Size, weights: Weights, edit budget: Budget) -> List<Menu> {
  claim if succeeds {
    every menu in result { menu.keeps_required(job) }
  }

  budget.spend(job.route_count() * (job.containers[container].limits.size + 1) * list_work)
  lone = List.filled_by(job.item.parts.size, part => {
    lone_entries(job, job.containers[container], part)
  })

  offers = offers_for(job, job.containers[container], edit budget)
  combinations(job, offers, edit budget).filter_map(uses => {
    picked = uses.map(use => offers[use.merge].slots[use.slot])
    pools = uses.filter_map(use => offers[use.merge].pool)
    Menu.of(job, container, weights, lone, picked, pools, edit budget)
  })
}

// Returns an offer for each merge. If it's pooled, it takes just one listing to offer each slot, so
// its later ones have none.
fn offers_for(job: Job, container: Container, edit budget: Budget) -> List<Offer> {
  var offers = List.filled(job.merges.size, Offer {})
  for listings in listings_of(job.merges) {
    for at, merge in listings {
      var offer = Offer {
        slots: slots_for(job, container, merge, edit budget),
        earlier: listings.get(at - 1),
      }

      if listings.size > 1 and offer.slots.all(slot => slot.takes_any_parts()) {
        for edit slot in offer.slots { slot.forget_bands() }
        offer.pool = Pool { merge, listings }
      }

      is_last = offer.pool is not none and at + 1 >= offer.slots.size
      offers[merge] = offer
      if is_last { break }
    }
  }

  offers
}

// Returns the ways to pick some of the merges, and one of each's slots. Merges that are alike have
// the same slots, so they're only used in order, and with their slots in order. A pool's slot is
// never picked twice.
fn combinations(job: Job, offers: [Offer], edit budget: Budget) -> List<List<Use>> {
  var found: List<List<Use>> = [[]]
  for merge, offer in offers {
    if offer.slots.is_empty() { continue }

    without_merge = found.size
    budget.spend(without_merge)
    for at in 0..without_merge {
      // Each merge takes a host and at least one guest.
      if 2 * (found[at].size + 1) > job.item.parts.size { continue }

      var first_slot = 0
      if offer.earlier is some(twin) {
        first_slot = found[at].last_where(use => use.merge == twin)?.slot else continue
        if offer.pool is not none { first_slot += 1 }
      }

      for slot in first_slot..offer.slots.size {
        budget.spend(2 * list_work + 32 * found[at].size)
        found.push(found[at] + [Use { merge, slot }])
      }
    }
  }

  found
}

// Returns none if there's a part that nothing can be done with.
fn Menu.of(
  job: Job,
  container: Size,
  weights: Weights,
  lone: [List<Entry>],
  slots: [Slot],
  pools: [Pool],
  edit budget: Budget,
) -> Menu? {
  proved require lone.size == job.item.parts.size
  proved require every part, entries in lone {
    every entry in entries { job.allows(part, entry.assignment) }
  }

  claim if succeeds and result is some(menu) { menu.keeps_required(job) }

  limits = job.containers[container].limits
  unreserved = List.filled_by(limits.size, row => {
    limits[row].capacity() - slots.sum(slot => slot.reserved[row])
  })

  spare_listings =
    pools.map(pool => i128(pool.listings.size - pools.count(other => other.shares_with(pool))))
  capacities = unreserved + slots.flat_map(slot => slot.capacities) + spare_listings

  var assignments = List<List<Assignment>>(), choosers = List<List<Choice>>()
  for part, entries in lone {
    var offered = entries.map(entry => entry.assignment)
    var chooser =
      entries.map(entry => choice(job, weights, part, entry, limits.size, capacities.size))
    var first_row = limits.size
    for slot in slots {
      for entry in slot.entries[part] {
        offered.push(entry.assignment)
        chooser.push(choice(job, weights, part, entry, first_row, capacities.size))
      }

      first_row += slot.capacities.size
    }

    budget.spend(chooser_work(chooser.size, capacities.size))
    assignments.push(offered)
    choosers.push(chooser)
  }

  dials = pools.map(pool => {
    most_uses = min(pool.listings.size, job.item.parts.size / 2)
    budget.spend(chooser_work(most_uses, capacities.size))
    further_uses(pool, pools, slots, most_uses)
  })

  blueprint = Blueprint {
    choosers,
    dials,
    capacities,
    twins: twins(job, slots, limits.size),
    links: job.links,
  }

  Menu { container, assignments, pools, branches: try Branches.of(blueprint, edit budget) }
}

// Returns a choice for each number of uses that a pool could have after its first. Each of those
// takes a listing and what the slot reserves, and gives the slot its capacities over again.
fn further_uses(pool: Pool, pools: [Pool], slots: [Slot], most_uses: Size) -> List<Choice> {
  slot = slots.first_where(slot => slot.merge == pool.merge) else panic("a pool has a slot")
  one = slot.reserved
    + slots.flat_map(other => other.capacities.map(room => if other.merge == pool.merge {
      -room
    } else {
      0
    }))
    + pools.map(other => i128(Int(other.shares_with(pool))))

  List.filled_by(most_uses, count => Choice { cost: 0, shares: one.map(share => count * share) })
}

// The slots have their capacities one after another, from `first_row` on.
fn twins(job: Job, slots: [Slot], first_row: Size) -> List<Twins> {
  starts =
    List.filled_by(slots.size, at => first_row + slots[..at].sum(slot => slot.capacities.size))
  var pairs = List<Twins>()
  for at, slot in slots {
    for later in at + 1..slots.size {
      if not slot.is_twin_of(slots[later], job) { continue }
      pairs.push(Twins { first: starts[at], second: starts[later], size: slot.capacities.size })
    }
  }

  pairs
}

// The entry's slot has its capacities from `first_row` on, and it takes nothing of the other
// slots'.
fn choice(
  job: Job,
  weights: Weights,
  part: Size,
  entry: Entry,
  first_row: Size,
  rows: Size,
) -> Choice {
  var shares = entry.shares
  shares.grow_to(first_row, 0)
  shares.extend(entry.slot_shares)
  shares.grow_to(rows, 0)
  side: Side = if entry.assignment.role is :dropped { :dropped } else { :carried }
  Choice { cost: weights.part_cost(job, part, entry.assignment), shares, side }
}

pub fn Menu.draft(self, picks: [Size]) -> Draft {
  assignments = List.filled_by(@assignments.size, part => @assignments[part][picks[part]])
  Draft { container: @container, assignments: dealt(assignments, @pools) }
}

pub spec fn Menu.keeps_required(self, job: Job) -> Bool {
  @assignments.size == job.item.parts.size and every part, offered in @assignments {
    every assignment in offered { job.allows(part, assignment) }
  }
}
