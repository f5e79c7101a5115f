// A merge that's listed many times would take a slot for each use, and the search would try every
// way to deal the parts among them. But if no sum can leave its band, it doesn't matter which host
// a guest goes to. One slot then stands for all the uses, and only their number has to be found.

import ./drafts { Assignment, Role }
import ./entries { Slot }
import ./knapsack { Choice }
import ./rows { Rows }

// The slot of the merge at `merge` may be used once for each of `listings`, which are the positions
// of all the merges that are like it. Pools that have the same listings share them.
pub data Pool { merge: Size, listings: List<Size> }

fn Pool.shares_with(self, other: Pool) -> Bool { @listings[0] == other.listings[0] }

// How many of its listings are left once each of a menu's pools has been used once.
pub fn Pool.spare_listings(self, pools: [Pool]) -> i128 {
  @listings.size - pools.count(other => @shares_with(other))
}

// Returns a choice for each number of uses that the pool could have after its first. Each of those
// takes a listing and what the slot reserves, and gives the slot its capacities over again.
pub fn Pool.dial(self, pools: [Pool], slots: [Slot], rows: Rows, most_uses: Size) -> List<Choice> {
  at = slots.find_where(slot => slot.merge == @merge) else panic("a pool has a slot")
  var one = rows.with_limits(slots[at].reserved)
  rows.set_slot(edit one, at, slots[at].capacities.map(room => -room))
  rows.set_pools(edit one, pools.map(other => i128(Int(@shares_with(other)))))
  List.filled_by(most_uses, count => Choice { cost: 0, shares: one.map(share => count * share) })
}

// Gives each of a pool's hosts a listing of its own, and an even share of the pool's guests.
pub fn dealt(assignments: [Assignment], pools: [Pool]) -> List<Assignment> {
  claim result.size == assignments.size
  claim every part, assignment in result {
    if assignment.role is :dropped { assignments[part].role is :dropped }
  }

  var dealt = copy assignments, used = Map<Size, Int>()
  for pool in pools {
    hosts = parts_with(assignments, :host(pool.merge))
    edit count = used.get_or_insert(pool.listings[0], 0)
    listings = pool.listings[count..][..hosts.size]
    count += hosts.size
    for at, host in hosts { dealt[host].role = :host(listings[at]) }

    guests = parts_with(assignments, :guest(pool.merge))
    for at, guest in guests {
      dealt[guest].role = :guest(listings[at * hosts.size / guests.size])
    }
  }

  dealt
}

fn parts_with(assignments: [Assignment], role: Role) -> List<Size> {
  List
    .filled_by(assignments.size, part => Size(part))
    .filter(part => assignments[part].role == role)
}
