// A merge that's listed many times would take a slot for each use, and the search would try every
// way to deal the parts among them. But if no sum can leave its band, it doesn't matter which host
// a guest goes to. One slot then stands for all the uses, and only their number has to be found.

import ../model/merges { Merge }
import ./drafts { Assignment, Role }

// The slot of the merge at `merge` may be used once for each of `listings`, which are the positions
// of all the merges that are like it. Pools that have the same listings share them.
pub data Pool { merge: Size, listings: List<Size> }

pub fn Pool.shares_with(self, other: Pool) -> Bool { @listings[0] == other.listings[0] }

// Returns the positions of the merges, with those that differ only in their names together.
pub fn listings_of(merges: [Merge]) -> List<List<Size>> {
  positions = List.filled_by(merges.size, at => Size(at))
  positions.group_by(at => Merge { ..merges[at], name: "" }).values()
}

// Gives each of a pool's hosts a listing of its own, and an even share of the pool's guests.
pub fn dealt(assignments: [Assignment], pools: [Pool]) -> List<Assignment> {
  claim result.size == assignments.size
  claim every part, assignment in result {
    if assignment.role is :dropped { assignments[part].role is :dropped }
  }

  var dealt = copy assignments, used = Map<Size, Int>()
  for pool in pools {
    hosts = parts_with(assignments, :host(pool.merge))
    edit count = used.get_or_insert(pool.listings[0], 0)
    listings = pool.listings[count..][..hosts.size]
    count += hosts.size
    for at, host in hosts { dealt[host].role = :host(listings[at]) }

    guests = parts_with(assignments, :guest(pool.merge))
    for at, guest in guests {
      dealt[guest].role = :guest(listings[at * hosts.size / guests.size])
    }
  }

  dealt
}

fn parts_with(assignments: [Assignment], role: Role) -> List<Size> {
  List
    .filled_by(assignments.size, part => Size(part))
    .filter(part => assignments[part].role == role)
}
