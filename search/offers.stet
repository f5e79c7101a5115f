// Lists the ways to use the merges in one container.
//
// A caller may list one merge many times, so as to use it that often. Trying each subset of those
// listings would repeat the same search over and over, so they're reused in one of two ways:
// - As twins, each listing has slots of its own, and two of the same shape can trade places.
// - In a pool, one slot stands for all the uses of its shape. That's far cheaper, but it's only
//   right if any host can take any guests.

import ../model/limits { Container }
import ../model/merges { listings_of }
import ./budget { Budget, list_work }
import ./drafts { Job }
import ./entries { Slot, slots_for }
import ./pools { Pool }

// The slots that one menu uses. `twins` has the positions of each two that can trade places.
pub data Lineup { slots: List<Slot>, twins: List<(Size, Size)>, pools: List<Pool> }

// A twin has the position of its merge's first listing. A merge that's listed once is a twin that
// has no other.
type Reuse = twin(Size) | pooled(Pool)

// The slots of the listing at `merge`, and the position of that merge's listing before it. All of a
// merge's listings have slots of the same shapes, in the same order.
pub type Offer { merge: Size, slots: List<Slot>, earlier: Size?, reuse: Reuse }

// An offer's position, and the position of one of its slots.
pub type Use { offer: Size, slot: Size }

// Returns an offer for each listing that has a slot and is needed, in the order of the job's
// merges.
pub fn offers_for(job: Job, container: Container, edit budget: Budget) -> List<Offer> {
  var offers = List<Offer>()
  for listings in listings_of(job.merges) {
    var slots = List.filled(1, slots_for(job, container, listings[0], edit budget))
    is_pooled = listings.size > 1 and slots[0].all(slot => slot.takes_any_parts())

    // It takes just one of a pool's listings to offer each slot.
    count = if is_pooled { min(listings.size, slots[0].size) } else { listings.size }
    for at in 1..count {
      slots.push(slots_for(job, container, listings[at], edit budget))
    }

    for at, own in take slots {
      if own.is_empty() { continue }
      offers.push(
        if is_pooled { Offer.pooled(listings, at, own) } else { Offer.twin(listings, at, own) }
      )
    }
  }

  offers.sort_by(offer => offer.merge)
  offers
}

fn Offer.twin(listings: [Size], at: Size, take slots: List<Slot>) -> Offer {
  Offer { merge: listings[at], slots, earlier: listings.get(at - 1), reuse: :twin(listings[0]) }
}

fn Offer.pooled(listings: [Size], at: Size, take slots: List<Slot>) -> Offer {
  for edit slot in slots { slot.forget_bands() }
  merge = listings[at]
  Offer { merge, slots, earlier: listings.get(at - 1), reuse: :pooled(Pool { merge, listings }) }
}

// Returns the ways to pick some of the offers, and one of each's slots.
pub fn combinations(offers: [Offer], part_count: Size, edit budget: Budget) -> List<List<Use>> {
  var found: List<List<Use>> = [[]]
  for at, offer in offers {
    without_offer = found.size
    budget.spend(without_offer)
    for before in 0..without_offer {
      // Each merge takes a host and at least one guest.
      if 2 * (found[before].size + 1) > part_count { continue }

      first_slot = offer.first_slot_after(found[before], offers) else continue
      for slot in first_slot..offer.slots.size {
        budget.spend(2 * list_work + 32 * found[before].size)
        found.push(found[before] + [Use { offer: at, slot }])
      }
    }
  }

  found
}

// A merge's listings are only used in order, and with their slots in order. So this returns none if
// the listing before this one isn't used. Twins may have the same slot, but a pool needs it once.
fn Offer.first_slot_after(self, uses: [Use], offers: [Offer]) -> Size? {
  earlier = @earlier else return 0
  taken = try uses.last_where(use => offers[use.offer].merge == earlier)?.slot
  match @reuse {
    :twin(_) => taken
    :pooled(_) => taken + 1
  }
}

pub fn Lineup.of(offers: [Offer], uses: [Use]) -> Lineup {
  slots = uses.map(use => offers[use.offer].slots[use.slot])
  var twins = List<(Size, Size)>(), pools = List<Pool>()
  for at, use in uses {
    reuse = offers[use.offer].reuse
    match reuse {
      :pooled(pool) => pools.push(pool)
      :twin(_) => for later in at + 1..uses.size {
        other = uses[later]
        if other.slot == use.slot and offers[other.offer].reuse == reuse { twins.push((at, later)) }
      }
    }
  }

  Lineup { slots, twins, pools }
}
