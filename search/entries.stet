// Lists what could be done with each part in one container, and what that takes of its limits.

import ../model/content { Content }
import ../model/limits { Container }
import ../model/merges { addend }
import ./budget { Budget, content_work, list_work }
import ./drafts { Assignment, Job }
import ./shapes { Shape, example, shapes_for }

// A slot's first capacities count its hosts and its guests, and the rest are for its bands.
const counting_rows = 4

// `shares` has one for each limit, and `slot_shares` one for each capacity of the entry's slot.
pub data Entry { assignment: Assignment, shares: List<i128>, slot_shares: List<i128> = [] }

// One use of a merge, in one shape. Its capacities see to it that it gets one host, the right
// number of guests, and sums that stay in their bands. `entries` has a list for each part.
// `reserved` is what it takes of each limit whichever part is the host, and isn't in their shares.
pub type Slot {
  pub readonly merge: Size,
  shape: Shape,
  most_guests: Size,
  pub readonly reserved: List<i128> = [],
  pub readonly capacities: List<i128>,
  pub readonly entries: List<List<Entry>>,
}
  claim every entries in @entries {
    every entry in entries { entry.assignment.role is not :dropped }
  }

// Whether the sums stay in their bands whichever host and guests the slot gets.
pub fn Slot.takes_any_parts(self) -> Bool {
  for row in counting_rows..@capacities.size {
    var hosts = List<i128>(), guests = List<i128>()
    for entries in @entries {
      var most: i128 = 0
      for entry in entries {
        share = entry.slot_shares[row]
        if entry.assignment.role is :host(_) { hosts.push(share) } else { most = max(most, share) }
      }

      guests.push(most)
    }

    host = hosts.max() else panic("a slot is made for a host")
    if host + guests.sorted().last_items(@most_guests).sum() > @capacities[row] { return false }
  }

  true
}

// Leaves out the capacities for the bands, which are only right for one use.
pub fn Slot.forget_bands(edit self) {
  @capacities.truncate(counting_rows)
  for edit entries in @entries {
    for edit entry in entries { entry.slot_shares.truncate(counting_rows) }
  }
}

// Returns the entries in which a part isn't merged.
pub fn lone_entries(job: Job, container: Container, part: Size) -> List<Entry> {
  claim every entry in result { job.allows(part, entry.assignment) }

  var entries = List<Entry>()
  for position, route in job.routes[part] {
    if not container.admits(route.content) { continue }
    shares = container.limits.map(limit => i128(limit.share(route.content)))
    entries.push(Entry { assignment: Assignment { route: position, role: :carried }, shares })
  }

  if job.item.parts[part].need is :optional(_) {
    shares = List.filled(container.limits.size, i128(0))
    entries.push(Entry { assignment: Assignment { role: :dropped }, shares })
  }

  entries
}

// Returns a slot for each shape that some part could host, if another could be its guest.
pub fn slots_for(
  job: Job,
  container: Container,
  position: Size,
  edit budget: Budget,
) -> List<Slot> {
  merge = job.merges[position]
  if not job.routes.any(routes => routes.any(route => merge.takes(route.content))) { return [] }

  var slots = Map<Shape, Slot>()
  for part, routes in job.routes {
    for at, route in routes {
      start = merge.start(route.content) else continue
      budget.spend(content_work(start))
      for shape in shapes_for(container, merge, start, edit budget) {
        if not slots.has(shape) { budget.spend(job.route_count() * 2 * list_work) }
        edit slot = slots.get_or_insert_by(shape, () => guest_slot(job, position, shape))
        slot.entries[part].push(Entry {
          assignment: Assignment { route: at, role: :host(position) },
          shares: host_shares(container, shape, start),
          slot_shares: slot_shares(shape, start, hosts: 1, guests: 0),
        })
      }
    }
  }

  for _, edit slot in slots { slot.reserve(container.limits.size) }
  slots.values()
}

// Sets aside the least that any host takes. Otherwise a sweep would give a zip's place to a part
// that's sent alone, and only find out at the end that there's none left for the zip.
fn Slot.reserve(edit self, limit_count: Size) {
  hosts = @entries.flat_map(entries => entries.filter(entry => entry.assignment.role is :host(_)))
  @reserved = List.filled_by(limit_count, row => {
    // To a total, a host is just one more guest, and the prices work best if it looks like one.
    if @shape.totals[row] is not none { return 0 }
    hosts.map(host => host.shares[row]).min() else panic("a slot is made for a host")
  })

  for edit entries in @entries {
    for edit entry in entries {
      if entry.assignment.role is not :host(_) { continue }
      for row, edit share in entry.shares { share -= @reserved[row] }
    }
  }
}

// Returns a slot that has its guests' entries, but none for a host yet.
fn guest_slot(job: Job, position: Size, shape: Shape) -> Slot {
  merge = job.merges[position]
  entries = job.routes.map(routes => {
    var guests = List<Entry>()
    for at, route in routes {
      if not merge.takes(route.content) { continue }
      guests.push(Entry {
        assignment: Assignment { route: at, role: :guest(position) },
        shares: shape.totals.map(total => total.map(name => addend(route.content, name)) else 0),
        slot_shares: slot_shares(shape, route.content, hosts: 0, guests: 1),
      })
    }

    guests
  })

  most_guests = merge.most_guests else job.item.parts.size
  Slot {
    merge: position,
    shape,
    most_guests,
    capacities: slot_capacities(shape, most_guests),
    entries,
  }
}

// The host stands for the merged part, apart from what its guests add to the totals.
fn host_shares(container: Container, shape: Shape, start: Content) -> List<i128> {
  merged = example(start, shape.bands)
  List.filled_by(container.limits.size, row => {
    shape.totals[row].map(name => addend(start, name))
      else i128(container.limits[row].share(merged))
  })
}

// The capacities come in pairs, a most and then a negated least, in the order of `slot_shares`.
fn slot_capacities(shape: Shape, most_guests: Size) -> List<i128> {
  var capacities: List<i128> = [1, -1, most_guests, -1]
  for band in shape.bands { capacities.extend([i128(band.high), -i128(band.low)]) }
  capacities
}

fn slot_shares(shape: Shape, content: Content, hosts: i128, guests: i128) -> List<i128> {
  amounts = [hosts, guests] + shape.bands.map(band => addend(content, band.property))
  amounts.flat_map(amount => [amount, -amount])
}
