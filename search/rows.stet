// The order of a menu's rows. First come the container's limits, then each slot's capacities, and
// then a row for each pool, which counts its listings.

import ./entries { Slot }
import ./knapsack { Twins }

// `starts` has the first row of each slot, and then that of the pools.
pub type Rows { starts: List<Size>, pub readonly count: Size }

pub fn Rows.of(limit_count: Size, slots: [Slot], pool_count: Size) -> Rows {
  var starts: List<Size> = [limit_count]
  for at, slot in slots { starts.push(starts[at] + slot.capacities.size) }
  Rows { count: starts[slots.size] + pool_count, starts }
}

// Returns an amount for every row: these for the limits, and zero for the rest.
pub fn Rows.with_limits(self, amounts: [i128]) -> List<i128> {
  var all = List.filled(@count, i128(0))
  put(edit all[..@starts[0]], amounts)
  all
}

pub fn Rows.set_slot(self, edit all: [i128], slot: Size, amounts: [i128]) {
  put(edit all[@starts[slot]..@starts[slot + 1]], amounts)
}

pub fn Rows.set_pools(self, edit all: [i128], amounts: [i128]) {
  put(edit all[@starts[@starts.size - 1]..], amounts)
}

// Returns the rows of two slots that can trade places.
pub fn Rows.twins(self, first: Size, second: Size) -> Twins {
  Twins {
    first: @starts[first],
    second: @starts[second],
    size: @starts[first + 1] - @starts[first],
  }
}

fn put(edit run: [i128], amounts: [i128]) {
  require run.size == amounts.size

  for row, amount in amounts { run[row] = amount }
}
