// Capacities that can trade places, so that a sweep needn't try both ways to fill them.

part of knapsack

// Two runs of `size` capacities that can trade places, as those of two identical zips can. Whatever
// choice a chooser has for one run, it has for the other at the same cost.
pub data Twins { first: Size, second: Size, size: Size }

// Returns where the twins are once just the given rows are kept.
fn Twins.among(self, rows: [Size]) -> Twins {
  Twins {
    first: rows.count(row => row < @first),
    second: rows.count(row => row < @second),
    size: rows.count(row => @first <= row < @first + @size),
  }
}

// Trades the two runs' room, unless the first already has no more than the second.
fn Twins.put_in_order(self, edit room: [i128]) {
  if room[@first..][..@size] <= room[@second..][..@size] { return }
  for row in 0..@size { room.swap(@first + row, @second + row) }
}

// Says which shortcuts a knapsack may take. None of them suits one that has twins.
fn shortcuts_beside(twins: [Twins]) -> Shortcuts {
  if twins.is_empty() {
    return Shortcuts { turns: true, bundles: true, blocks: true }
  }

  Shortcuts {
    turns: false,    // Packing twins gains the most from deciding large things first.
    bundles: false,  // These would hide which twins can trade places.
    blocks: false,   // Twins can only trade places if all their rows stay.
  }
}
