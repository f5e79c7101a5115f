// Capacities that can trade places, so that a sweep needn't try both ways to fill them.

part of knapsack

// Two runs of `size` capacities that can trade places, as those of two identical zips can. Whatever
// choice a chooser has for one run, it has for the other at the same cost.
pub data Twins { first: Size, second: Size, size: Size }

// Returns where the twins are once just the given rows are kept.
fn Twins.among(self, rows: [Size]) -> Twins {
  Twins {
    first: rows.count(row => row < @first),
    second: rows.count(row => row < @second),
    size: rows.count(row => @first <= row < @first + @size),
  }
}
