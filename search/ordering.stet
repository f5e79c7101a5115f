// Picks the order in which a sweep decides the choosers. Any order gives the same least cost, but a
// good one leaves far fewer states to carry.

part of knapsack

// Deciding the large things first rules out more states early, and leaves small ones to fill gaps.
// But linked choosers go together. If it `takes_turns`, so do those that vie for a narrow row.
fn in_order(
  take choosers: List<Chooser>,
  row_count: Size,
  takes_turns: Bool,
  links: Links,
) -> List<Chooser> {
  totals = List.filled_by(row_count, row => max(1.0, choosers.sum(chooser => chooser.spread(row))))
  narrow = if takes_turns { rows_in_turn(choosers, row_count) } else { [] }
  choosers.sort_by(chooser => (chooser.turn(narrow), -chooser.bulk(totals)))
  tangle = tangle_for(choosers, links)
  if tangle.is_empty() { return choosers }

  turns = choosers.map(chooser => chooser.turn(narrow))
  tangle.walk(turns, choosers.map(chooser => chooser.bulk(totals))).map(at => choosers[at])
}

// Returns the rows that at most half of the choosers vie for, from narrowest to widest. Once all of
// a row's choosers are decided, states no longer differ by it. If such rows were all open at once,
// as with a limit for each kind of part, their states would multiply.
fn narrow_rows(choosers: [Chooser], row_count: Size) -> List<Size> {
  counts = List.filled_by(row_count, row => choosers.count(chooser => chooser.vies_for(row)))
  most = choosers.count(chooser => chooser.choices.size > 1) / 2
  List
    .filled_by(row_count, row => Size(row))
    .filter(row => counts[row] <= most)
    .sorted_by(row => counts[row])
}

// Returns the narrow rows, or none if they'd make too few turns to be worth giving up the order of
// size for.
fn rows_in_turn(choosers: [Chooser], row_count: Size) -> List<Size> {
  narrow = narrow_rows(choosers, row_count)
  var turns = Set<Size>()
  for chooser in choosers {
    if chooser.choices.size > 1 { turns.add(chooser.turn(narrow)) }
  }

  if turns.size < 3 { [] } else { narrow }
}

fn Chooser.vies_for(self, row: Size) -> Bool {
  @choices.any(choice => choice.shares[row] != @choices[0].shares[row])
}

// Returns the position of the first of these rows that it vies for. If there's none, it goes last.
fn Chooser.turn(self, narrow: [Size]) -> Size {
  narrow.find_where(row => @vies_for(row)) else narrow.size
}

fn Chooser.bulk(self, totals: [F64]) -> F64 {
  List.filled_by(totals.size, row => @spread(row) / totals[row]).sum()
}

fn Chooser.spread(self, row: Size) -> F64 { F64(largest(@shares(row)) - smallest(@shares(row))) }
