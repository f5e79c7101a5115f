// Leaves out what can't matter to a knapsack's best solution: sides that are closed, capacities
// that can't be exceeded, and choices that another is as good as.

part of knapsack

// Returns the side of each chooser that has just one. A choice doesn't count if it's too large even
// when the other choosers take the least that they can, and the choosers in a loop can only be
// carried if they fit together.
fn only_sides(choosers: [List<Choice>], capacities: [i128], links: Links) -> List<Side?> {
  least = choosers.map(chooser => least_shares(chooser))
  spare = List.filled_by(capacities.size, row => capacities[row] - least.sum(shares => shares[row]))
  loops = loops_of(choosers.size, at => copy links.needs_of(at))
  var left = List.filled(loops.count, spare)
  for at, chooser in choosers {
    carrying = chooser.filter(choice => choice.side is :carried)
    if carrying.is_empty() { continue }
    for row, share in least_shares(carrying) {
      left[loops.labels[at]][row] -= share - least[at][row]
    }
  }

  List.filled_by(choosers.size, at => {
    room = List.filled_by(capacities.size, row => spare[row] + least[at][row])
    loop_fits = left[loops.labels[at]].all(amount => amount >= 0)
    fitting = choosers[at].filter(
      choice => is_within(choice.shares, room) and (loop_fits or choice.side is :dropped)
    )

    // If none fits there's no solution, and the sweep will say so.
    side = (fitting.first() else choosers[at][0]).side
    if fitting.all(choice => choice.side == side) { some(side) } else { none }
  })
}

fn least_shares(choices: [Choice]) -> List<i128> {
  List.filled_by(choices[0].shares.size, row => smallest(choices.map(choice => choice.shares[row])))
}

// A capacity that can't be exceeded would only keep choices from being ruled out.
fn binding_rows(choosers: [List<Choice>], capacities: [i128]) -> List<Size> {
  List.filled_by(capacities.size, row => Size(row)).filter(row => {
    choosers.sum(chooser => largest(chooser.map(choice => choice.shares[row]))) > capacities[row]
  })
}

// Keeps just the given rows, and the given side if there is one. It leaves out a choice if another
// costs no more, has no larger share, and is the same to the links.
fn Chooser.of(
  position: Size,
  all: [Choice],
  rows: [Size],
  side: Side?,
  is_linked: Bool,
  edit budget: Budget,
) -> Chooser {
  shares = all.map(choice => rows.map(row => choice.shares[row]))
  var kept = List<Size>(), drops = List<Size>()
  for at in List.filled_by(all.size, at => Size(at)).sorted_by(at => all[at].cost) {
    if side is some(only) and all[at].side != only { continue }
    budget.spend(list_work + kept.size)

    if is_linked and all[at].side is :dropped {
      drops.push(at)
      continue
    }

    if kept.any(other => is_within(shares[other], shares[at])) { continue }
    kept.retain(other => all[other].cost < all[at].cost or not is_within(shares[at], shares[other]))
    kept.push(at)
  }

  kept.append(drops)
  choices = kept.map(at => Choice { cost: all[at].cost, shares: shares[at], side: all[at].side })
  Chooser { position, choices, choice_positions: kept }
}
