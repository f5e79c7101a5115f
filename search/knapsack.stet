// Picks one choice for each chooser, at the least total cost, so that the choices' shares fit in
// several capacities at once. This is the multiple-choice, multidimensional knapsack problem. A
// chooser stands for a part, a dial or a bundle. The picks also have to honor some links, whose
// parts are the choosers here.

part trimming, ordering, sweeps, layers, twins, bundles, blocks

import graph { UnionFind }
import ./budget { Budget, choice_work, list_work }
import ./links { Links, Side, loops_of }
import ./prices { Prices }
import ./tangles { Debts, Tangle }

// There is one share for each capacity, or row. Shares and capacities may be negative, but a cost
// may not.
pub data Choice { cost: i128, shares: List<i128>, side: Side = :carried }

// `picks` has the position of a choice for each chooser.
pub data Solution { cost: i128, picks: List<Size> }

// The least and the most that some choosers can add up to.
type Range { least_cost: i128, least_shares: List<i128>, most_shares: List<i128> }

// The choices of one chooser that are worth trying, and where each of them was.
type Chooser { position: Size, choices: List<Choice>, choice_positions: List<Size> }

// Whether narrow rows may take turns (ordering.stet), choosers that are alike may be bundled
// (bundles.stet), and the knapsack may be split into blocks (blocks.stet).
type Shortcuts { turns: Bool, bundles: Bool, blocks: Bool }

// `remaining[i]` covers the choosers from i on. The tangle numbers them in the same order, and the
// links by their positions.
pub type Knapsack {
  choosers: List<Chooser>,
  capacities: List<i128>,
  remaining: List<Range>,
  twins: List<Twins>,
  shortcuts: Shortcuts,
  links: Links,
  tangle: Tangle,
}

// Returns none if a chooser has no choices, or if it's plain that the links can't be honored.
pub fn Knapsack.of(
  choosers: [List<Choice>],
  capacities: [i128],
  edit budget: Budget,
  twins: [Twins] = [],
  links: Links = Links {},
) -> Knapsack? {
  if choosers.any(chooser => chooser.is_empty()) { return none }

  budget.spend(4 * links.count() * list_work)
  var sides = if links.count() == 0 {
    List<Side?>.filled(choosers.size, none)
  } else {
    only_sides(choosers, capacities, links)
  }

  open = try links.settle(edit sides)
  linked = open.parts()
  binding = binding_rows(choosers, capacities)
  trimmed = List.filled_by(choosers.size, position => {
    Chooser.of(
      position,
      choosers[position],
      binding,
      sides[position],
      linked.has(position),
      edit budget,
    )
  })

  Knapsack.arranged(
    trimmed,
    binding.map(row => capacities[row]),
    twins.map(pair => pair.among(binding)),
    open,
  )
}

fn Knapsack.arranged(
  take choosers: List<Chooser>,
  capacities: [i128],
  twins: [Twins],
  links: Links,
) -> Knapsack {
  shortcuts = shortcuts_beside(twins)
  ordered = in_order(choosers, capacities.size, shortcuts.turns, links)
  Knapsack {
    tangle: tangle_for(ordered, links),
    remaining: remaining_ranges(ordered, capacities.size),
    choosers: ordered,
    capacities,
    twins,
    shortcuts,
    links,
  }
}

fn tangle_for(choosers: [Chooser], links: Links) -> Tangle {
  if links.count() == 0 { return Tangle {} }
  order = Set.of(choosers.map(chooser => chooser.position))
  Tangle.of(links.among(order, links.groups), choosers.size)
}

fn Chooser.costs(self) -> List<i128> { @choices.map(choice => choice.cost) }
fn Chooser.shares(self, row: Size) -> List<i128> { @choices.map(choice => choice.shares[row]) }

fn remaining_ranges(choosers: [Chooser], row_count: Size) -> List<Range> {
  zeros = List.filled(row_count, i128(0))
  var range = Range { least_cost: 0, least_shares: zeros, most_shares: zeros }
  var ranges: List<Range> = [range]
  for chooser in reverse choosers {
    range.least_cost += smallest(chooser.costs())
    for row in 0..row_count {
      shares = chooser.shares(row)
      range.least_shares[row] += smallest(shares)
      range.most_shares[row] += largest(shares)
    }

    ranges.push(range)
  }

  ranges.reversed()
}

fn is_within(amounts: [i128], bounds: [i128]) -> Bool {
  for row, amount in amounts {
    if amount > bounds[row] { return false }
  }

  true
}

fn smallest(amounts: [i128]) -> i128 { amounts.min() else panic("no chooser is empty") }
fn largest(amounts: [i128]) -> i128 { amounts.max() else panic("no chooser is empty") }
