// Picks one choice from each group, at the least total cost, so that the choices' shares fit in
// several capacities at once. This is the multiple-choice, multidimensional knapsack problem.

import ./prices { Prices }

// There is one share for each capacity. Shares and capacities may be negative, but a cost may not.
pub data Choice { cost: i128, shares: List<i128> }

// `picks` has the position of a choice for each group.
pub data Solution { cost: i128, picks: List<Size> }

// If a sweep was exhaustive, there's no solution below its own, or below its ceiling if it has
// none.
pub data Sweep { solution: Solution?, is_exhaustive: Bool }

// The least and the most that some groups can add up to.
type Range { least_cost: i128, least_shares: List<i128>, most_shares: List<i128> }

// `groups` has just the choices that are worth trying, and `positions` says where each was in the
// caller's group. `remaining[i]` covers the groups from i on.
pub type Knapsack {
  groups: List<List<Choice>>,
  positions: List<List<Size>>,
  capacities: List<i128>,
  remaining: List<Range>,
}

// The pick that led to a state, and the state in the layer before that it was made from.
type Link { parent: Size, pick: Size }

// Where things stand after a choice from each of the first few groups. No solution that goes on
// from here costs less than `bound`.
type State { cost: i128, bound: F64, room: List<i128>, link: Link }

// Returns none if a group has no choices.
pub fn Knapsack.of(groups: [List<Choice>], capacities: [i128]) -> Knapsack? {
  if groups.any(group => group.is_empty()) { return none }

  // A capacity that can't be exceeded would only keep choices from being ruled out.
  var binding = List<Size>()
  for row, capacity in capacities {
    most = groups.sum(group => largest(group.map(choice => choice.shares[row])))
    if most > capacity { binding.push(row) }
  }

  var trimmed = List<List<Choice>>(), positions = List<List<Size>>()
  for group in groups {
    choices =
      group.map(choice => Choice { ..choice, shares: binding.map(row => choice.shares[row]) })
    kept = worth_trying(choices)
    trimmed.push(kept.map(position => choices[position]))
    positions.push(kept)
  }

  Knapsack {
    remaining: remaining_ranges(trimmed, binding.size),
    groups: trimmed,
    positions,
    capacities: binding.map(row => capacities[row]),
  }
}

// Returns the choices' positions, cheapest first, without any for which another costs no more and
// has no larger share.
fn worth_trying(choices: [Choice]) -> List<Size> {
  all = List.filled_by(choices.size, position => Size(position))
  var kept = List<Size>()
  for position in all.sorted_by(position => choices[position].cost) {
    shares = choices[position].shares
    if not kept.any(other => is_within(choices[other].shares, shares)) { kept.push(position) }
  }

  kept
}

fn remaining_ranges(groups: [List<Choice>], row_count: Size) -> List<Range> {
  zeros = List.filled(row_count, i128(0))
  var range = Range { least_cost: 0, least_shares: zeros, most_shares: zeros }
  var ranges: List<Range> = [range]
  for group in reverse groups {
    range.least_cost += smallest(group.map(choice => choice.cost))
    for row in 0..row_count {
      shares = group.map(choice => choice.shares[row])
      range.least_shares[row] += smallest(shares)
      range.most_shares[row] += largest(shares)
    }

    ranges.push(range)
  }

  ranges.reversed()
}

// Looks for the cheapest solution that costs less than `ceiling`. It goes through the groups in
// order, and carries forward the `width` most promising states that no other is as good as.
pub fn Knapsack.sweep(self, width: Size, ceiling: i128) -> Sweep {
  all = @remaining[0]
  if all.least_cost >= ceiling or not is_within(all.least_shares, @capacities) {
    return Sweep { solution: none, is_exhaustive: true }
  }

  // Once the bound passes what the dearest choices cost, it has shown that nothing fits.
  cutoff = min(ceiling, @groups.sum(group => largest(group.map(choice => choice.cost))) + 1)
  prices = Prices.find(@groups, @capacities, cutoff)

  start = State { cost: 0, bound: 0.0, room: @capacities, link: Link { parent: 0, pick: 0 } }
  var states: List<State> = [start], layers = List<List<Link>>(), is_exhaustive = true
  for at in 0..@groups.size {
    var next = @successors(states, at, prices, cutoff)
    next.sort_by(state => state.bound)
    states.clear()
    for state in take next {
      if states.find_last_where(other => is_as_good(other, state)) is not none { continue }
      if states.size == width {
        is_exhaustive = false
        break
      }

      states.push(state)
    }

    layers.push(states.map(state => state.link))
  }

  best = states.find_min_by(state => state.cost)
  solution = best.map(last => Solution { cost: states[last].cost, picks: trace_back(layers, last) })
  Sweep { solution, is_exhaustive }
}

// Tries each choice of one group in each state, and keeps the results that might still succeed.
fn Knapsack.successors(
  self,
  states: [State],
  at: Size,
  prices: Prices,
  ceiling: i128,
) -> List<State> {
  rest = @remaining[at + 1]
  var next = List<State>(), room = List.filled(@capacities.size, i128(0))
  for parent, state in states {
    for index, choice in @groups[at] {
      cost = state.cost + choice.cost
      if cost + rest.least_cost >= ceiling { continue }

      // Forgetting room that the rest can't use makes more states alike.
      for row, edit left in room {
        left = min(state.room[row] - choice.shares[row], rest.most_shares[row])
      }

      if not is_within(rest.least_shares, room) { continue }
      bound = prices.bound(at + 1, cost, room)
      if bound > F64(ceiling - 1) { continue }
      link = Link { parent, pick: @positions[at][index] }
      next.push(State { cost, bound, room: copy room, link })
    }
  }

  next
}

fn is_as_good(a: State, b: State) -> Bool { a.cost <= b.cost and is_within(b.room, a.room) }

fn trace_back(layers: [List<Link>], last: Size) -> List<Size> {
  var picks = List<Size>(), state = last
  for links in reverse layers {
    picks.push(links[state].pick)
    state = links[state].parent
  }

  picks.reversed()
}

fn is_within(amounts: [i128], bounds: [i128]) -> Bool {
  for row, amount in amounts {
    if amount > bounds[row] { return false }
  }

  true
}

fn smallest(amounts: [i128]) -> i128 { amounts.min() else panic("no group is empty") }
fn largest(amounts: [i128]) -> i128 { amounts.max() else panic("no group is empty") }
