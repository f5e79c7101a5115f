// Picks one choice from each group, at the least total cost, so that the choices' shares fit in
// several capacities at once. This is the multiple-choice, multidimensional knapsack problem.

// There is one share for each capacity. Shares and capacities may be negative, but a cost may not.
pub data Choice { cost: i128, shares: List<i128> }

// `picks` has the position of a choice for each group.
pub data Solution { cost: i128, picks: List<Size> }

// A choice that's worth trying, with its position in the group that the caller gave.
type Candidate { position: Size, cost: i128, shares: List<i128> }

// The least and the most that some groups can add up to.
type Range { least_cost: i128, least_shares: List<i128>, most_shares: List<i128> }

// `remaining[i]` covers the groups from i on.
pub type Knapsack { groups: List<List<Candidate>>, capacities: List<i128>, remaining: List<Range> }

// The pick that led to a state, and the state in the layer before that it was made from.
type Link { parent: Size, pick: Size }

// Where things stand after a choice from each of the first few groups.
type State { cost: i128, room: List<i128>, link: Link }

// Returns none if a group has no choices.
pub fn Knapsack.of(groups: [List<Choice>], capacities: [i128]) -> Knapsack? {
  if groups.any(group => group.is_empty()) { return none }

  // A capacity that can't be exceeded would only keep choices from being ruled out.
  var binding = List<Size>()
  for row, capacity in capacities {
    most = groups.sum(group => largest(group.map(choice => choice.shares[row])))
    if most > capacity { binding.push(row) }
  }

  candidates = groups.map(group => worth_trying(group, binding))
  Knapsack {
    remaining: remaining_ranges(candidates, binding.size),
    groups: candidates,
    capacities: binding.map(row => capacities[row]),
  }
}

// Leaves out each choice for which another costs no more, and has no larger share in these rows.
fn worth_trying(group: [Choice], rows: [Size]) -> List<Candidate> {
  var all = List.filled_by(group.size, position => Candidate {
    position,
    cost: group[position].cost,
    shares: rows.map(row => group[position].shares[row]),
  })

  all.sort_by(candidate => candidate.cost)

  var kept = List<Candidate>()
  for candidate in take all {
    if not kept.any(other => is_within(other.shares, candidate.shares)) { kept.push(candidate) }
  }

  kept
}

fn remaining_ranges(groups: [List<Candidate>], row_count: Size) -> List<Range> {
  zeros = List.filled(row_count, i128(0))
  var range = Range { least_cost: 0, least_shares: zeros, most_shares: zeros }
  var ranges: List<Range> = [range]
  for group in reverse groups {
    range.least_cost += smallest(group.map(candidate => candidate.cost))
    for row in 0..row_count {
      shares = group.map(candidate => candidate.shares[row])
      range.least_shares[row] += smallest(shares)
      range.most_shares[row] += largest(shares)
    }

    ranges.push(range)
  }

  ranges.reversed()
}

// Returns the cheapest solution, if it costs less than `ceiling`. It goes through the groups in
// order, and carries forward only the states that no other state is as good as.
pub fn Knapsack.solve(self, ceiling: i128) -> Solution? {
  if ceiling <= 0 or not is_within(@remaining[0].least_shares, @capacities) { return none }

  var states: List<State> = [
    State { cost: 0, room: @capacities, link: Link { parent: 0, pick: 0 } },
  ]
  var layers = List<List<Link>>()
  for at in 0..@groups.size {
    var next = @successors(states, at, ceiling)
    next.sort_by(state => state.cost)
    states.clear()
    for state in take next {
      if not states.any(other => is_as_good(other, state)) { states.push(state) }
    }

    layers.push(states.map(state => state.link))
  }

  best = try states.find_min_by(state => state.cost)
  Solution { cost: states[best].cost, picks: trace_back(layers, best) }
}

// Tries each choice of one group in each state, and keeps the results that might still succeed.
fn Knapsack.successors(self, states: [State], at: Size, ceiling: i128) -> List<State> {
  rest = @remaining[at + 1]
  var next = List<State>()
  for parent, state in states {
    for candidate in @groups[at] {
      cost = state.cost + candidate.cost
      if cost + rest.least_cost >= ceiling { continue }

      // Forgetting room that the rest can't use makes more states alike.
      room = List.filled_by(state.room.size, row => {
        min(state.room[row] - candidate.shares[row], rest.most_shares[row])
      })

      if not is_within(rest.least_shares, room) { continue }
      next.push(State { cost, room, link: Link { parent, pick: candidate.position } })
    }
  }

  next
}

fn is_as_good(a: State, b: State) -> Bool { a.cost <= b.cost and is_within(b.room, a.room) }

fn trace_back(layers: [List<Link>], last: Size) -> List<Size> {
  var picks = List<Size>(), state = last
  for links in reverse layers {
    picks.push(links[state].pick)
    state = links[state].parent
  }

  picks.reversed()
}

fn is_within(amounts: [i128], bounds: [i128]) -> Bool {
  for row, amount in amounts {
    if amount > bounds[row] { return false }
  }

  true
}

fn smallest(amounts: [i128]) -> i128 { amounts.min() else panic("no group is empty") }
fn largest(amounts: [i128]) -> i128 { amounts.max() else panic("no group is empty") }
