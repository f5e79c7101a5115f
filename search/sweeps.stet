// Solves a knapsack by deciding its choosers one after another, and carrying forward the states
// that those choices can lead to.

part of knapsack

// A sweep with links seldom has to be this wide.
const crowded_width = 1024

// Narrower sweeps take less work than bundling would.
const bundled_width = 64

// If a sweep was exhaustive, there's no solution below its own, or below its ceiling if it has
// none, and that's its `floor`. There's none below the floor in any case.
pub data Sweep { solution: Solution?, floor: i128, is_exhaustive: Bool }

// What a sweep goes by. Every solution that's below `ceiling` is below `cutoff` too.
type Terms { ceiling: i128, cutoff: i128, prices: Prices }

// The pick that led to a state, and the state in the layer before that it was made from.
type Origin { parent: Size, pick: Size }

// Where things stand after a choice from each of the first few choosers. No solution that goes on
// from here costs less than `bound`. Many states have the same debts, so `debts` is a position
// among those of its layer.
type State { cost: i128, bound: F64, room: List<i128>, origin: Origin, debts: Size = 0 }

// The debts of one layer's states. For each of those in the layer before, `onward` has the ones
// that each side leads to, if it breaks no link.
type Ledger { debts: Set<Debts> = Set(), onward: List<[Size?; 2]> = [] }

// What states are compared by. Each pair of twins has its room in order, so that states which only
// differ in which twin holds what are alike.
type Outlook { cost: i128, room: List<i128> }

// Looks for the cheapest solution that costs less than `ceiling`. It goes through the choosers in
// order, and carries forward the `width` most promising states that no other is as good as.
pub fn Knapsack.sweep(self, width: Size, ceiling: i128, edit budget: Budget) -> Sweep {
  sweep = @sweep_once(width, ceiling, edit budget)
  if sweep.is_exhaustive or @tangle.is_empty() or width < crowded_width { return sweep }

  // If many choosers are alike, there are countless solutions as good, and each has its own debts.
  // It can be far less work to show that none would be better even if there were no links.
  unlinked = Knapsack { ..self, links: Links {}, tangle: Tangle {} }
  check = unlinked.sweep_once(width, sweep.solution?.cost else ceiling, edit budget)
  if not check.is_exhaustive or check.solution is not none { return sweep }
  Sweep { ..check, solution: sweep.solution }
}

fn Knapsack.sweep_once(self, width: Size, ceiling: i128, edit budget: Budget) -> Sweep {
  terms = @terms(ceiling, edit budget) else return Sweep.fruitless(ceiling)

  // Bundles would hide which twins can trade places.
  if width >= bundled_width
      and @twins.is_empty()
      and @batches(terms, edit budget) is some(batches) {
    return @sweep_bundles(batches, width, ceiling, edit budget)
  }

  @sweep_choosers(width, terms, edit budget)
}

fn Sweep.fruitless(ceiling: i128) -> Sweep {
  Sweep { solution: none, floor: ceiling, is_exhaustive: true }
}

// Returns none if it's plain that there's no solution below the ceiling.
fn Knapsack.terms(self, ceiling: i128, edit budget: Budget) -> Terms? {
  all = @remaining[0]
  if all.least_cost >= ceiling or not is_within(all.least_shares, @capacities) { return none }

  // Once the bound passes what the dearest choices cost, it has shown that nothing fits. And if
  // costs only go up in steps, a better solution has to be a whole step better.
  var step: i128 = 0
  for chooser in @choosers {
    for choice in chooser.choices {
      step = common_divisor(step, (choice.cost - chooser.choices[0].cost).abs())
    }
  }

  dearest = min(ceiling - 1, @choosers.sum(chooser => largest(chooser.costs())))
  cutoff = dearest - (dearest - all.least_cost) % max(step, 1) + 1
  choices = @choosers.map(chooser => chooser.choices)
  Terms { ceiling, cutoff, prices: Prices.find(choices, @capacities, cutoff, @tangle, edit budget) }
}

fn common_divisor(take a: i128, take b: i128) -> i128 {
  while b != 0 { (a, b) = (b, a % b) }
  a
}

fn Knapsack.sweep_choosers(self, width: Size, terms: Terms, edit budget: Budget) -> Sweep {
  Terms { ceiling, cutoff, prices } = terms
  start = State { cost: 0, bound: 0.0, room: @capacities, origin: Origin { parent: 0, pick: 0 } }
  var states: List<State> = [start], layers = List<List<Origin>>(), is_exhaustive = true

  // If there are no links, this ledger does for every layer.
  var ledger = Ledger { debts: Set.of([Debts {}]), onward: [[0, 0]] }
  for at in 0..@choosers.size {
    budget.spend(states.size * @choosers[at].choices.size * (list_work + 16 * @capacities.size))
    if not @tangle.is_empty() { ledger = @next_ledger(ledger, states, at, edit budget) }
    var next = @successors(states, at, ledger, prices, cutoff)

    // A linked part's drop doesn't rule out carrying it, so bounds often tie, and they all do if
    // nothing has a cost. The states with the most room then go first, and rule out the others.
    if not @tangle.is_empty() { next.sort_with((a, b) => a.room > b.room) }
    next.sort_by(state => state.bound)
    states.clear()

    // A state is only compared with those that have the same debts.
    var by_debts = List.filled(ledger.debts.size, List<Outlook>())
    for state in take next {
      outlook = @outlook(state)
      edit outlooks = by_debts[state.debts]
      rival = outlooks.find_last_where(other => is_as_good(other, outlook))
      budget.spend(outlooks.size - (rival else 0))
      if rival is not none { continue }
      if states.size == width {
        is_exhaustive = false
        break
      }

      states.push(state)
      outlooks.push(outlook)
    }

    layers.push(states.map(state => state.origin))
  }

  best = states.find_min_by(state => state.cost)
  solution =
    best.map(last => Solution { cost: states[last].cost, picks: @trace_back(layers, last) })
  if is_exhaustive {
    return Sweep { solution, floor: solution?.cost else ceiling, is_exhaustive }
  }

  bound = prices.bound(prices.rests(@tangle, 0, Debts {}), 0, @capacities)
  Sweep {
    solution,
    floor: min(ceiling, max(@remaining[0].least_cost, bound.ceil().to_int() else 0)),
    is_exhaustive,
  }
}

// Works out the debts that can follow from those of these states, once one more chooser is decided.
fn Knapsack.next_ledger(
  self,
  ledger: Ledger,
  states: [State],
  at: Size,
  edit budget: Budget,
) -> Ledger {
  var next = Ledger { onward: List.filled(ledger.debts.size, [none, none]) }
  for position in Set.of(states.map(state => state.debts)) {
    debts = ledger.debts.key_at(position)
    for side in Side.all {
      budget.spend(@tangle.step_work(debts, at))
      owed = @tangle.after(copy debts, at, side) else continue
      next.debts.add(owed)
      next.onward[position][Int(side)] = Size(next.debts.position(owed) else panic("it was added"))
    }
  }

  next
}

// Tries each choice of one chooser in each state, and keeps the results that might still succeed.
fn Knapsack.successors(
  self,
  states: [State],
  at: Size,
  ledger: Ledger,
  prices: Prices,
  cutoff: i128,
) -> List<State> {
  rest = @remaining[at + 1]
  rests = ledger.debts.map(debts => prices.rests(@tangle, at + 1, debts))
  var next = List<State>(), room = List.filled(@capacities.size, i128(0))
  for parent, state in states {
    for pick, choice in @choosers[at].choices {
      debts = ledger.onward[state.debts][Int(choice.side)] else continue
      cost = state.cost + choice.cost
      if cost + rest.least_cost >= cutoff { continue }

      // Forgetting room that the rest can't use makes more states alike.
      for row, edit left in room {
        left = min(state.room[row] - choice.shares[row], rest.most_shares[row])
      }

      if not is_within(rest.least_shares, room) { continue }
      bound = prices.bound(rests[debts], cost, room)
      if bound > F64(cutoff - 1) { continue }
      next.push(State { cost, bound, room: copy room, origin: Origin { parent, pick }, debts })
    }
  }

  next
}

fn Knapsack.outlook(self, state: State) -> Outlook {
  var room = state.room
  for pair in @twins {
    if room[pair.first..][..pair.size] <= room[pair.second..][..pair.size] { continue }
    for row in 0..pair.size { room.swap(pair.first + row, pair.second + row) }
  }

  Outlook { cost: state.cost, room }
}

fn is_as_good(a: Outlook, b: Outlook) -> Bool { a.cost <= b.cost and is_within(b.room, a.room) }

fn Knapsack.trace_back(self, layers: [List<Origin>], last: Size) -> List<Size> {
  var picks = List.filled(@choosers.size, Size(0)), state = last
  for at, chooser in reverse @choosers {
    origin = layers[at][state]
    picks[chooser.position] = chooser.choice_positions[origin.pick]
    state = origin.parent
  }

  picks
}
