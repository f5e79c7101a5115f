// The heart of a sweep. It decides the choosers one after another, and each has a layer of the
// states that the choices so far can lead to.

part of knapsack

// The pick that led to a state, and the state in the layer before that it was made from.
type Origin { parent: Size, pick: Size }

// Where things stand after a choice from each of the first few choosers. No solution that goes on
// from here costs less than `bound`. Many states have the same debts, so `debts` is a position
// among those of its layer.
type State { cost: i128, bound: F64, room: List<i128>, origin: Origin, debts: Size = 0 }

// The debts of one layer's states. For each of those in the layer before, `onward` has the ones
// that each side leads to, if it breaks no link.
type Ledger { debts: Set<Debts> = Set(), onward: List<[Size?; 2]> = [] }

// What states are compared by. Each pair of twins has its room in order, so that states which only
// differ in which twin holds what are alike.
type Outlook { cost: i128, room: List<i128> }

// Each layer keeps the `width` most promising states that no other is as good as.
fn Knapsack.decide_singly(self, width: Size, terms: Terms, edit budget: Budget) -> Sweep {
  Terms { ceiling, cutoff, prices } = terms
  start = State { cost: 0, bound: 0.0, room: @capacities, origin: Origin { parent: 0, pick: 0 } }
  var states: List<State> = [start], layers = List<List<Origin>>(), is_exhaustive = true

  // If there are no links, this ledger does for every layer.
  var ledger = Ledger { debts: Set.of([Debts {}]), onward: [[0, 0]] }
  for at in 0..@choosers.size {
    budget.spend(states.size * @choosers[at].choices.size * choice_work(@capacities.size))
    if not @tangle.is_empty() { ledger = @next_ledger(ledger, states, at, edit budget) }
    var next = @successors(states, at, ledger, prices, cutoff)

    // A linked part's drop doesn't rule out carrying it, so bounds often tie, and they all do if
    // nothing has a cost. The states with the most room then go first, and rule out the others.
    if not @tangle.is_empty() { next.sort_with((a, b) => a.room > b.room) }
    next.sort_by(state => state.bound)
    states.clear()

    // A state is only compared with those that have the same debts.
    var by_debts = List.filled(ledger.debts.size, List<Outlook>())
    for state in take next {
      outlook = @outlook(state)
      edit outlooks = by_debts[state.debts]
      rival = outlooks.find_last_where(other => is_as_good(other, outlook))
      budget.spend(outlooks.size - (rival else 0))
      if rival is not none { continue }
      if states.size == width {
        is_exhaustive = false
        break
      }

      states.push(state)
      outlooks.push(outlook)
    }

    layers.push(states.map(state => state.origin))
  }

  best = states.find_min_by(state => state.cost)
  solution =
    best.map(last => Solution { cost: states[last].cost, picks: @trace_back(layers, last) })
  if is_exhaustive { return Sweep.exhaustive(solution, ceiling) }

  bound = prices.bound(prices.rests(@tangle, 0, Debts {}), 0, @capacities)
  Sweep {
    solution,
    floor: min(ceiling, max(@remaining[0].least_cost, bound.ceil().to_int() else 0)),
    is_exhaustive,
  }
}

// Works out the debts that can follow from those of these states, once one more chooser is decided.
fn Knapsack.next_ledger(
  self,
  ledger: Ledger,
  states: [State],
  at: Size,
  edit budget: Budget,
) -> Ledger {
  var next = Ledger { onward: List.filled(ledger.debts.size, [none, none]) }
  for position in Set.of(states.map(state => state.debts)) {
    debts = ledger.debts.key_at(position)
    for side in Side.all {
      budget.spend(@tangle.step_work(debts, at))
      owed = @tangle.after(copy debts, at, side) else continue
      next.debts.add(owed)
      next.onward[position][Int(side)] = Size(next.debts.position(owed) else panic("it was added"))
    }
  }

  next
}

// Tries each choice of one chooser in each state, and keeps the results that might still succeed.
fn Knapsack.successors(
  self,
  states: [State],
  at: Size,
  ledger: Ledger,
  prices: Prices,
  cutoff: i128,
) -> List<State> {
  rest = @remaining[at + 1]
  rests = ledger.debts.map(debts => prices.rests(@tangle, at + 1, debts))
  var next = List<State>(), room = List.filled(@capacities.size, i128(0))
  for parent, state in states {
    for pick, choice in @choosers[at].choices {
      debts = ledger.onward[state.debts][Int(choice.side)] else continue
      cost = state.cost + choice.cost
      if cost + rest.least_cost >= cutoff { continue }

      // Forgetting room that the rest can't use makes more states alike.
      for row, edit left in room {
        left = min(state.room[row] - choice.shares[row], rest.most_shares[row])
      }

      if not is_within(rest.least_shares, room) { continue }
      bound = prices.bound(rests[debts], cost, room)
      if bound > F64(cutoff - 1) { continue }
      next.push(State { cost, bound, room: copy room, origin: Origin { parent, pick }, debts })
    }
  }

  next
}

fn Knapsack.outlook(self, state: State) -> Outlook {
  var room = state.room
  for pair in @twins { pair.put_in_order(edit room) }
  Outlook { cost: state.cost, room }
}

fn is_as_good(a: Outlook, b: Outlook) -> Bool { a.cost <= b.cost and is_within(b.room, a.room) }

fn Knapsack.trace_back(self, layers: [List<Origin>], last: Size) -> List<Size> {
  var picks = List.filled(@choosers.size, Size(0)), state = last
  for at, chooser in reverse @choosers {
    origin = layers[at][state]
    picks[chooser.position] = chooser.choice_positions[origin.pick]
    state = origin.parent
  }

  picks
}
