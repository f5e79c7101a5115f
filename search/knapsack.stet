// Picks one choice for each chooser, at the least total cost, so that the choices' shares fit in
// several capacities at once. This is the multiple-choice, multidimensional knapsack problem. A
// chooser stands for a part, a dial or a bundle. The picks also have to honor some links, whose
// parts are the choosers here.

part blocks, bundles

import graph { UnionFind }
import ./budget { Budget, list_work }
import ./links { Links, Side, loops_of }
import ./prices { Prices }
import ./tangles { Debts, Tangle }

// A sweep with links seldom has to be this wide.
const crowded_width = 1024

// Narrower sweeps take less work than bundling would.
const bundled_width = 64

// There is one share for each capacity. Shares and capacities may be negative, but a cost may not.
pub data Choice { cost: i128, shares: List<i128>, side: Side = :carried }

// `picks` has the position of a choice for each chooser.
pub data Solution { cost: i128, picks: List<Size> }

// If a sweep was exhaustive, there's no solution below its own, or below its ceiling if it has
// none, and that's its `floor`. There's none below the floor in any case.
pub data Sweep { solution: Solution?, floor: i128, is_exhaustive: Bool }

// Two runs of `size` capacities that can trade places, as those of two identical zips can. Whatever
// choice a chooser has for one run, it has for the other at the same cost.
pub data Twins { first: Size, second: Size, size: Size }

// The least and the most that some choosers can add up to.
type Range { least_cost: i128, least_shares: List<i128>, most_shares: List<i128> }

// The choices of one chooser that are worth trying, and where each of them was.
type Chooser { position: Size, choices: List<Choice>, choice_positions: List<Size> }

// `remaining[i]` covers the choosers from i on. The tangle numbers them in the same order, and the
// links by their positions.
pub type Knapsack {
  choosers: List<Chooser>,
  capacities: List<i128>,
  remaining: List<Range>,
  twins: List<Twins>,
  links: Links,
  tangle: Tangle,
}

// What a sweep goes by. Every solution that's below `ceiling` is below `cutoff` too.
type Terms { ceiling: i128, cutoff: i128, prices: Prices }

// The pick that led to a state, and the state in the layer before that it was made from.
type Origin { parent: Size, pick: Size }

// Where things stand after a choice from each of the first few choosers. No solution that goes on
// from here costs less than `bound`. Many states have the same debts, so `debts` is a position
// among those of its layer.
type State { cost: i128, bound: F64, room: List<i128>, origin: Origin, debts: Size = 0 }

// The debts of one layer's states. For each of those in the layer before, `onward` has the ones
// that each side leads to, if it breaks no link.
type Ledger { debts: Set<Debts> = Set(), onward: List<[Size?; 2]> = [] }

// What states are compared by. Each pair of twins has its room in order, so that states which only
// differ in which twin holds what are alike.
type Outlook { cost: i128, room: List<i128> }

// Returns none if a chooser has no choices, or if it's plain that the links can't be honored.
pub fn Knapsack.of(
  choosers: [List<Choice>],
  capacities: [i128],
  edit budget: Budget,
  twins: [Twins] = [],
  links: Links = Links {},
) -> Knapsack? {
  if choosers.any(chooser => chooser.is_empty()) { return none }

  budget.spend(4 * links.count() * list_work)
  var sides = if links.count() == 0 {
    List<Side?>.filled(choosers.size, none)
  } else {
    only_sides(choosers, capacities, links)
  }

  open = try links.settle(edit sides)
  linked = open.parts()

  // A capacity that can't be exceeded would only keep choices from being ruled out.
  var binding = List<Size>()
  for row, capacity in capacities {
    most = choosers.sum(chooser => largest(chooser.map(choice => choice.shares[row])))
    if most > capacity { binding.push(row) }
  }

  trimmed = List.filled_by(choosers.size, position => {
    Chooser.of(
      position,
      choosers[position],
      binding,
      sides[position],
      linked.has(position),
      edit budget,
    )
  })

  Knapsack.arranged(
    trimmed,
    binding.map(row => capacities[row]),
    twins.map(pair => pair.among(binding)),
    open,
  )
}

fn Knapsack.arranged(
  take choosers: List<Chooser>,
  capacities: [i128],
  twins: [Twins],
  links: Links,
) -> Knapsack {
  ordered = in_order(choosers, capacities.size, twins, links)
  Knapsack {
    tangle: tangle_for(ordered, links),
    remaining: remaining_ranges(ordered, capacities.size),
    choosers: ordered,
    capacities,
    twins,
    links,
  }
}

// Returns the side of each chooser that has just one. A choice doesn't count if it's too large even
// when the other choosers take the least that they can, and the choosers in a loop can only be
// carried if they fit together.
fn only_sides(choosers: [List<Choice>], capacities: [i128], links: Links) -> List<Side?> {
  least = choosers.map(chooser => least_shares(chooser))
  spare = List.filled_by(capacities.size, row => capacities[row] - least.sum(shares => shares[row]))
  loops = loops_of(choosers.size, at => copy links.needs_of(at))
  var left = List.filled(loops.count, spare)
  for at, chooser in choosers {
    carrying = chooser.filter(choice => choice.side is :carried)
    if carrying.is_empty() { continue }
    for row, share in least_shares(carrying) {
      left[loops.labels[at]][row] -= share - least[at][row]
    }
  }

  List.filled_by(choosers.size, at => {
    room = List.filled_by(capacities.size, row => spare[row] + least[at][row])
    loop_fits = left[loops.labels[at]].all(amount => amount >= 0)
    fitting = choosers[at].filter(
      choice => is_within(choice.shares, room) and (loop_fits or choice.side is :dropped)
    )

    // If none fits there's no solution, and the sweep will say so.
    side = (fitting.first() else choosers[at][0]).side
    if fitting.all(choice => choice.side == side) { some(side) } else { none }
  })
}

fn least_shares(choices: [Choice]) -> List<i128> {
  List.filled_by(choices[0].shares.size, row => smallest(choices.map(choice => choice.shares[row])))
}

fn tangle_for(choosers: [Chooser], links: Links) -> Tangle {
  if links.count() == 0 { return Tangle {} }
  order = Set.of(choosers.map(chooser => chooser.position))
  Tangle.of(links.among(order, links.groups), choosers.size)
}

// Returns where the twins are once just the given rows are kept.
fn Twins.among(self, rows: [Size]) -> Twins {
  Twins {
    first: rows.count(row => row < @first),
    second: rows.count(row => row < @second),
    size: rows.count(row => @first <= row < @first + @size),
  }
}

// Keeps just the given rows, and the given side if there is one. It leaves out a choice if another
// costs no more, has no larger share, and is the same to the links.
fn Chooser.of(
  position: Size,
  all: [Choice],
  rows: [Size],
  side: Side?,
  is_linked: Bool,
  edit budget: Budget,
) -> Chooser {
  shares = all.map(choice => rows.map(row => choice.shares[row]))
  var kept = List<Size>(), drops = List<Size>()
  for at in List.filled_by(all.size, at => Size(at)).sorted_by(at => all[at].cost) {
    if side is some(only) and all[at].side != only { continue }
    budget.spend(list_work + kept.size)

    if is_linked and all[at].side is :dropped {
      drops.push(at)
      continue
    }

    if kept.any(other => is_within(shares[other], shares[at])) { continue }
    kept.retain(other => all[other].cost < all[at].cost or not is_within(shares[at], shares[other]))
    kept.push(at)
  }

  kept.append(drops)
  choices = kept.map(at => Choice { cost: all[at].cost, shares: shares[at], side: all[at].side })
  Chooser { position, choices, choice_positions: kept }
}

fn Chooser.costs(self) -> List<i128> { @choices.map(choice => choice.cost) }
fn Chooser.shares(self, row: Size) -> List<i128> { @choices.map(choice => choice.shares[row]) }
fn Chooser.spread(self, row: Size) -> F64 { F64(largest(@shares(row)) - smallest(@shares(row))) }

// Deciding the large things first rules out more states early, and leaves small ones to fill gaps.
// But linked choosers go together. So do those that vie for a narrow row, unless there are twins to
// pack, which gain the most from large things first.
fn in_order(
  take choosers: List<Chooser>,
  row_count: Size,
  twins: [Twins],
  links: Links,
) -> List<Chooser> {
  totals = List.filled_by(row_count, row => max(1.0, choosers.sum(chooser => chooser.spread(row))))
  narrow = if twins.is_empty() { rows_in_turn(choosers, row_count) } else { [] }
  choosers.sort_by(chooser => (chooser.turn(narrow), -chooser.bulk(totals)))
  tangle = tangle_for(choosers, links)
  if tangle.is_empty() { return choosers }

  turns = choosers.map(chooser => chooser.turn(narrow))
  tangle.walk(turns, choosers.map(chooser => chooser.bulk(totals))).map(at => choosers[at])
}

// Returns the rows that at most half of the choosers vie for, from narrowest to widest. Once all of
// a row's choosers are decided, states no longer differ by it. If such rows were all open at once,
// as with a limit for each kind of part, their states would multiply.
fn narrow_rows(choosers: [Chooser], row_count: Size) -> List<Size> {
  counts = List.filled_by(row_count, row => choosers.count(chooser => chooser.vies_for(row)))
  most = choosers.count(chooser => chooser.choices.size > 1) / 2
  List
    .filled_by(row_count, row => Size(row))
    .filter(row => counts[row] <= most)
    .sorted_by(row => counts[row])
}

// Returns the narrow rows, or none if they'd make too few turns to be worth giving up the order of
// size for.
fn rows_in_turn(choosers: [Chooser], row_count: Size) -> List<Size> {
  narrow = narrow_rows(choosers, row_count)
  var turns = Set<Size>()
  for chooser in choosers {
    if chooser.choices.size > 1 { turns.add(chooser.turn(narrow)) }
  }

  if turns.size < 3 { [] } else { narrow }
}

fn Chooser.vies_for(self, row: Size) -> Bool {
  @choices.any(choice => choice.shares[row] != @choices[0].shares[row])
}

// Returns the position of the first of these rows that it vies for. If there's none, it goes last.
fn Chooser.turn(self, narrow: [Size]) -> Size {
  narrow.find_where(row => @vies_for(row)) else narrow.size
}

fn Chooser.bulk(self, totals: [F64]) -> F64 {
  List.filled_by(totals.size, row => @spread(row) / totals[row]).sum()
}

fn remaining_ranges(choosers: [Chooser], row_count: Size) -> List<Range> {
  zeros = List.filled(row_count, i128(0))
  var range = Range { least_cost: 0, least_shares: zeros, most_shares: zeros }
  var ranges: List<Range> = [range]
  for chooser in reverse choosers {
    range.least_cost += smallest(chooser.costs())
    for row in 0..row_count {
      shares = chooser.shares(row)
      range.least_shares[row] += smallest(shares)
      range.most_shares[row] += largest(shares)
    }

    ranges.push(range)
  }

  ranges.reversed()
}

// Looks for the cheapest solution that costs less than `ceiling`. It goes through the choosers in
// order, and carries forward the `width` most promising states that no other is as good as.
pub fn Knapsack.sweep(self, width: Size, ceiling: i128, edit budget: Budget) -> Sweep {
  sweep = @sweep_once(width, ceiling, edit budget)
  if sweep.is_exhaustive or @tangle.is_empty() or width < crowded_width { return sweep }

  // If many choosers are alike, there are countless solutions as good, and each has its own debts.
  // It can be far less work to show that none would be better even if there were no links.
  unlinked = Knapsack { ..self, links: Links {}, tangle: Tangle {} }
  check = unlinked.sweep_once(width, sweep.solution?.cost else ceiling, edit budget)
  if not check.is_exhaustive or check.solution is not none { return sweep }
  Sweep { ..check, solution: sweep.solution }
}

fn Knapsack.sweep_once(self, width: Size, ceiling: i128, edit budget: Budget) -> Sweep {
  terms = @terms(ceiling, edit budget) else return Sweep.fruitless(ceiling)

  // Bundles would hide which twins can trade places.
  if width >= bundled_width
      and @twins.is_empty()
      and @batches(terms, edit budget) is some(batches) {
    return @sweep_bundles(batches, width, ceiling, edit budget)
  }

  @sweep_choosers(width, terms, edit budget)
}

fn Sweep.fruitless(ceiling: i128) -> Sweep {
  Sweep { solution: none, floor: ceiling, is_exhaustive: true }
}

// Returns none if it's plain that there's no solution below the ceiling.
fn Knapsack.terms(self, ceiling: i128, edit budget: Budget) -> Terms? {
  all = @remaining[0]
  if all.least_cost >= ceiling or not is_within(all.least_shares, @capacities) { return none }

  // Once the bound passes what the dearest choices cost, it has shown that nothing fits. And if
  // costs only go up in steps, a better solution has to be a whole step better.
  var step: i128 = 0
  for chooser in @choosers {
    for choice in chooser.choices {
      step = common_divisor(step, (choice.cost - chooser.choices[0].cost).abs())
    }
  }

  dearest = min(ceiling - 1, @choosers.sum(chooser => largest(chooser.costs())))
  cutoff = dearest - (dearest - all.least_cost) % max(step, 1) + 1
  choices = @choosers.map(chooser => chooser.choices)
  Terms { ceiling, cutoff, prices: Prices.find(choices, @capacities, cutoff, @tangle, edit budget) }
}

fn common_divisor(take a: i128, take b: i128) -> i128 {
  while b != 0 { (a, b) = (b, a % b) }
  a
}

fn Knapsack.sweep_choosers(self, width: Size, terms: Terms, edit budget: Budget) -> Sweep {
  Terms { ceiling, cutoff, prices } = terms
  start = State { cost: 0, bound: 0.0, room: @capacities, origin: Origin { parent: 0, pick: 0 } }
  var states: List<State> = [start], layers = List<List<Origin>>(), is_exhaustive = true

  // If there are no links, this ledger does for every layer.
  var ledger = Ledger { debts: Set.of([Debts {}]), onward: [[0, 0]] }
  for at in 0..@choosers.size {
    budget.spend(states.size * @choosers[at].choices.size * (list_work + 16 * @capacities.size))
    if not @tangle.is_empty() { ledger = @next_ledger(ledger, states, at, edit budget) }
    var next = @successors(states, at, ledger, prices, cutoff)

    // A linked part's drop doesn't rule out carrying it, so bounds often tie, and they all do if
    // nothing has a cost. The states with the most room then go first, and rule out the others.
    if not @tangle.is_empty() { next.sort_with((a, b) => a.room > b.room) }
    next.sort_by(state => state.bound)
    states.clear()

    // A state is only compared with those that have the same debts.
    var by_debts = List.filled(ledger.debts.size, List<Outlook>())
    for state in take next {
      outlook = @outlook(state)
      edit outlooks = by_debts[state.debts]
      rival = outlooks.find_last_where(other => is_as_good(other, outlook))
      budget.spend(outlooks.size - (rival else 0))
      if rival is not none { continue }
      if states.size == width {
        is_exhaustive = false
        break
      }

      states.push(state)
      outlooks.push(outlook)
    }

    layers.push(states.map(state => state.origin))
  }

  best = states.find_min_by(state => state.cost)
  solution =
    best.map(last => Solution { cost: states[last].cost, picks: @trace_back(layers, last) })
  if is_exhaustive {
    return Sweep { solution, floor: solution?.cost else ceiling, is_exhaustive }
  }

  bound = prices.bound(prices.rests(@tangle, 0, Debts {}), 0, @capacities)
  Sweep {
    solution,
    floor: min(ceiling, max(@remaining[0].least_cost, bound.ceil().to_int() else 0)),
    is_exhaustive,
  }
}

// Works out the debts that can follow from those of these states, once one more chooser is decided.
fn Knapsack.next_ledger(
  self,
  ledger: Ledger,
  states: [State],
  at: Size,
  edit budget: Budget,
) -> Ledger {
  var next = Ledger { onward: List.filled(ledger.debts.size, [none, none]) }
  for position in Set.of(states.map(state => state.debts)) {
    debts = ledger.debts.key_at(position)
    for side in Side.all {
      budget.spend(@tangle.step_work(debts, at))
      owed = @tangle.after(copy debts, at, side) else continue
      next.debts.add(owed)
      next.onward[position][Int(side)] = Size(next.debts.position(owed) else panic("it was added"))
    }
  }

  next
}

// Tries each choice of one chooser in each state, and keeps the results that might still succeed.
fn Knapsack.successors(
  self,
  states: [State],
  at: Size,
  ledger: Ledger,
  prices: Prices,
  cutoff: i128,
) -> List<State> {
  rest = @remaining[at + 1]
  rests = ledger.debts.map(debts => prices.rests(@tangle, at + 1, debts))
  var next = List<State>(), room = List.filled(@capacities.size, i128(0))
  for parent, state in states {
    for pick, choice in @choosers[at].choices {
      debts = ledger.onward[state.debts][Int(choice.side)] else continue
      cost = state.cost + choice.cost
      if cost + rest.least_cost >= cutoff { continue }

      // Forgetting room that the rest can't use makes more states alike.
      for row, edit left in room {
        left = min(state.room[row] - choice.shares[row], rest.most_shares[row])
      }

      if not is_within(rest.least_shares, room) { continue }
      bound = prices.bound(rests[debts], cost, room)
      if bound > F64(cutoff - 1) { continue }
      next.push(State { cost, bound, room: copy room, origin: Origin { parent, pick }, debts })
    }
  }

  next
}

fn Knapsack.outlook(self, state: State) -> Outlook {
  var room = state.room
  for pair in @twins {
    if room[pair.first..][..pair.size] <= room[pair.second..][..pair.size] { continue }
    for row in 0..pair.size { room.swap(pair.first + row, pair.second + row) }
  }

  Outlook { cost: state.cost, room }
}

fn is_as_good(a: Outlook, b: Outlook) -> Bool { a.cost <= b.cost and is_within(b.room, a.room) }

fn Knapsack.trace_back(self, layers: [List<Origin>], last: Size) -> List<Size> {
  var picks = List.filled(@choosers.size, Size(0)), state = last
  for at, chooser in reverse @choosers {
    origin = layers[at][state]
    picks[chooser.position] = chooser.choice_positions[origin.pick]
    state = origin.parent
  }

  picks
}

fn is_within(amounts: [i128], bounds: [i128]) -> Bool {
  for row, amount in amounts {
    if amount > bounds[row] { return false }
  }

  true
}

fn smallest(amounts: [i128]) -> i128 { amounts.min() else panic("no chooser is empty") }
fn largest(amounts: [i128]) -> i128 { amounts.max() else panic("no chooser is empty") }
