import random
import ../model/content { Content }
import ../model/items { Item, Part }
import ../model/limits { Container, Limit }
import ../model/merges { Merge }
import ./choices { take_or_leave }
import ./drafts { Job }
import ./links { GroupLink }
import ./menus { menus_for }
import ./routes { Route }
import ./weights { Weights }

const plenty = Budget { left: Int.max_value() }
const no_ceiling: i128 = 1_000_000

fn solve(choosers: [List<Choice>], capacities: [i128], ceiling: i128 = no_ceiling) -> Solution? {
  var budget = plenty
  sweep = (try Knapsack.of(choosers, capacities, edit budget)).sweep(100_000, ceiling, edit budget)
  expect sweep.is_exhaustive
  sweep.solution
}

// Checks that a solution's picks cost what it says, fit the capacities and honor the links.
fn check_picks(
  solution: Solution,
  choosers: [List<Choice>],
  capacities: [i128],
  links: Links = Links {},
) {
  picked = List.filled_by(choosers.size, at => choosers[at][solution.picks[at]])
  expect picked.sum(choice => choice.cost) == solution.cost
  for row, capacity in capacities { expect picked.sum(choice => choice.shares[row]) <= capacity }
  expect honors(picked.map(choice => choice.side), links)
}

test "two small items are taken over the one that's worth the most" {
  choosers = [take_or_leave(6, 7), take_or_leave(5, 5), take_or_leave(5, 5)]
  expect solve(choosers, [10]) == Solution { cost: 7, picks: [1, 0, 0] }
  expect solve(choosers, [10], ceiling: 8) is not none
  expect solve(choosers, [10], ceiling: 7) is none
}

test "no choosers fit any capacity that isn't negative, and an empty chooser fits none" {
  expect solve([], [0]) == Solution { cost: 0, picks: [] }
  expect solve([], [-1]) is none
  expect solve([List<Choice>()], [5]) is none
}

fn least_cost_by_trying_all(choosers: [List<Choice>], room: [i128]) -> i128? {
  chooser = choosers.first() else return if room.all(left => left >= 0) { 0 } else { none }
  costs = chooser.filter_map(choice => {
    left = List.filled_by(room.size, row => room[row] - choice.shares[row])
    least_cost_by_trying_all(choosers[1..], left).map(cost => cost + choice.cost)
  })

  costs.min()
}

test "it agrees with trying every combination" (seed: u64) {
  var rng = random.new(seed)
  capacities = List.filled_by(rng.below(4), _ => i128(rng.below(30) - 4))
  choosers = List.filled_by(rng.below(8), _ => List.filled_by(1 + rng.below(4), _ => Choice {
    cost: rng.below(20),
    shares: capacities.map(_ => i128(rng.below(12) - 3)),
  }))

  solution = solve(choosers, capacities)
  expect solution?.cost == least_cost_by_trying_all(choosers, capacities)
  if solution is some(found) { check_picks(found, choosers, capacities) }
}

test "a narrow sweep says that it wasn't exhaustive whenever it misses the best" (seed: u64) {
  var rng = random.new(seed)
  choosers = List.filled_by(10, _ => take_or_leave(1 + rng.below(50), 1 + rng.below(50)))
  var budget = plenty
  knapsack = Knapsack.of(choosers, [100], edit budget) else panic("no chooser is empty")
  sweep = knapsack.sweep(1, no_ceiling, edit budget)
  expect not sweep.is_exhaustive
    or sweep.solution?.cost == least_cost_by_trying_all(choosers, [100])
}

// Mixing two choices in the right ratio is the best, and rounding that costs one choice at most.
test "the narrowest sweep comes within one choice of the best if the choosers are alike" (
  seed: u64,
) {
  var rng = random.new(seed), budget = plenty
  chooser = List.filled_by(3, _ => Choice { cost: rng.below(9), shares: [rng.below(9), 0] })
  choosers = List.filled(60, chooser)
  capacities: List<i128> = [rng.below(8 * choosers.size), 0]
  least = least_cost_by_table(choosers, capacities) else return
  knapsack = Knapsack.of(choosers, capacities, edit budget) else panic("no chooser is empty")
  found = knapsack.sweep(1, no_ceiling, edit budget).solution
  expect found is some(solution)
    and solution.cost <= least + largest(chooser.map(choice => choice.cost))
}

// Fills in the least cost for every amount that could be used of two small capacities.
fn least_cost_by_table(choosers: [List<Choice>], capacities: [i128]) -> i128? {
  var costs = Map.of_pairs([((i128(0), i128(0)), i128(0))])
  for chooser in choosers {
    var next = Map<(i128, i128), i128>()
    for (first, second), cost in costs {
      for choice in chooser {
        used = (first + choice.shares[0], second + choice.shares[1])
        if used.0 > capacities[0] or used.1 > capacities[1] { continue }
        edit least = next.get_or_insert(used, cost + choice.cost)
        least = min(least, cost + choice.cost)
      }
    }

    costs = next
  }

  costs.values().min()
}

// With large units, a cost's last digits are lost in a float, and the bounds have to allow for
// that.
test "it agrees with a table on thirty choosers, in any units" (seed: u64, is_large: Bool) {
  var rng = random.new(seed)
  unit: i128 = if is_large { 1_000_000_000_000_000_003 } else { 1 }
  capacities = List.filled_by(2, _ => unit * (10 + rng.below(25)))
  choosers = List.filled_by(30, _ => List.filled_by(3, _ => Choice {
    cost: unit * rng.below(6) + rng.below(3),
    shares: capacities.map(_ => unit * rng.below(3)),
  }))

  expect solve(choosers, capacities, i128.max_value())?.cost
    == least_cost_by_table(choosers, capacities)
}

// The first row never binds, and nor does the middle one of each bin's three.
const three_bins = [
  Twins { first: 1, second: 4, size: 3 },
  Twins { first: 1, second: 7, size: 3 },
  Twins { first: 4, second: 7, size: 3 },
]

fn any_bin_or_leave(weight: i128, bulk: i128, cost_to_leave: i128) -> List<Choice> {
  nothing = List.filled(10, i128(0))
  packed = List.filled_by(3, bin => {
    var shares = nothing
    shares[1 + 3 * bin] = weight
    shares[3 + 3 * bin] = bulk
    Choice { cost: 0, shares }
  })

  packed + [Choice { cost: cost_to_leave, shares: nothing }]
}

test "twins trade all of their room or none of it, even once some rows are left out" {
  var budget = plenty
  choosers = List.filled(2, any_bin_or_leave(6, 6, 1))
  knapsack = Knapsack.of(choosers, List.filled(10, i128(9)), edit budget, three_bins)
    else panic("no chooser is empty")
  state = State {
    cost: 0,
    bound: 0.0,
    room: [9, 1, 8, 3, 7, 2],
    origin: Origin { parent: 0, pick: 0 },
  }

  expect knapsack.outlook(state).room == [7, 2, 8, 3, 9, 1]
}

test "it agrees with trying every combination when there are twins" (seed: u64) {
  var rng = random.new(seed), budget = plenty
  capacities = List.filled(10, i128(9))
  choosers = List.filled_by(7, _ => any_bin_or_leave(rng.below(9), rng.below(9), rng.below(20)))
  knapsack =
    Knapsack.of(choosers, capacities, edit budget, three_bins) else panic("no chooser is empty")
  expect knapsack.sweep(100_000, no_ceiling, edit budget).solution?.cost
    == least_cost_by_trying_all(choosers, capacities)
}

test "the twins that a menu declares really can trade places" {
  content = Content("file").with_number("bytes", 4)
  zip = Merge { name: "zip", host: [], guests: [], adds: ["bytes"], loss: 1 }
  limits = [
    Limit { name: "count", rule: :at_most_parts(2) },
    Limit { name: "size", rule: :each([:at_most("bytes", 9)]) },
  ]

  job = Job {
    item: Item { container: "mail", parts: List.filled(6, Part { name: "scan", content }) },
    containers: [Container { name: "mail", limits }],
    conversions: [],
    merges: [zip, Merge { ..zip, adds: [] }, zip],
    routes: List.filled(6, Frozen.of([Route { content }])),
  }

  var budget = plenty
  knapsacks = menus_for(job, 0, Weights { loss: 1 }, edit budget)
    .flat_map(menu => menu.branches.open[0].blocks.blocks.map(block => block.knapsack))
  expect knapsacks.sum(knapsack => knapsack.twins.size) == 2
  for knapsack in knapsacks {
    for pair in knapsack.twins {
      choices = knapsack.choosers[0].choices
      for choice in choices {
        var traded = copy choice
        for row in 0..pair.size { traded.shares.swap(pair.first + row, pair.second + row) }
        expect choices.has(traded)
      }
    }
  }
}

fn random_links(edit rng: random.Rng, part_count: Size) -> Links {
  var links = Links {}
  parts = List.filled_by(part_count, part => Size(part))
  odds = 2 + rng.below(3 * part_count + 1)
  for part in parts {
    needed = parts.filter(other => other != part and rng.below(odds) == 0)
    if not needed.is_empty() { links.needs[part] = needed }
  }

  for _ in 0..rng.below(4) {
    members = parts.filter(_ => rng.below(2) == 0)
    links.groups.push(GroupLink { least: rng.below(members.size + 1), members })
  }

  links
}

fn honors(sides: [Side], links: Links) -> Bool {
  links.needs.all((part, needed) => {
    sides[part] is :dropped or needed.all(other => sides[other] is :carried)
  })
    and links.groups.all(group => {
      group.members.count(member => sides[member] is :carried) >= group.least
    })
}

fn least_linked_cost(choosers: [List<Choice>], capacities: [i128], links: Links) -> i128? {
  costs = List.filled_by(1 << choosers.size, bits => bits).filter_map(bits => {
    sides = List.filled_by(choosers.size, at => Side.all[(bits >> at) % 2])
    if not honors(sides, links) { return none }
    one_sided =
      List.filled_by(choosers.size, at => choosers[at].filter(choice => choice.side == sides[at]))
    least_cost_by_trying_all(one_sided, capacities)
  })

  costs.min()
}

test "it agrees with trying every combination when there are links, in any units" {
  unit = each(i128(1), 1_000_000_000_000_000_003)
  var solved = 0
  for seed in 0..1000 {
    var rng = random.new(u64(seed)), budget = plenty
    capacities = List.filled_by(rng.below(3), _ => unit * rng.below(30))
    choosers = List.filled_by(rng.below(9), _ => {
      sides: List<Side> = [:carried, :carried, :dropped]
      sides.filter(_ => rng.below(8) > 0).map(side => Choice {
        cost: unit * rng.below(12) + rng.below(3),
        shares: capacities.map(_ => if side is :dropped { 0 } else { unit * (rng.below(10) - 1) }),
        side,
      })
    })

    links = random_links(edit rng, choosers.size)
    solution = Knapsack.of(choosers, capacities, edit budget, [], links)
      .map(knapsack => { knapsack.sweep(100_000, i128.max_value(), edit budget) })?.solution

    expect solution?.cost == least_linked_cost(choosers, capacities, links)
    found = solution else continue
    check_picks(found, choosers, capacities, links)
    solved += 1
  }

  expect solved > 500
}

// Sweeps more and more widely, as a search does. Returns the solution, and the number of blocks.
fn solve_in_blocks(
  choosers: [List<Choice>],
  capacities: [i128],
  links: Links,
) -> (Solution?, Size) {
  var budget = plenty, best: Solution? = none, width = 1
  whole = Knapsack.of(choosers, capacities, edit budget, [], links) else return (none, 0)
  var blocks = Blocks.of(whole, edit budget)
  loop {
    sweep = blocks.sweep(width, best?.cost else no_ceiling, edit budget)
    best = sweep.solution else best
    if sweep.is_exhaustive { return (best, blocks.blocks.size) }
    width *= 4
  }
}

// Each chooser vies for one of three rows, and often for a fourth that they share.
test "blocks agree with trying every combination, whether or not anything ties them together" {
  var split = 0
  for seed in 0..1500 {
    var rng = random.new(u64(seed))
    capacities = List.filled_by(3, _ => i128(rng.below(14))) + [i128(rng.below(40))]
    choosers = List.filled_by(4 + rng.below(5), at => {
      fixed = i128(rng.below(8) / 6)
      sides: List<Side> = [:carried, :carried, :dropped]
      sides.filter(_ => rng.below(8) > 0).map(side => {
        var shares: List<i128> = [fixed, 0, 0, 0]
        shares[at % 3] = if side is :dropped { 0 } else { rng.below(10) - 1 }
        shares[3] = shares[at % 3] + rng.below(8) / 7
        Choice { cost: rng.below(12), shares, side }
      })
    })

    links = if seed % 2 == 0 {
      Links {}
    } else {
      random_links(edit rng, 1 + rng.below(choosers.size))
    }

    (solution, block_count) = solve_in_blocks(choosers, capacities, links)
    expect solution?.cost == least_linked_cost(choosers, capacities, links)
    found = solution else continue
    check_picks(found, choosers, capacities, links)
    if block_count > 1 { split += 1 }
  }

  expect split > 50
}

test "bundles agree with a table, in any units and under any ceiling" (seed: u64, is_large: Bool) {
  var rng = random.new(seed)
  unit: i128 = if is_large { 1_000_000_000_000_000_003 } else { 1 }
  step = 1 + rng.below(4)
  capacities = List.filled_by(2, _ => unit * (10 + rng.below(40)))
  sorts = List.filled_by(1 + rng.below(3), _ => List.filled_by(1 + rng.below(4), _ => Choice {
    cost: step * (unit * rng.below(6) + rng.below(3)),
    shares: capacities.map(_ => unit * rng.below(3)),
  }))

  // Choosers are alike even if all of one's choices cost more.
  choosers = List.filled_by(30, _ => {
    extra = rng.below(3)
    sorts[rng.below(sorts.size)].map(choice => Choice { ..choice, cost: choice.cost + extra })
  })

  least = least_cost_by_table(choosers, capacities)
  expect solve(choosers, capacities, i128.max_value())?.cost == least
  cost = least else return
  expect solve(choosers, capacities, cost) is none

  found = solve(choosers, capacities, cost + 1) else panic("the least is below that")
  expect found.cost == cost
  check_picks(found, choosers, capacities)
}

test "bundles cost what their choosers would one by one, beside choosers that have links" {
  var bundled = 0
  for seed in 0..300 {
    var rng = random.new(u64(seed)), budget = plenty
    sorts = List.filled_by(6, _ => {
      share = i128(1 + rng.below(9))
      List.filled(1, Choice { cost: rng.below(4), shares: [share] })
        + [Choice { cost: rng.below(12), shares: [0], side: :dropped }]
    })

    choosers = sorts + List.filled(30, sorts[0])
    links = random_links(edit rng, sorts.size)
    capacities = [i128(rng.below(100))]
    knapsack = Knapsack.of(choosers, capacities, edit budget, [], links) else continue
    terms = knapsack.terms(no_ceiling, edit budget) else continue
    batches = knapsack.batches(100_000, terms, edit budget) else continue
    solution = knapsack.decide_in_bundles(batches, 100_000, no_ceiling, edit budget).solution
    expect solution?.cost == knapsack.decide_singly(100_000, terms, edit budget).solution?.cost

    found = solution else continue
    check_picks(found, choosers, capacities, links)
    bundled += 1
  }

  expect bundled > 200
}
