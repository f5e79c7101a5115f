// If many choosers are alike, any mix of their choices looks as good as any other until the very
// end, and a sweep has to carry them all. So a wide sweep decides such choosers in bundles, each of
// which takes one choice. Choosers count as alike if they are once their hopeless choices are left
// out.

part of knapsack

// Narrower sweeps take less work than bundling would.
const bundled_width = 64

// Returns the choosers in batches that are alike, or none if they aren't worth bundling, as when
// that wouldn't halve their number. A linked chooser is in a batch by itself.
fn Knapsack.batches(self, width: Size, terms: Terms, edit budget: Budget) -> List<List<Chooser>>? {
  if not @shortcuts.bundles or width < bundled_width { return none }

  leeway = terms.prices.leeway(@tangle, @capacities, terms.cutoff)
  linked = @links.parts()
  if 2 * linked.size > @choosers.size { return none }

  var alike = Map<List<i128>, List<Chooser>>(), batches = List<List<Chooser>>()
  for chooser in @choosers {
    budget.spend(2 * chooser.choices.size * choice_work(@capacities.size))
    if linked.has(chooser.position) {
      batches.push([chooser])
    } else {
      hopeful = chooser.only(terms.prices.hopeful(chooser.choices, leeway))
      alike.get_or_insert(hopeful.differences(), []).push(hopeful)
    }
  }

  batches.append(alike.values())
  if 2 * batches.sum(batch => bundle_sizes(batch).size) > @choosers.size { none } else { batches }
}

// Makes a smaller knapsack, which has a chooser for each bundle, and decides those singly.
fn Knapsack.decide_in_bundles(
  self,
  batches: [List<Chooser>],
  width: Size,
  ceiling: i128,
  edit budget: Budget,
) -> Sweep {
  var bundles = List<List<Choice>>(), leaders = Set<Size>()
  for batch in batches {
    var start = 0
    for size in bundle_sizes(batch) {
      bundles.push(summed(batch[start..][..size]))
      leaders.add(batch[start].position)
      start += size
    }
  }

  links = @links.among(leaders, @links.groups)
  bundled = Knapsack.of(bundles, @capacities, edit budget, [], links)
    else return Sweep.exhaustive(none, ceiling)
  terms = bundled.terms(ceiling, edit budget) else return Sweep.exhaustive(none, ceiling)
  sweep = bundled.decide_singly(width, terms, edit budget)
  solution = sweep.solution.map(found => Solution {
    cost: found.cost,
    picks: unbundled(batches, found.picks),
  })

  Sweep { ..sweep, solution }
}

fn Chooser.only(self, kept: [Size]) -> Chooser {
  Chooser {
    position: @position,
    choices: kept.map(at => @choices[at]),
    choice_positions: kept.map(at => @choice_positions[at]),
  }
}

// Returns how each choice differs from the first.
fn Chooser.differences(self) -> List<i128> {
  var differences = List<i128>()
  for choice in @choices[1..] {
    differences.push(choice.cost - @choices[0].cost)
    for row, share in choice.shares { differences.push(share - @choices[0].shares[row]) }
  }

  differences
}

// However the choosers that are left are shared among their choices, one of those has at least an
// even share. So bundles of that size can make up any mix, and there are few of them.
fn bundle_sizes(batch: [Chooser]) -> List<Size> {
  var sizes = List<Size>(), left = batch.size
  while left > 0 {
    size = left.ceil_div(batch[0].choices.size)
    sizes.push(size)
    left -= size
  }

  sizes
}

fn summed(bundle: [Chooser]) -> List<Choice> {
  var sums = bundle[0].choices
  for chooser in bundle[1..] {
    for at, edit sum in sums {
      sum.cost += chooser.choices[at].cost
      for row, edit share in sum.shares { share += chooser.choices[at].shares[row] }
    }
  }

  sums
}

// Turns the bundles' picks into the choosers'. It's a batch's last choosers that are dropped.
fn unbundled(batches: [List<Chooser>], bundle_picks: [Size]) -> List<Size> {
  var picks = List.filled(batches.sum(batch => batch.size), Size(0)), bundle = 0
  for batch in batches {
    var mix = List<Size>()
    for size in bundle_sizes(batch) {
      mix.grow_by(size, bundle_picks[bundle])
      bundle += 1
    }

    mix.sort_by(pick => (batch[0].choices[pick].side is :dropped, pick))
    for at, chooser in batch { picks[chooser.position] = chooser.choice_positions[mix[at]] }
  }

  picks
}
