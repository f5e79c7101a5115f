// Solves a knapsack whose last few choosers are dials, which have a choice for each number of
// something. No one set of prices bounds all of a dial's settings well, so it halves the dial's
// range, and prices each half afresh. It always goes on with the branch that could cost the least.

import ./budget { Budget, choice_work }
import ./knapsack { Blocks, Choice, Knapsack, Solution, Twins }
import ./links { Links }

// What each branch's knapsack is made from.
pub data Blueprint {
  choosers: List<List<Choice>>,
  dials: List<List<Choice>>,
  capacities: List<i128>,
  twins: List<Twins>,
  links: Links,
}

// Some of a dial's settings, by their positions.
type Span { start: Size, size: Size }

// There is a span for each dial. `width` is that of its last sweep.
pub type Branch { spans: List<Span>, pub readonly blocks: Blocks, floor: i128, width: Size = 0 }

// The blueprint is only kept if it has dials. Once no branch is open, there's no solution below the
// last ceiling.
pub type Branches { blueprint: Blueprint? = none, pub readonly open: List<Branch> }

// Returns none if it's plain that there's no solution.
pub fn Branches.of(take blueprint: Blueprint, edit budget: Budget) -> Branches? {
  spans = blueprint.dials.map(dial => Span { start: 0, size: dial.size })
  root = try blueprint.branch(spans, 0, edit budget)
  Branches { blueprint: if spans.is_empty() { none } else { blueprint }, open: [root] }
}

// The dials are only among the choosers for the moment, which saves copying the others.
fn Blueprint.branch(edit self, spans: [Span], floor: i128, edit budget: Budget) -> Branch? {
  for at, span in spans { @choosers.push(@dials[at][span.start..][..span.size]) }
  whole = Knapsack.of(@choosers, @capacities, edit budget, @twins, @links)
  @choosers.truncate(@choosers.size - spans.size)
  Branch { spans, blocks: Blocks.of(try whole, edit budget), floor }
}

// How many settings it has beyond one for each dial.
fn Branch.breadth(self) -> Int { @spans.sum(span => span.size - 1) }

// Returns a solution that costs less than `ceiling`, or none if it can't find one without a sweep
// that's wider than `width`. The ceiling may never rise, and the picks for the dials mean nothing.
pub fn Branches.solution_below(
  edit self,
  ceiling: i128,
  width: Size,
  edit budget: Budget,
) -> Solution? {
  loop {
    @open.retain(branch => branch.floor < ceiling)
    at = try @open.find_min_by(branch => (branch.floor, branch.breadth()))
    edit branch = @open[at]
    if branch.width == 0 or (branch.breadth() == 0 and branch.width < width) {
      branch.width = max(1, 4 * branch.width)
      sweep = branch.blocks.sweep(branch.width, ceiling, edit budget)
      branch.floor = max(branch.floor, sweep.floor)
      if sweep.solution is not none { return sweep.solution }
    } else if branch.breadth() == 0 {
      return none
    } else {
      @halve(at, edit budget)
    }
  }
}

fn Branches.halve(edit self, at: Size, edit budget: Budget) {
  edit blueprint = @blueprint else panic("a branch with several settings has a dial")
  Branch { spans, floor, .. } = @open.remove(at)
  dial = spans.find_max_by(span => span.size) else panic("there is a dial")
  Span { start, size } = spans[dial]
  for half in [
    Span { start, size: size / 2 },
    Span { start: start + size / 2, size: size - size / 2 },
  ] {
    budget.spend(
      blueprint.choosers.sum(chooser => chooser_work(chooser.size, blueprint.capacities.size))
    )
    narrower = spans[..dial] + [half] + spans[dial + 1..]
    @open.push(blueprint.branch(narrower, floor, edit budget) else continue)
  }
}

// A knapsack keeps a copy of each choice, and a few more lists of the same size for the chooser.
pub fn chooser_work(choices: Size, rows: Size) -> Int { (2 * choices + 4) * choice_work(rows) }
