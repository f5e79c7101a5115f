// What the links add to a lower bound. Each gets a toll, as each capacity gets a price: a part that
// needs another pays it for being carried, and a group pays each member. Then each part takes the
// side that's cheapest for itself. As with prices, the bound holds for any tolls that aren't
// negative, so poor ones can only make the search slower.

import ./budget { Budget }
import ./links { GroupLink, Side }
import ./tangles { Debts, Strand, Tangle }

// One round finds the best tolls unless the links form rings. Those get nearer with each round.
const most_rounds = 30

// A part's premium is how much more it costs to carry than to drop. `premiums` has the tolls in it.
pub type Tolls { per_need: List<F64>, per_group: List<F64>, premiums: List<F64> }

// `rest[i]` is what the links among the parts from i on add to the bound, and `margin` is more than
// rounding can have added to that.
pub type Surcharges { tolls: Tolls, rest: List<F64>, margin: F64 }

// Takes the side and the cost of each of a part's choices. If they're all on one side, it has no
// links, and any premium will do.
pub fn premium_of(choices: [(Side, F64)]) -> F64 {
  var least = [F64.infinity(); 2]
  for (side, cost) in choices { least[Int(side)] = min(least[Int(side)], cost) }
  difference = least[Int(Side.carried)] - least[Int(Side.dropped)]
  if difference.is_finite() { difference } else { 0.0 }
}

pub fn Tolls.find(tangle: Tangle, premiums: [F64], edit budget: Budget) -> Tolls {
  var tolls = Tolls {
    per_need: List.filled(tangle.need_count, 0.0),
    per_group: List.filled(tangle.groups.size, 0.0),
    premiums,
  }

  slight = 1e-12 * premiums.sum(premium => premium.abs())
  var best = -F64.infinity()
  for round in 0..most_rounds {
    budget.spend(tangle.pass_work())
    if round > 0 {
      for part in 0..premiums.size { tolls.pass_on(tangle, part, :forward) }
    }

    // This way comes last, so that the parts which a sweep decides first answer for the others.
    for part in reverse 0..premiums.size { tolls.pass_on(tangle, part, :backward) }
    bound = tolls.bound(tangle)
    if bound <= best + slight { break }
    best = bound
  }

  tolls
}

type Direction = forward | backward

// Sets the tolls between a part and those ahead of it, so that they take over its premium as far as
// they can. That never lowers the bound, and raises it where opposite premiums cancel.
fn Tolls.pass_on(edit self, tangle: Tangle, part: Size, direction: Direction) {
  for group in tangle.knots[part].groups {
    members = tangle.groups[group].members
    last = if direction is :forward { members[members.size - 1] } else { members[0] }
    if part == last { @reprice(group, tangle.groups[group], part) }
  }

  ahead = if direction is :forward {
    tangle.later_strands(part)
  } else {
    tangle.earlier_strands(part)
  }

  premium = @premiums[part]
  var takers = ahead.count(strand => @can_take(strand, premium))
  for strand in ahead {
    if not @can_take(strand, premium) { continue }
    raise = max(-@per_need[strand.need], -sign(strand) * @premiums[part] / F64(takers))
    @per_need[strand.need] += raise
    @premiums[part] += sign(strand) * raise
    @premiums[strand.other] -= sign(strand) * raise
    takers -= 1
  }
}

// A toll can always be raised, but only lowered as far as zero.
fn Tolls.can_take(self, strand: Strand, premium: F64) -> Bool {
  sign(strand) * premium < 0.0 or @per_need[strand.need] > 0.0
}

// Has a group pay just enough to be filled without one of its members.
fn Tolls.reprice(edit self, position: Size, group: GroupLink, without: Size) {
  var others = group.members.filter_map(member => {
    if member == without { none } else { some(@premiums[member]) }
  })

  others.sort_by(premium => premium)
  raise = max(-@per_group[position], others[group.least - 1])
  @per_group[position] += raise
  for member in group.members { @premiums[member] -= raise }
}

// Whether a strand's part pays the toll or is paid it.
fn sign(strand: Strand) -> F64 {
  if strand.side is :carried { 1.0 } else { -1.0 }
}

// The least that any sides which honor the links cost, beyond dropping every part.
pub fn Tolls.bound(self, tangle: Tangle) -> F64 {
  var bound = @premiums.sum(premium => min(0.0, premium))
  for position, group in tangle.groups { bound += @per_group[position] * F64(group.least) }
  bound
}

// A part's premium once those before `at` are decided, and its tolls with them are void.
fn Tolls.premium_from(self, tangle: Tangle, part: Size, at: Size) -> F64 {
  var premium = @premiums[part]
  for strand in tangle.knots[part].strands {
    if strand.other >= at { break }
    premium -= sign(strand) * @per_need[strand.need]
  }

  premium
}

// Returns the cheapest sides that honor the links. If those form rings, it's only a guess.
pub fn Tolls.sides(self, tangle: Tangle) -> List<Side> {
  var owed = List<Side?>.filled(@premiums.size, none), sides = List<Side>()
  for part, knot in tangle.knots {
    side = owed[part]
      else if @own_premium(tangle, part) < 0.0 { Side.carried } else { Side.dropped }
    sides.push(side)
    for strand in tangle.later_strands(part) {
      if strand.side == side { owed[strand.other] = side }
    }

    // A group's first member picks the others that fill it.
    for group in knot.groups {
      GroupLink { members, least } = tangle.groups[group]
      if members[0] != part { continue }
      cheapest = members[1..].sorted_by(member => {
        (
          owed[member] == Side.dropped,
          owed[member] is none,
          @premium_from(tangle, member, part + 1),
        )
      })

      for member in cheapest[..least - Int(side is :carried)] { owed[member] = :carried }
    }
  }

  sides
}

// A part's premium once all before it are decided, and the groups that they began are filled.
fn Tolls.own_premium(self, tangle: Tangle, part: Size) -> F64 {
  @premium_from(tangle, part, part) + tangle.knots[part].groups.sum(group => {
    if tangle.groups[group].members[0] == part { 0.0 } else { @per_group[group] }
  })
}

// Finds the tolls for these premiums, and what they add to the bound at each step of a sweep.
pub fn Surcharges.find(tangle: Tangle, premiums: [F64], edit budget: Budget) -> Surcharges {
  var tolls = Tolls.find(tangle, premiums, edit budget)

  // The premiums are worked out afresh, since rounding has built up in them.
  var magnitude = 0.0
  for part, knot in tangle.knots {
    paid = knot.groups.sum(group => tolls.per_group[group])
    tolls.premiums[part] =
      premiums[part] - paid + knot.strands.sum(strand => sign(strand) * tolls.per_need[strand.need])
    magnitude += premiums[part].abs()
      + 2.0 * paid
      + knot.strands.sum(strand => tolls.per_need[strand.need])
  }

  // First each entry has just what goes from the bound when its part is decided.
  var rest = List.filled(premiums.size + 1, 0.0), current = copy tolls.premiums
  for part in 0..premiums.size {
    rest[part] += min(0.0, current[part]) - min(0.0, premiums[part])
    for strand in tangle.later_strands(part) {
      freed = current[strand.other] + sign(strand) * tolls.per_need[strand.need]
      rest[part] += min(0.0, current[strand.other]) - min(0.0, freed)
      current[strand.other] = freed
    }
  }

  for position, group in tangle.groups {
    rest[group.members[0]] += tolls.per_group[position] * F64(group.least)
  }

  for part in reverse 0..premiums.size { rest[part] += rest[part + 1] }

  operations = F64(premiums.size + tangle.link_count + 8)
  Surcharges { tolls, rest, margin: 8.0 * operations * F64.epsilon() * magnitude }
}

// Returns an amount that the parts from `at` on cost at least, beyond what they would if they had
// no links and owed nothing.
pub fn Surcharges.at(self, tangle: Tangle, at: Size, debts: Debts) -> F64 {
  var total = @rest[at] - @margin
  for (part, side) in debts.sides {
    premium = @tolls.premium_from(tangle, part, at)
    total += max(0.0, if side is :carried { premium } else { -premium })
  }

  for (group, count) in debts.counts { total += @tolls.per_group[group] * F64(count) }
  total
}
