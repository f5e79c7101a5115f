import random
import ./links { Links }

const plenty = Budget { left: Int.max_value() }

// Each part after the first is tied to one earlier part, by a need or by a group of new parts.
fn random_forest(edit rng: random.Rng, part_count: Size) -> Links {
  var links = Links {}, part: Size = 1
  while part < part_count {
    earlier = rng.below(part)
    count = 1 + rng.below(min(3, part_count - part))
    if count > 1 {
      members = [earlier] + List.filled_by(count, at => Size(part + at))
      links.groups.push(GroupLink { members, least: 1 + rng.below(count) })
    } else if rng.below(2) == 0 {
      links.needs.get_or_insert(part, []).push(earlier)
    } else {
      links.needs.get_or_insert(earlier, []).push(part)
    }

    part += count
  }

  links
}

// Tries both sides for each part from `at` on, and checks the surcharge at each step.
fn least_from(
  tangle: Tangle,
  premiums: [F64],
  surcharges: Surcharges,
  at: Size,
  debts: Debts,
) -> F64 {
  if at == premiums.size { return 0.0 }

  var least = F64.infinity()
  for side in Side.all {
    owed = tangle.after(copy debts, at, side) else continue
    own = if side is :carried { premiums[at] } else { 0.0 }
    least = min(least, own + least_from(tangle, premiums, surcharges, at + 1, owed))
  }

  unlinked = premiums[at..].sum(premium => min(0.0, premium))
  expect unlinked + surcharges.at(tangle, at, debts) <= least
  least
}

test "the tolls give the least cost itself if the links form no ring" (seed: u64) {
  var rng = random.new(seed), budget = plenty
  premiums = List.filled_by(2 + rng.below(8), _ => F64(rng.below(21) - 10))
  tangle = Tangle.of(random_forest(edit rng, premiums.size), premiums.size)
  surcharges = Surcharges.find(tangle, premiums, edit budget)
  least = least_from(tangle, premiums, surcharges, 0, Debts {})
  expect (surcharges.tolls.bound(tangle) - least).abs() < 1e-9

  var cost = 0.0, debts = Debts {}
  for part, side in surcharges.tolls.sides(tangle) {
    debts = tangle.after(debts, part, side) else panic("the sides honor the links")
    if side is :carried { cost += premiums[part] }
  }

  expect cost == least
}

test "no surcharge is too high, however the links overlap" (seed: u64) {
  var rng = random.new(seed), budget = plenty
  premiums = List.filled_by(2 + rng.below(8), _ => F64(rng.below(21) - 10))
  var links = random_forest(edit rng, premiums.size)
  more = random_forest(edit rng, premiums.size)
  links.groups.extend(more.groups)
  for part, needed in more.needs {
    for other in needed { links.needs.get_or_insert(part, []).push_unique(other) }
  }

  tangle = Tangle.of(links, premiums.size)
  _ = least_from(tangle, premiums, Surcharges.find(tangle, premiums, edit budget), 0, Debts {})
}
