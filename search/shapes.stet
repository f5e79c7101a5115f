// Whether a limit applies to a merged part can depend on its sums, which aren't known until all its
// guests are. So the search settles on a shape for it first: a band for each sum, inside which no
// condition changes its answer. Each guest's share of the limits is then known by itself.

import ../model/content { Condition, Content }
import ../model/limits { Container }
import ../model/merges { Merge }
import ./budget { Budget, content_work }

pub data Band { property: Text, low: Int, high: Int }

// `totals` has an entry for each limit, which is the property if the guests add to its total.
pub data Shape { bands: List<Band>, totals: List<Text?> }

// Returns each shape that the container admits for a merge that begins with `start`.
pub fn shapes_for(
  container: Container,
  merge: Merge,
  start: Content,
  edit budget: Budget,
) -> List<Shape> {
  conditions = conditions_in_play(container, merge, start)
  var combinations: List<List<Band>> = [[]]
  for property in Set.of(merge.adds) {
    bands = bands_for(property, conditions)
    budget.spend(combinations.size * bands.size * content_work(start))
    combinations = combinations.flat_map(others => bands.map(band => others + [band]))
  }

  combinations.filter_map(bands => {
    merged = example(copy start, bands)
    if not container.admits(merged) { return none }

    totals = container.limits.map(limit => {
      :total_at_most(property, _) = limit.rule else return none
      if merge.adds.has(property) and limit.applies_to(merged) { some(property) } else { none }
    })

    Shape { bands, totals }
  })
}

// Returns a merged part whose sums are in the bands.
pub fn example(take start: Content, bands: [Band]) -> Content {
  for band in bands { start.properties[band.property] = :number(band.low) }
  start
}

// Returns the conditions of the limits that could apply to the merged part, with the right sums.
fn conditions_in_play(container: Container, merge: Merge, start: Content) -> List<Condition> {
  var conditions = List<Condition>()
  for limit in container.limits {
    could_apply = limit.when.all(condition => {
      start.meets(condition) or merge.adds.any(property => edges(condition, property).size > 0)
    })

    if not could_apply { continue }
    conditions.extend(limit.when)
    if limit.rule is :each(demands) { conditions.extend(demands) }
  }

  conditions
}

fn bands_for(property: Str, conditions: [Condition]) -> List<Band> {
  var lows = conditions.flat_map(condition => edges(condition, property)) + [Int.min_value()]
  lows.sort()
  lows.dedup()
  List.filled_by(lows.size, at => {
    high = if at + 1 < lows.size { lows[at + 1] - 1 } else { Int.max_value() }
    Band { property, low: lows[at], high }
  })
}

// Returns the numbers at which a condition's answer may differ from that for the number before.
fn edges(condition: Condition, property: Str) -> List<Int> {
  match condition {
    :at_least(name, least) if name == property => [least]
    :at_most(name, most) if name == property => successors([most])
    :number_in(name, numbers) if name == property => numbers + successors(numbers)
    :at_least(_, _) | :at_most(_, _) | :number_in(_, _) => []
    :kind(_) | :one_of(_, _) | :none_of(_, _) | :has(_) | :lacks(_) => []
  }
}

fn successors(numbers: [Int]) -> List<Int> { numbers.filter_map(number => number.checked_add(1)) }
