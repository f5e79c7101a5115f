// Finds the conversions that could help. Leave all the others out of any plan, and its remaining
// steps still apply and its outputs still meet the limits, so the search needn't try them.

import ../model/content { Condition }
import ../model/conversions { Change, Conversion }
import ../model/items { Item }
import ../model/limits { Container }
import ../model/merges { Merge }

// Something about a part that a condition can read, and a change can write.
type Feature = kind | property(Text)

// No chain takes a property further from zero than `largest` times `factor`, since each scaling is
// made once at most. There's no factor if nothing scales it.
type Growth { largest: F64 = 0.0, factor: F64? = none }

// `features` has those that are known to matter, in the order that they were found.
type Relevance { features: Set<Feature> = Set(), growth: Map<Text, Growth> = Map() }

// Returns the positions of the conversions that change something which matters to a limit, to a
// merge, or to another of them.
pub fn helpful_conversions(
  item: Item,
  containers: [Container],
  conversions: [Conversion],
  merges: [Merge],
) -> List<Size> {
  var writers = Map<Feature, List<Size>>()
  for position, conversion in conversions {
    for change in conversion.changes {
      writers.get_or_insert(written_by(change), []).push(position)
    }
  }

  var relevance = Relevance.of(item, containers, merges), helpful = Set<Size>(), next = 0
  while next < relevance.features.size {
    for position in writers.swap_remove(relevance.features.key_at(next)) else [] {
      if not helpful.add(position) { continue }
      relevance.add_conditions(conversions[position].when)
      relevance.add_changes(conversions[position].changes)
    }

    next += 1
  }

  helpful.keys().sorted()
}

// Returns what matters before any conversion is considered.
fn Relevance.of(item: Item, containers: [Container], merges: [Merge]) -> Relevance {
  var relevance = Relevance {}
  for part in item.parts {
    for property, value in part.content.properties {
      if value is :number(number) { relevance.add_number(property, number) }
    }
  }

  for container in containers {
    for limit in container.limits {
      relevance.add_conditions(limit.when)
      match limit.rule {
        :each(conditions) => relevance.add_conditions(conditions)
        :total_at_most(property, _) => relevance.features.add(:property(property))
        :at_least_parts(_) | :at_most_parts(_) => {}
      }
    }
  }

  for merge in merges {
    relevance.add_conditions(merge.host + merge.guests)
    relevance.add_changes(merge.changes)
    for property in merge.adds { relevance.features.add(:property(property)) }
  }

  relevance
}

fn Relevance.add_conditions(edit self, conditions: [Condition]) {
  for condition in conditions { @features.add(read_by(condition)) }
}

// A step doesn't apply if it would overflow, so a number that it scales matters too, but only if
// that could happen.
fn Relevance.add_changes(edit self, changes: [Change]) {
  for change in changes {
    match change {
      :number(property, number) | :cap(property, number) => @add_number(property, number)
      :scale(property, numerator, denominator) => {
        edit growth = @growth.get_or_insert(property, Growth {})
        rounded_up = (i128(numerator).abs() + denominator - 1) / denominator
        growth.factor = (growth.factor else 1.0) * F64(max(1, rounded_up))
        if growth.might_overflow() { @features.add(:property(property)) }
      }
      :kind(_) | :text(_, _) | :remove(_) => {}
    }
  }
}

fn Relevance.add_number(edit self, property: Str, number: Int) {
  edit growth = @growth.get_or_insert(property, Growth {})
  growth.largest = max(growth.largest, F64(number).abs())
  if growth.might_overflow() { @features.add(:property(property)) }
}

// Half of an Int's range leaves room for the floats' rounding.
fn Growth.might_overflow(self) -> Bool {
  @factor is some(factor) and @largest * factor > F64(Int.max_value() / 2)
}

fn read_by(condition: Condition) -> Feature {
  match condition {
    :kind(_) => :kind
    :one_of(name, _) | :none_of(name, _) | :has(name) | :lacks(name) => :property(name)
    :number_in(name, _) | :at_least(name, _) | :at_most(name, _) => :property(name)
  }
}

fn written_by(change: Change) -> Feature {
  match change {
    :kind(_) => :kind
    :text(name, _) | :remove(name) => :property(name)
    :number(name, _) | :cap(name, _) | :scale(name, _, _) => :property(name)
  }
}
