// Finds the numbers for which less is never worse. Make one of them smaller in any part, and every
// step that applied still does, and every limit that was met still is.

import ../model/content { Condition, Content }
import ../model/conversions { Conversion }
import ../model/limits { Container, Limit }
import ../model/merges { Merge }

// A size is a property that a usable conversion scales, that's never negative, and that nothing
// asks to be large.
pub data Sizes { properties: Set<Text> = Set() }

// `signed` has the properties that might be negative.
pub fn Sizes.of(
  containers: [Container],
  conversions: [Conversion],
  usable: [Size],
  merges: [Merge],
  signed: Set<Text>,
) -> Sizes {
  var sizes = Sizes {}
  for position in usable {
    for change in conversions[position].changes {
      if change is :scale(property, _, _) { sizes.properties.add(property) }
    }
  }

  for position in usable { sizes.allow_for_demands(conversions[position].when) }
  for merge in merges { sizes.allow_for_demands(merge.host + merge.guests) }
  for container in containers {
    for limit in container.limits { sizes.allow_for_limit(limit) }
  }

  sizes.properties.remove_all(signed)
  sizes
}

// A part that meets these has to go on meeting them as it shrinks.
fn Sizes.allow_for_demands(edit self, demands: [Condition]) {
  for condition in demands {
    if condition is not :at_most(_, _) { @leave_out_compared(condition) }
  }
}

// A part that shrinks may get out from under a limit, if being under it can only do harm.
fn Sizes.allow_for_limit(edit self, limit: Limit) {
  if limit.rule is :each(demands) { @allow_for_demands(demands) }

  only_harms = limit.rule is :each(_) | :at_most_parts(_)
  for condition in limit.when {
    if not (only_harms and condition is :at_least(_, _)) { @leave_out_compared(condition) }
  }
}

fn Sizes.leave_out_compared(edit self, condition: Condition) {
  match condition {
    :at_least(property, least) => if least > 0 { @properties.swap_remove(property) }
    :at_most(property, _) | :number_in(property, _) => @properties.swap_remove(property)
    :kind(_) | :one_of(_, _) | :none_of(_, _) | :has(_) | :lacks(_) => {}
  }
}

pub fn Sizes.has(self, property: Str) -> Bool { @properties.has(property) }

// Returns the sizes that a part states.
pub fn Sizes.stated_by(self, content: Content) -> List<Int> {
  @properties.filter_map(property => content.number(property))
}

// Whether two parts are the same, except that the first may have smaller sizes.
pub fn Sizes.is_no_worse(self, first: Content, second: Content) -> Bool {
  first.kind == second.kind
    and first.properties.size == second.properties.size
    and first.properties.all((name, value) => {
      other = second.properties.get(name) else return false
      value == other or (@has(name) and value is :number(a) and other is :number(b) and a < b)
    })
}
