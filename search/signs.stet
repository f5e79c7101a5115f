// Finds the numbers that might be negative. Any other only adds to a total that it counts toward.

import ../model/conversions { Change, Conversion }
import ../model/items { Item }
import ../model/merges { Merge }

// Returns the properties that are negative in a part, or that a merge or one of the conversions at
// the positions in `usable` could make so.
pub fn signed_properties(
  item: Item,
  conversions: [Conversion],
  usable: [Size],
  merges: [Merge],
) -> Set<Text> {
  var signed = Set<Text>()
  for part in item.parts {
    for property, value in part.content.properties {
      if value is :number(number) and number < 0 { signed.add(property) }
    }
  }

  for position in usable { add_signed(edit signed, conversions[position].changes) }
  for merge in merges { add_signed(edit signed, merge.changes) }
  signed
}

fn add_signed(edit signed: Set<Text>, changes: [Change]) {
  for change in changes {
    :number(property, number) | :cap(property, number) | :scale(property, number, _) =
      change else continue
    if number < 0 { signed.add(property) }
  }
}
