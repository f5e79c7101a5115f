// The conversions that the caller is able to make.

import ./content { Condition, Content }
import ./limits { Loss }

pub type Denominator = Int where it >= 1

// Every case but `kind` begins with a property's name. `cap` and `scale` leave a property alone if
// it's missing or isn't a number. `scale` multiplies by a fraction and rounds up, so that a size is
// never underestimated.
pub type Change =
  | kind(Text)
  | text(Text, Text)
  | number(Text, Int)
  | cap(Text, Int)
  | scale(Text, Int, Denominator)
  | remove(Text)

// A conversion applies to the parts that meet all of `when`, and makes its changes in order.
pub data Conversion { name: Text, when: List<Condition> = [], changes: List<Change>, loss: Loss }

// Returns none if the conversion doesn't apply.
pub fn Conversion.apply(self, content: Content) -> Content? {
  if not content.meets_all(@when) { return none }
  changed(content, @changes)
}

// One that scales is used at most once on a part. Its fraction is for an original, and compressing
// a file over and over wouldn't shrink it to nothing.
pub fn Conversion.is_repeatable(self) -> Bool {
  not @changes.any(change => change is :scale(_, _, _))
}

// Returns none if a number would no longer fit in an Int.
pub fn changed(take content: Content, changes: [Change]) -> Content? {
  for change in changes {
    match change {
      :kind(kind) => content.kind = kind
      :text(property, text) => content.properties[property] = :text(text)
      :number(property, number) => content.properties[property] = :number(number)
      :cap(property, most) => if content.number(property) is some(number) {
        content.properties[property] = :number(min(number, most))
      }
      :scale(property, numerator, denominator) => if content.number(property) is some(number) {
        content.properties[property] = :number(try number.mul_div(numerator, denominator, :ceiling))
      }
      :remove(property) => content.properties.retain((name, _) => name != property)
    }
  }

  content
}
