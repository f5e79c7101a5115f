// The conversions that the caller is able to make.

import ./content { Condition, Content, Value, satisfies }
import ./limits { Loss }

pub type Denominator = Int where it >= 1

// Every case but `kind` begins with a property's name. `cap` and `scale` leave a property alone if
// it's missing or isn't a number. `scale` multiplies by a fraction and rounds up, so that a size is
// never underestimated.
pub type Change =
  | kind(Text)
  | text(Text, Text)
  | number(Text, Int)
  | cap(Text, Int)
  | scale(Text, Int, Denominator)
  | remove(Text)

// A conversion applies to the parts that meet all of `when`, and makes its changes in order.
pub data Conversion { name: Text, when: List<Condition> = [], changes: List<Change>, loss: Loss }

// Returns none if the conversion doesn't apply.
pub fn Conversion.apply(self, content: Content) -> Content? {
  claim if result is some(converted) {
    satisfies(content, @when) and is_changed(content, @changes, converted)
  }

  if not content.meets_all(@when) { return none }
  changed(content, @changes)
}

// One that scales is used at most once on a part. Its fraction is for an original, and compressing
// a file over and over wouldn't shrink it to nothing.
pub fn Conversion.is_repeatable(self) -> Bool {
  not @changes.any(change => change is :scale(_, _, _))
}

// Returns none if a number would no longer fit in an Int.
pub fn changed(take content: Content, changes: [Change]) -> Content? {
  claim if result is some(after) { is_changed(old content, changes, after) }

  for at, change in changes {
    invariant is_changed(old content, changes[..at], content)

    match change {
      :kind(kind) => content.kind = kind
      :text(property, text) => content.properties[property] = :text(text)
      :number(property, number) => content.properties[property] = :number(number)
      :cap(property, most) => if content.number(property) is some(number) {
        content.properties[property] = :number(min(number, most))
      }
      :scale(property, numerator, denominator) => if content.number(property) is some(number) {
        content.properties[property] = :number(try number.mul_div(numerator, denominator, :ceiling))
      }
      :remove(property) => content.properties.retain((name, _) => name != property)
    }
  }

  content
}

// What comes of making the conversions at these positions, or none if one of them doesn't apply.
pub spec fn followed(start: Content, conversions: [Conversion], chain: [Size]) -> Content? {
  last = chain.last() else return start
  before = try followed(start, conversions, chain[..chain.size - 1])
  (try conversions.get(last)).apply(before)
}

pub spec fn chain_loss(conversions: [Conversion], chain: [Size]) -> Int {
  chain.sum(position => conversions.get(position)?.loss else 0)
}

// A chain may not be too long, nor repeat a conversion that scales.
pub spec fn is_allowed(chain: [Size], conversions: [Conversion], longest: Size?) -> Bool {
  (if longest is some(most) { chain.size <= most }) and every at, position in chain {
    if chain[..at].has(position) and conversions.get(position) is some(repeated) {
      every change in repeated.changes { change is not :scale(_, _, _) }
    }
  }
}

spec fn kind_after(kind: Str, changes: [Change]) -> Str {
  last = changes.last() else return kind
  if last is :kind(new_kind) { new_kind } else { kind_after(kind, changes[..changes.size - 1]) }
}

// What the changes do to one property, whatever the others are.
spec fn value_after(name: Str, value: Value?, changes: [Change]) -> Value? {
  last = changes.last() else return value
  before = value_after(name, value, changes[..changes.size - 1])
  match (last, before) {
    (:text(property, text), _) if property == name => Value.text(text)
    (:number(property, number), _) if property == name => Value.number(number)
    (:remove(property), _) if property == name => none
    (:cap(property, most), some(:number(n))) if property == name and n > most => Value.number(most)
    (:scale(property, times, over), some(:number(n))) if property == name => {
      Value.number(try n.mul_div(times, over, :ceiling))
    }
    else => before
  }
}

spec fn is_changed(start: Content, changes: [Change], content: Content) -> Bool {
  content.kind == kind_after(start.kind, changes) and every name: Text {
    content.properties.get(name) == value_after(name, start.properties.get(name), changes)
  }
}
