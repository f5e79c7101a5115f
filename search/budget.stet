// Finding the least loss is NP-hard, so a search has a budget. It counts work and not time, so that
// the same call always gives the same answer. A unit is about one comparison, and whatever takes
// memory costs about a unit for each byte, or more.

import ../model/content { Content }

// The work of making a short list of numbers.
pub const list_work = 100

// The work of making one of a knapsack's choices, which has a share for each row.
pub fn choice_work(rows: Size) -> Int { list_work + 16 * rows }

// The work of making a part with its properties.
pub fn content_work(content: Content) -> Int { 8 * list_work + footprint(content) }

// About how many bytes a part takes.
pub fn footprint(content: Content) -> Int {
  var bytes = content.kind.size
  for name, value in content.properties {
    bytes += list_work + name.size + if value is :text(text) { text.size } else { 0 }
  }

  bytes
}

pub data Budget { left: Int }
pub data OutOfWork {}

pub fn Budget.spend(edit self, work: Int) fails OutOfWork {
  if work > @left { fail OutOfWork {} }
  @left -= work
}
