// Finding the least loss is NP-hard, so a search has a budget. It counts work and not time, so that
// the same call always gives the same answer. A unit is about one comparison, and whatever takes
// memory costs about a unit for each byte, or more.

// The work of making a short list of numbers, and of making a part with its properties.
pub const list_work = 100
pub const content_work = 1000

pub data Budget { left: Int }
pub data OutOfWork {}

pub fn Budget.spend(edit self, work: Int) fails OutOfWork {
  if work > @left { fail OutOfWork {} }
  @left -= work
}
