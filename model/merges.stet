// The merges that the caller is able to make.

import ./content { Condition, Content }
import ./conversions { Change, changed }
import ./limits { Loss }

// A merge folds one or more guests into a host, as subtitles are burned into a video. The result is
// the host with `changes` made to it, and then with the guests' numbers added to its own for each
// property in `adds`. A plan uses a merge at most once, so list it again to allow a second.
pub data Merge {
  name: Text,
  host: List<Condition>,
  guests: List<Condition>,
  changes: List<Change> = [],
  adds: List<Text> = [],
  most_guests: Size? = none,
  loss: Loss,
  loss_per_guest: Loss = 0,
}

// Returns what a host becomes before any guest is added, or none if the part can't be the host.
pub fn Merge.start(self, host: Content) -> Content? {
  if not host.meets_all(@host) { return none }
  start = try changed(host, @changes)
  if @can_add(start) { start } else { none }
}

pub fn Merge.takes(self, guest: Content) -> Bool { guest.meets_all(@guests) and @can_add(guest) }

// If one part's size were unknown, so would the result's be.
fn Merge.can_add(self, content: Content) -> Bool {
  @adds.all(property => content.number(property) is not none)
}

// Returns a number that `adds` names, from a part that `start` returned or `takes` accepted.
pub fn addend(content: Content, property: Str) -> i128 {
  content.number(property) else panic("a merge's parts state the numbers that it adds")
}

// Returns none if the merge doesn't apply, or if a sum wouldn't fit in an Int.
pub fn Merge.apply(self, host: Content, guests: [Content]) -> Content? {
  if guests.is_empty() or not guests.all(guest => @takes(guest)) { return none }
  if @most_guests is some(most) and guests.size > most { return none }

  start = try @start(host)
  var merged = start
  for property in @adds {
    sum = addend(start, property) + guests.sum(guest => addend(guest, property))
    merged.properties[property] = :number(try Int.of(sum))
  }

  merged
}
