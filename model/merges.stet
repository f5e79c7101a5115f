// The merges that the caller is able to make.

import ./content { Condition, Content, satisfies }
import ./conversions { Change, changed }
import ./limits { Loss }

// A merge folds one or more guests into a host, as subtitles are burned into a video. The result is
// the host with `changes` made to it, and then with the guests' numbers added to its own for each
// property in `adds`. A plan uses a merge at most once, so list it again to allow a second.
pub data Merge {
  name: Text,
  host: List<Condition>,
  guests: List<Condition>,
  changes: List<Change> = [],
  adds: List<Text> = [],
  most_guests: Size? = none,
  loss: Loss,
  loss_per_guest: Loss = 0,
}

// Whether two merges differ in nothing but their names, and so are listings of one merge.
pub fn Merge.is_like(self, other: Merge) -> Bool { @nameless() == other.nameless() }

// Returns the positions of the merges, with the listings of each one together.
pub fn listings_of(merges: [Merge]) -> List<List<Size>> {
  List.filled_by(merges.size, at => Size(at)).group_by(at => merges[at].nameless()).values()
}

fn Merge.nameless(self) -> Merge { Merge { ..self, name: "" } }

// Returns what a host becomes before any guest is added, or none if the part can't be the host.
pub fn Merge.start(self, host: Content) -> Content? {
  if not host.meets_all(@host) { return none }
  start = try changed(host, @changes)
  if @can_add(start) { start } else { none }
}

pub fn Merge.takes(self, guest: Content) -> Bool { guest.meets_all(@guests) and @can_add(guest) }

// If one part's size were unknown, so would the result's be.
fn Merge.can_add(self, content: Content) -> Bool {
  @adds.all(property => content.number(property) is not none)
}

// Returns a number that `adds` names, from a part that `start` returned or `takes` accepted.
pub fn addend(content: Content, property: Str) -> i128 {
  claim result == amount(content, property)

  content.number(property) else panic("a merge's parts state the numbers that it adds")
}

// Returns none if the merge doesn't apply, or if a sum wouldn't fit in an Int.
pub fn Merge.apply(self, host: Content, guests: [Content]) -> Content? {
  claim if result is some(made) { @gives(host, guests, made) }

  if guests.is_empty() or not guests.all(guest => @takes(guest)) { return none }
  if @most_guests is some(most) and guests.size > most { return none }

  start = try @start(host)
  var merged = start
  for at, property in @adds {
    invariant @keeps_the_rest(start, merged)
    invariant every done in 0..at { has_sum(@adds[done], start, guests, merged) }

    sum = addend(start, property) + guests.sum(guest => addend(guest, property))
    merged.properties[property] = :number(try Int.of(sum))
  }

  merged
}

// Whether the merge may be made of these parts, and then gives `merged`.
pub spec fn Merge.gives(self, host: Content, guests: [Content], merged: Content) -> Bool {
  start = changed(host, @changes) else return false
  is_allowed = guests.size >= 1
    and (if @most_guests is some(most) { guests.size <= most })
    and satisfies(host, @host)
    and every guest in guests { satisfies(guest, @guests) }

  is_allowed
    and @keeps_the_rest(start, merged)
    and every name in @adds { has_sum(name, start, guests, merged) }
}

spec fn Merge.keeps_the_rest(self, start: Content, merged: Content) -> Bool {
  merged.kind == start.kind and every name: Text {
    @adds.has(name) or merged.properties.get(name) == start.properties.get(name)
  }
}

spec fn has_sum(name: Str, start: Content, guests: [Content], merged: Content) -> Bool {
  states(start, name)
    and states(merged, name)
    and (every guest in guests { states(guest, name) })
    and amount(merged, name) == amount(start, name) + guests.sum(guest => amount(guest, name))
}

spec fn states(content: Content, name: Str) -> Bool {
  content.properties.get(name) is some(:number(_))
}

spec fn amount(content: Content, name: Str) -> Int {
  if content.properties.get(name) is some(:number(number)) { number } else { 0 }
}
