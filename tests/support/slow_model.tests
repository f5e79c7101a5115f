// A slow and obvious planner, which tries everything. It reads the package's records, but calls
// none of its functions, so that a slip in one can't hide in both.

import refit {
  Change, Condition, Container, Content, Conversion, Item, Limit, Merge, PartName, Value,
}

pub data World {
  item: Item,
  containers: List<Container>,
  conversions: List<Conversion>,
  merges: List<Merge>,
  most_conversions: Size? = none,
  notice: Content? = none,
}

pub type Ending = alone | dropped | host(Size) | guest(Size)

// What's done with one part.
pub data Fate { chain: List<Size> = [], ending: Ending }

// The lower score is the better plan.
pub data Score { loss: Int, drops: Int, steps: Int, is_moved: Bool, container: Size }
pub Score is Ordered

fn number(content: Content, property: Str) -> Int? {
  :number(found) = try content.properties.get(property) else return none
  found
}

fn meets(content: Content, conditions: [Condition]) -> Bool {
  conditions.all(condition => match condition {
    :kind(kinds) => kinds.has(content.kind)
    :has(name) => content.properties.has(name)
    :lacks(name) => not content.properties.has(name)
    :one_of(name, texts) => content.properties.get(name) is some(:text(t)) and texts.has(t)
    :none_of(name, texts) => content.properties.get(name) is some(:text(t)) and not texts.has(t)
    :number_in(name, numbers) => numbers.any(n => number(content, name) == n)
    :at_least(name, least) => number(content, name) is some(n) and n >= least
    :at_most(name, most) => number(content, name) is some(n) and n <= most
  })
}

pub fn is_met(limit: Limit, contents: [Content]) -> Bool {
  bound = contents.filter(content => meets(content, limit.when))
  match limit.rule {
    :each(conditions) => bound.all(content => meets(content, conditions))
    :at_least_parts(least) => bound.size >= least
    :at_most_parts(most) => bound.size <= most
    :total_at_most(name, most) => {
      amounts = bound.filter_map(content => number(content, name))
      amounts.size == bound.size and amounts.sum(amount => i128(amount)) <= most
    }
  }
}

// Returns none if a number wouldn't fit in an Int.
fn changed(take content: Content, changes: [Change]) -> Content? {
  for change in changes {
    match change {
      :kind(kind) => content.kind = kind
      :text(name, text) => content.properties[name] = Value.text(text)
      :number(name, n) => content.properties[name] = Value.number(n)
      :remove(name) => _ = content.properties.swap_remove(name)
      :cap(name, most) => if number(content, name) is some(n) and n > most {
        content.properties[name] = Value.number(most)
      }
      :scale(name, times, over) => if number(content, name) is some(n) {
        rounded_up = (i128(n) * times + over - 1).floor_div(over)
        content.properties[name] = Value.number(try Int.of(rounded_up))
      }
    }
  }

  content
}

// Returns none if the chain isn't allowed.
pub fn World.converted(self, part: Size, chain: [Size]) -> Content? {
  if @most_conversions is some(most) and chain.size > most { return none }

  var content = @item.parts[part].content
  for at, position in chain {
    conversion = @conversions[position]
    scales = conversion.changes.any(change => change is :scale(_, _, _))
    if not meets(content, conversion.when) or (scales and chain[..at].has(position)) { return none }
    content = try changed(content, conversion.changes)
  }

  content
}

fn merged(merge: Merge, host: Content, guests: [Content]) -> Content? {
  if guests.size < 1 or guests.size > (merge.most_guests else guests.size) { return none }
  if not meets(host, merge.host) or guests.any(guest => not meets(guest, merge.guests)) {
    return none
  }

  var content = try changed(host, merge.changes)
  for name in merge.adds {
    var sum = i128(try number(content, name))
    for guest in guests { sum += try number(guest, name) }
    content.properties[name] = Value.number(try Int.of(sum))
  }

  content
}

pub fn parts_ending(fates: [Fate], ending: Ending) -> List<Size> {
  List.filled_by(fates.size, part => Size(part)).filter(part => fates[part].ending == ending)
}

// Returns the parts that would be sent, or none if the fates can't be carried out.
pub fn World.outcome(self, fates: [Fate]) -> List<Content>? {
  for merge in 0..@merges.size {
    hosts = fates.count(fate => fate.ending == :host(merge))
    if hosts > 1 or (hosts == 0 and fates.any(fate => fate.ending == :guest(merge))) { return none }
  }

  var contents = List<Content>()
  for part, fate in fates {
    match fate.ending {
      :dropped => if @item.parts[part].need is :required { return none }
      :guest(_) => {}
      :alone => contents.push(try @converted(part, fate.chain))
      :host(merge) => {
        var guests = List<Content>()
        for guest in parts_ending(fates, :guest(merge)) {
          guests.push(try @converted(guest, fates[guest].chain))
        }

        contents.push(try merged(@merges[merge], try @converted(part, fate.chain), guests))
      }
    }
  }

  contents
}

// Returns the notice, if it's to be sent after the parts.
pub fn World.notice_for(self, container: Size, fates: [Fate]) -> Content? {
  if parts_ending(fates, :dropped).is_empty() { return none }

  sent = (try @outcome(fates)) + [try @notice]
  if @containers[container].limits.all(limit => is_met(limit, sent)) { @notice } else { none }
}

// Returns the other parts that a part names in its needs.
pub fn World.needed_by(self, part: Size) -> List<Size> {
  @named(@item.parts[part].needs).filter(other => other != part)
}

pub fn World.named(self, names: [Text]) -> List<Size> {
  List
    .filled_by(@item.parts.size, part => Size(part))
    .filter(part => names.has(@item.parts[part].name))
}

pub fn World.part_names(self, parts: [Size]) -> List<PartName> {
  parts.map(position => PartName { name: @item.parts[position].name, position })
}

pub fn World.is_honored(self, fates: [Fate]) -> Bool {
  dropped = parts_ending(fates, :dropped)
  for part, fate in fates {
    if fate.ending is :dropped { continue }
    if dropped.any(other => @item.parts[part].needs.has(@item.parts[other].name)) { return false }
  }

  @item.groups.all(group => {
    members = @named(group.members)
    carried = members.count(member => not dropped.has(member))
    carried >= group.at_least or carried == members.size
  })
}

pub fn World.score(self, container: Size, fates: [Fate]) -> Score {
  is_moved = @containers[container].name != @item.container
  var loss = if is_moved { Int(@containers[container].loss) } else { 0 }, drops = 0, steps = 0
  for part, fate in fates {
    loss += fate.chain.sum(position => Int(@conversions[position].loss))
    steps += fate.chain.size + if fate.ending is :alone | :dropped { 0 } else { 1 }
    match fate.ending {
      :alone => {}
      :host(merge) => loss += @merges[merge].loss
      :guest(merge) => loss += @merges[merge].loss_per_guest
      :dropped => {
        if @item.parts[part].need is :optional(drop_loss) { loss += drop_loss }
        drops += fates.size - part
      }
    }
  }

  Score { loss, drops, steps, is_moved, container }
}

// Returns the chains that begin with this one, and never come back to content that they've had.
fn World.chains(self, part: Size, chain: [Size], earlier: [Content]) -> List<List<Size>> {
  content = @converted(part, chain) else return []
  if earlier.has(content) { return [] }

  var chains: List<List<Size>> = [copy chain]
  for next in 0..@conversions.size {
    chains.append(@chains(part, chain + [next], earlier + [content]))
  }

  chains
}

// Of the chains to the same content, only the best can matter.
fn World.fates_for(self, part: Size) -> List<Fate> {
  var endings: List<Ending> = [:alone]
  for merge in 0..@merges.size { endings.extend([:host(merge), :guest(merge)]) }

  chains = @chains(part, [], []).sorted_by(chain => {
    (chain.sum(position => Int(@conversions[position].loss)), chain.size)
  })

  var fates: List<Fate> = [Fate { ending: :dropped }], reached = List<Content?>()
  for chain in chains {
    if reached.has(@converted(part, chain)) { continue }
    reached.push(@converted(part, chain))
    fates.append(endings.map(ending => Fate { chain, ending }))
  }

  fates
}

pub fn World.best_score(self) -> Score? {
  @best_after([], List.filled_by(@item.parts.size, part => @fates_for(part)))
}

fn World.best_after(self, fates: [Fate], choices: [List<Fate>]) -> Score? {
  if choices.get(fates.size) is some(next) {
    return next.filter_map(fate => @best_after(fates + [fate], choices)).min()
  }

  contents = try @outcome(fates)
  if not @is_honored(fates) { return none }

  var scores = List<Score>()
  for position, container in @containers {
    if container.limits.all(limit => is_met(limit, contents)) {
      scores.push(@score(position, fates))
    }
  }

  scores.min()
}
