// Makes small random problems. They draw on few names and numbers, so that their rules overlap.

import random { Rng }
import refit {
  Change, Condition, Container, Content, Conversion, Group, Item, Limit, Merge, Options, Part, Plan,
  Rule,
}
import ./slow_model { World }

// Small numbers often tie. Large ones are near ties that a float can't tell apart, and extreme ones
// are at the ends of their types, where sums and products overflow.
pub type Numbers = small | large | extreme

type Dice { rng: Rng, numbers: Numbers }

pub fn random_world(seed: u64, most_parts: Size, numbers: Numbers = :small) -> World {
  var dice = Dice { rng: random.new(seed), numbers }
  var world = World {
    item: Item {
      container: dice.one_of(["box", "bag", "tin"]),
      parts: List.filled_by(dice.seldom_zero(most_parts), _ => dice.part()),
    },
    containers: List.filled_by(dice.seldom_zero(3), _ => dice.container()),
    conversions: List.filled_by(dice.below(4), _ => dice.conversion()),
    merges: List.filled_by(dice.below(3), _ => dice.merge()),
    most_conversions: if dice.below(3) == 0 { dice.below(3) } else { none },
  }

  if dice.below(3) == 0 { dice.crowd(edit world) }
  world
}

// Makes a problem with needs and groups. More of its parts are optional, or those would seldom
// matter.
pub fn linked_world(seed: u64, part_count: Size, numbers: Numbers = :small) -> World {
  var world = random_world(seed, part_count, numbers)
  var dice = Dice { rng: random.new(~seed), numbers }
  while world.item.parts.size < part_count { world.item.parts.push(dice.part()) }
  for at, edit part in world.item.parts {
    part.name = "part {at}"
    if dice.below(2) == 0 { part.need = :optional(dice.loss(step: 3)) }
  }

  // Parts and groups seldom clash unless room is all that's short.
  if dice.below(3) == 0 {
    for edit container in world.containers {
      container.limits.truncate(dice.below(2))
      container.limits.push(Limit {
        name: dice.name("limit"),
        rule: :at_most_parts(1 + dice.below(part_count - 1)),
      })
    }
  }

  names = world.item.parts.map(part => part.name)
  most_needs = dice.seldom_zero(3)
  for edit part in world.item.parts {
    part.needs = List.filled_by(dice.below(most_needs + 1), _ => dice.one_of(names))
  }

  world.item.groups = List.filled_by(dice.below(3), _ => Group {
    name: dice.name("group"),
    members: List.filled_by(dice.seldom_zero(part_count), _ => dice.one_of(names)),
    at_least: if dice.below(2) == 0 { 1 } else { dice.below(4) },
  })

  world
}

// Makes problems of up to eight parts, with or without links.
pub fn larger_world(seed: Int, has_links: Bool) -> World {
  if has_links {
    linked_world(u64(seed), part_count: 8)
  } else {
    random_world(u64(seed), most_parts: 8)
  }
}

// Makes a problem in which some conversions and merges wait on a property that no limit reads,
// either by a condition or because scaling it would overflow. Other conversions change it.
pub fn gated_world(seed: u64, numbers: Numbers) -> World {
  var world = random_world(seed, most_parts: 2, numbers)
  var dice = Dice { rng: random.new(~seed), numbers }
  for edit part in world.item.parts {
    for gate in gates { part.content.properties[gate] = :number(dice.amount()) }
  }

  world.conversions.truncate(2)
  for _ in 0..2 {
    opener = Conversion { name: "open", changes: [dice.change_to(gates)], loss: dice.loss() }
    world.conversions.insert(dice.below(world.conversions.size + 1), opener)
  }

  for edit conversion in world.conversions {
    dice.gate(edit conversion.when, edit conversion.changes)
  }

  for edit merge in world.merges {
    match dice.below(3) {
      0 => dice.gate(edit merge.host, edit merge.changes)
      1 => dice.gate(edit merge.guests, edit merge.changes)
      else => merge.adds.push(dice.one_of(gates))
    }
  }

  world
}

const gates: List<Text> = ["gate 1", "gate 2"]

fn Dice.gate(edit self, edit conditions: List<Condition>, edit changes: List<Change>) {
  gate = @one_of(gates)
  match @below(6) {
    0 => conditions.push(:at_most(gate, @amount()))
    1 => conditions.push(:lacks(gate))
    2 | 3 => changes.push(:scale(gate, [-1, 3, 100][@below(3)], 1 + @below(2)))
    else => {}
  }
}

// Makes conversions that may read anything, but only change the given properties.
pub fn conversions_of(
  properties: [Text],
  seed: u64,
  count: Size,
  numbers: Numbers,
) -> List<Conversion> {
  var dice = Dice { rng: random.new(seed), numbers }
  List.filled_by(count, _ => Conversion {
    name: dice.name("conversion"),
    when: dice.conditions()
      + properties.filter(_ => dice.below(9) == 0).map(name => Condition.has(name)),
    changes: List.filled_by(dice.seldom_zero(2), _ => dice.change_to(properties)),
    loss: dice.loss(),
  })
}

// Makes a notice that's drawn as a part is, so that the same limits bear on it.
pub fn random_notice(seed: u64, numbers: Numbers) -> Content {
  var dice = Dice { rng: random.new(seed +% 1), numbers }
  dice.part().content
}

// Puts a problem to the package.
pub fn planned(world: World, most_work: Size = Options {}.most_work) -> Plan {
  options = Options { most_conversions: world.most_conversions, most_work, notice: world.notice }
  refit.plan(world.item, world.containers, world.conversions, world.merges, options)
}

// Returns none if there's no plan. The default work has to be enough to tell.
pub fn plan_for(world: World) -> Plan? {
  planned(world) catch e {
    expect e is not :too_much_work(_)
    none
  }
}

// Rules that are drawn apart hardly ever call for a chain of conversions, or for a conversion
// before a merge. So this makes room scarce, and the conversions and merges fit to save it.
fn Dice.crowd(edit self, edit world: World) {
  for edit part in world.item.parts {
    part.content.properties["bytes"] = :number(@amount(4, 9))
    if @below(2) == 0 { part.need = :required }
  }

  for edit container in world.containers {
    container.limits.truncate(@below(2))
    container.limits.extend([
      Limit { name: @name("limit"), rule: :at_most_parts(1 + @below(3)) },
      Limit { name: @name("limit"), rule: :each([:at_most("bytes", @amount(2, 9))]) },
    ])
  }

  while world.conversions.size < 2 { world.conversions.push(@conversion()) }
  for edit conversion in world.conversions {
    conversion.when.truncate(@below(2))
    conversion.changes.truncate(@below(2))
    conversion.changes.push(:scale("bytes", 2 + @below(2), 5))
  }

  for edit merge in world.merges {
    merge = Merge { ..merge, host: [], guests: [], adds: ["bytes"] }
  }

  if world.merges.size == 2 and @below(2) == 0 { world.merges[1] = world.merges[0] }
}

fn Dice.below(edit self, count: Size) -> Size { @rng.below(count) }
fn Dice.one_of(edit self, texts: [Text]) -> Text { texts[@below(texts.size)] }

fn Dice.seldom_zero(edit self, most: Size) -> Size {
  if @below(25) == 0 { 0 } else { 1 + @below(most) }
}

// Names differ often enough to show a mix-up, but they also repeat.
fn Dice.name(edit self, noun: Str) -> Text { "{noun} {@below(6)}" }
fn Dice.kind(edit self) -> Text { @one_of(["image", "text"]) }
fn Dice.format(edit self) -> Text { @one_of(["a", "b", "c"]) }
fn Dice.measure(edit self) -> Text { @one_of(["bytes", "bytes", "pages"]) }

// Returns a number that stands for one from `least` to `most`.
fn Dice.amount(edit self, least: Int = -1, most: Int = 9) -> Int {
  small = least + @below(most - least + 1)
  match @numbers {
    :small => small
    :large => small * 100_000_000_000_000_000 + @below(3) - 1
    :extreme => match @below(6) {
      0 => Int.min_value() + @below(2)
      1 | 2 => Int.max_value() - @below(2)
      3 => Int.max_value() / 2 + @below(2)
      else => small
    }
  }
}

// Returns a loss that stands for up to three of `step`.
fn Dice.loss(edit self, step: Int = 1) -> u32 {
  small = @below(4) * step
  match @numbers {
    :small => u32(small)
    :large => u32(small * 400_000_000 + @below(2))
    :extreme => u32(if @below(2) == 0 { small } else { Int(u32.max_value()) - small })
  }
}

fn Dice.part(edit self) -> Part {
  var content = Content { kind: @kind() }
  if @below(10) > 0 { content.properties["format"] = :text(@format()) }
  if @below(10) > 0 { content.properties["bytes"] = :number(@amount()) }
  if @below(10) > 0 { content.properties["pages"] = :number(@amount()) }

  // Now and then, a property isn't of the type that the conditions expect.
  if @below(40) == 0 { content.properties["format"] = :number(@amount()) }
  if @below(40) == 0 { content.properties["bytes"] = :text(@format()) }
  Part {
    name: @name("part"),
    content,
    need: if @below(2) == 0 { :required } else { :optional(@loss(step: 3)) },
  }
}

fn Dice.condition(edit self) -> Condition {
  match @below(10) {
    0 | 1 => :kind([@kind()])
    2 => :one_of("format", [@format(), @format()])
    3 => :none_of("format", [@format()])
    4 => :number_in(@measure(), List.filled_by(4, _ => @amount()))
    5 => :at_least(@measure(), @amount())
    6 => :has(@measure())
    7 => :lacks("format")
    else => :at_most(@measure(), @amount(2, 12))
  }
}

fn Dice.conditions(edit self) -> List<Condition> {
  List.filled_by(@below(5) / 2, _ => @condition())
}

fn Dice.rule(edit self) -> Rule {
  match @below(9) {
    0 | 1 => :each([@condition()])
    2 => :at_least_parts(@below(3))
    3..=5 => :at_most_parts(@seldom_zero(2))
    else => :total_at_most(@measure(), @amount(-1, 17))
  }
}

fn Dice.container(edit self) -> Container {
  Container {
    name: @one_of(["box", "bag"]),
    limits: List.filled_by(@seldom_zero(4), _ => {
      Limit { name: @name("limit"), when: @conditions(), rule: @rule() }
    }),
    loss: @loss(),
  }
}

fn Dice.change(edit self) -> Change {
  match @below(10) {
    0 => :kind(@kind())
    1 | 2 => :text("format", @format())
    3 => :number(@measure(), @amount())
    4 => :cap(@measure(), @amount())
    5 => :remove(@one_of(["format", "pages"]))
    6 => :scale(@measure(), @amount(), max(1, @amount()))
    else => :scale(@measure(), 1 + @below(3), 2 + @below(2))
  }
}

fn Dice.change_to(edit self, properties: [Text]) -> Change {
  property = @one_of(properties)
  match @below(5) {
    0 => :text(property, @format())
    1 => :number(property, @amount())
    2 => :cap(property, @amount())
    3 => :remove(property)
    else => :scale(property, @below(4), 2)
  }
}

fn Dice.conversion(edit self) -> Conversion {
  Conversion {
    name: @name("conversion"),
    when: @conditions(),
    changes: List.filled_by(@seldom_zero(2), _ => @change()),
    loss: @loss(),
  }
}

fn Dice.merge(edit self) -> Merge {
  Merge {
    name: @name("merge"),
    host: @conditions(),
    guests: @conditions(),
    changes: List.filled_by(@below(2), _ => @change()),
    adds: [Text("bytes"), "pages"].filter(_ => @below(3) > 0),
    most_guests: if @below(3) == 0 { @below(3) } else { none },
    loss: @loss(),
    loss_per_guest: @loss() / 2,
  }
}
