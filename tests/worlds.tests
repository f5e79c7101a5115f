// Makes small random problems. They draw on few names and numbers, so that their rules overlap.

import random { Rng }
import refit { Change, Condition, Container, Content, Conversion, Item, Limit, Merge, Part, Rule }
import ./slow_model { World }

pub fn random_world(seed: u64, most_parts: Size) -> World {
  var rng = random.new(seed)
  World {
    item: Item {
      container: one_of(edit rng, ["box", "bag", "tin"]),
      parts: List.filled_by(1 + rng.below(most_parts), _ => part(edit rng)),
    },
    containers: List.filled_by(1 + rng.below(2), _ => container(edit rng)),
    conversions: List.filled_by(rng.below(4), _ => Conversion {
      name: "conversion",
      when: conditions(edit rng),
      changes: List.filled_by(1 + rng.below(2), _ => change(edit rng)),
      loss: loss(edit rng),
    }),
    merges: List.filled_by(rng.below(3), _ => merge(edit rng)),
  }
}

fn one_of(edit rng: Rng, texts: [Text]) -> Text { texts[rng.below(texts.size)] }
fn kind(edit rng: Rng) -> Text { one_of(edit rng, ["image", "text"]) }
fn format(edit rng: Rng) -> Text { one_of(edit rng, ["a", "b", "c"]) }
fn measure(edit rng: Rng) -> Text { one_of(edit rng, ["bytes", "bytes", "pages"]) }
fn amount(edit rng: Rng) -> Int { rng.below(11) - 1 }
fn loss(edit rng: Rng) -> u32 { u32(rng.below(4)) }

fn part(edit rng: Rng) -> Part {
  var content = Content { kind: kind(edit rng) }
  if rng.below(10) > 0 { content.properties["format"] = :text(format(edit rng)) }
  if rng.below(10) > 0 { content.properties["bytes"] = :number(amount(edit rng)) }
  if rng.below(10) > 0 { content.properties["pages"] = :number(amount(edit rng)) }
  Part {
    name: "part",
    content,
    need: if rng.below(2) == 0 { :required } else { :optional(loss(edit rng) * 3) },
  }
}

fn condition(edit rng: Rng) -> Condition {
  match rng.below(10) {
    0 | 1 => :kind([kind(edit rng)])
    2 => :one_of("format", [format(edit rng), format(edit rng)])
    3 => :none_of("format", [format(edit rng)])
    4 => :number_in(measure(edit rng), List.filled_by(4, _ => amount(edit rng)))
    5 => :at_least(measure(edit rng), amount(edit rng))
    6 => :has(measure(edit rng))
    7 => :lacks("format")
    else => :at_most(measure(edit rng), amount(edit rng) + 3)
  }
}

fn conditions(edit rng: Rng) -> List<Condition> {
  List.filled_by(rng.below(5) / 2, _ => condition(edit rng))
}

fn rule(edit rng: Rng) -> Rule {
  match rng.below(9) {
    0 | 1 => :each([condition(edit rng)])
    2 => :at_least_parts(rng.below(3))
    3..=5 => :at_most_parts(1 + rng.below(2))
    else => :total_at_most(measure(edit rng), rng.below(18))
  }
}

fn container(edit rng: Rng) -> Container {
  Container {
    name: one_of(edit rng, ["box", "bag"]),
    limits: List.filled_by(1 + rng.below(4), at => {
      Limit { name: "limit {at}", when: conditions(edit rng), rule: rule(edit rng) }
    }),
    loss: loss(edit rng),
  }
}

fn change(edit rng: Rng) -> Change {
  match rng.below(9) {
    0 => :kind(kind(edit rng))
    1 | 2 => :text("format", format(edit rng))
    3 => :number(measure(edit rng), amount(edit rng))
    4 => :cap(measure(edit rng), amount(edit rng))
    5 => :remove(one_of(edit rng, ["format", "pages"]))
    else => :scale(measure(edit rng), 1 + rng.below(3), 2 + rng.below(2))
  }
}

fn merge(edit rng: Rng) -> Merge {
  Merge {
    name: "merge",
    host: conditions(edit rng),
    guests: conditions(edit rng),
    changes: List.filled_by(rng.below(2), _ => change(edit rng)),
    adds: [Text("bytes"), "pages"].filter(_ => rng.below(3) > 0),
    most_guests: if rng.below(3) == 0 { rng.below(3) } else { none },
    loss: loss(edit rng),
    loss_per_guest: loss(edit rng) / 2,
  }
}
