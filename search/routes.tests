import random

fn recode(from: Str, to: Str, loss: u32) -> Conversion {
  Conversion {
    name: "{from} to {to}",
    when: [:one_of("format", [from])],
    changes: [:text("format", to)],
    loss,
  }
}

fn every_position(conversions: [Conversion]) -> List<Size> {
  List.filled_by(conversions.size, at => Size(at))
}

fn all_routes(start: Content, conversions: [Conversion]) -> List<Route> {
  var budget = Budget { left: Int.max_value() }
  routes_from(start, conversions, every_position(conversions), none, edit budget)
}

fn chains(start: Content, conversions: [Conversion]) -> List<List<Size>> {
  all_routes(start, conversions).map(route => route.conversions)
}

test "a cycle ends, even if it loses nothing" {
  start = Content("file").with_text("format", "a")
  expect chains(start, [recode("a", "b", 0), recode("b", "a", 0)]) == [[], [0]]
}

test "a longer route to the same content is kept only if it loses less" {
  start = Content("file").with_text("format", "a")
  detour: List<Conversion> = [recode("a", "b", 1), recode("b", "c", 1)]
  expect chains(start, detour + [recode("a", "c", 3)]) == [[], [0], [2], [0, 1]]
  expect chains(start, detour + [recode("a", "c", 2)]) == [[], [0], [2]]
}

test "a conversion that scales is used once" {
  halve = Conversion { name: "halve", changes: [:scale("bytes", 1, 2)], loss: 1 }
  expect chains(Content("file").with_number("bytes", 64), [halve]) == [[], [0]]
}

test "a route that loses more is kept if it saves a conversion for later" {
  conversions = [
    Conversion { name: "halve", changes: [:scale("bytes", 1, 2)], loss: 1 },
    Conversion { name: "trim", changes: [:cap("bytes", 32)], loss: 5 },
  ]

  routes = all_routes(Content("file").with_number("bytes", 64), conversions)
  expect routes.any(route => route.content.number("bytes") == 16)
}

test "conversions between every pair of twelve formats make twelve routes" {
  var conversions = List<Conversion>()
  for from in 0..12 {
    for to in 0..12 { conversions.push(recode("{from}", "{to}", 1)) }
  }

  expect all_routes(Content("file").with_text("format", "0"), conversions).size == 12
}

// The search keeps two copies of each route's content, and the default work should fit in 2 GB.
test "every byte that the routes hold costs at least five units of work" (seed: u64) {
  var rng = random.new(seed), start = Content("x".repeat(rng.below(2000)))
  for n in 0..rng.below(50) {
    start = start.with_text("{n}".repeat(1 + rng.below(200)), "x".repeat(rng.below(2000)))
  }

  conversions = List.filled_by(rng.below(4), n => {
    Conversion { name: "tag", changes: [:text("tag {n}", "x".repeat(rng.below(9000)))], loss: 1 }
  })

  var budget = Budget { left: Int.max_value() }, held = 0
  for route in routes_from(
    start,
    conversions,
    every_position(conversions),
    none,
    edit budget,
  )[1..] {
    held += route.content.kind.size
    for name, _ in route.content.properties {
      held += name.size + (route.content.text(name)?.size else 0)
    }
  }

  expect Int.max_value() - budget.left >= 5 * held
}
