import random
import ../bench/plain
import ../model/items { Item, Part }
import ./signs { signed_properties }

fn recode(from: Str, to: Str, loss: u32) -> Conversion {
  Conversion {
    name: "{from} to {to}",
    when: [:one_of("format", [from])],
    changes: [:text("format", to)],
    loss,
  }
}

fn all_routes(start: Content, conversions: [Conversion]) -> List<Route> {
  var budget = Budget { left: Int.max_value() }
  routes_within(start, conversions, edit budget)
}

fn routes_within(start: Content, conversions: [Conversion], edit budget: Budget) -> List<Route> {
  usable = List.filled_by(conversions.size, at => Size(at))
  item = Item { container: "mail", parts: [Part { name: "part", content: start }] }
  sizes = Sizes.of([], conversions, usable, [], signed_properties(item, conversions, usable, []))
  toolbox = Toolbox { conversions, usable, sizes }
  var finder = Finder(start, toolbox)
  finder.find(1_000_000, toolbox, edit budget)
  expect finder.unlisted_loss() is none
  finder.routes.value
}

fn chains(start: Content, conversions: [Conversion]) -> List<List<Size>> {
  all_routes(start, conversions).map(route => route.conversions)
}

test "a cycle ends, even if it loses nothing" {
  start = Content("file").with_text("format", "a")
  expect chains(start, [recode("a", "b", 0), recode("b", "a", 0)]) == [[], [0]]
}

test "a longer route to the same content is kept only if it loses less" {
  start = Content("file").with_text("format", "a")
  detour: List<Conversion> = [recode("a", "b", 1), recode("b", "c", 1)]
  expect chains(start, detour + [recode("a", "c", 3)]) == [[], [0], [0, 1], [2]]
  expect chains(start, detour + [recode("a", "c", 2)]) == [[], [0], [2]]
}

test "a conversion that scales is used once" {
  halve = Conversion { name: "halve", changes: [:scale("bytes", 1, 2)], loss: 1 }
  expect chains(Content("file").with_number("bytes", 64), [halve]) == [[], [0]]
}

test "a route that loses more is kept if it saves a conversion for later" {
  conversions = [
    Conversion { name: "halve", changes: [:scale("bytes", 1, 2)], loss: 1 },
    Conversion { name: "trim", changes: [:cap("bytes", 32)], loss: 5 },
  ]

  routes = all_routes(Content("file").with_number("bytes", 64), conversions)
  expect routes.any(route => route.content.number("bytes") == 16)
}

test "conversions between every pair of twelve formats make twelve routes" {
  var conversions = List<Conversion>()
  for from in 0..12 {
    for to in 0..12 { conversions.push(recode("{from}", "{to}", 1)) }
  }

  expect all_routes(Content("file").with_text("format", "0"), conversions).size == 12
}

test "twelve formats make twelve routes even if each step scales the size, and rounds it" {
  conversions = plain.format_table(List.filled_by(12, at => ("{at}", 3 + at * at)))
  expect all_routes(plain.picture("5", 4_123_457).content, conversions).size == 12
}

test "a step that would be worth repeating isn't repeated, and a dearer one is kept in its place" {
  var conversions = [recode("a", "b", 1), recode("b", "a", 1), recode("a", "b", 5)]
  for edit conversion in conversions { conversion.changes.push(:scale("bytes", 1, 2)) }
  start = Content("file").with_text("format", "a").with_number("bytes", 64)
  expect chains(start, conversions) == [[], [0], [0, 1], [2], [2, 1], [0, 1, 2]]
}

// The search keeps two copies of each route's content, and the default work should fit in 2 GB.
test "every byte that the routes hold costs at least five units of work" (seed: u64) {
  var rng = random.new(seed), start = Content("x".repeat(rng.below(2000)))
  for n in 0..rng.below(50) {
    start = start.with_text("{n}".repeat(1 + rng.below(200)), "x".repeat(rng.below(2000)))
  }

  conversions = List.filled_by(rng.below(4), n => {
    Conversion { name: "tag", changes: [:text("tag {n}", "x".repeat(rng.below(9000)))], loss: 1 }
  })

  var budget = Budget { left: Int.max_value() }, held = 0
  for route in routes_within(start, conversions, edit budget)[1..] {
    held += route.content.kind.size
    for name, _ in route.content.properties {
      held += name.size + (route.content.text(name)?.size else 0)
    }
  }

  expect Int.max_value() - budget.left >= 5 * held
}
