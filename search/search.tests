import ../model/content { Content }
import ../model/conversions { Conversion }
import ../model/items { Item, Part }
import ../model/limits { Container, Limit }
import ./drafts { Assignment }
import ./routes { routes_from }

test "tidying takes a draft back to its own container, and undoes what isn't needed there" {
  part = Part {
    name: "photo",
    content: Content("image").with_number("bytes", 4),
    need: :optional(0),
  }

  halve = Conversion { name: "halve", changes: [:scale("bytes", 1, 2)], loss: 0 }
  var budget = Budget { left: Int.max_value() }
  job = Job {
    item: Item { container: "mail", parts: List.filled(3, part) },
    containers: [
      Container {
        name: "chat",
        limits: [Limit { name: "size", rule: :total_at_most("bytes", 4) }],
      },
      Container {
        name: "mail",
        limits: [Limit { name: "size", rule: :total_at_most("bytes", 10) }],
      },
    ],
    conversions: [halve],
    merges: [],
    routes: List.filled(3, Frozen.of(routes_from(part.content, [halve], [0], none, edit budget))),
  }

  kept = Assignment { role: :carried }
  halved = Assignment { route: 1, role: :carried }
  wasteful = Draft { container: 0, assignments: [Assignment { role: :dropped }, halved, halved] }
  expect tidy(job, wasteful) == Draft { container: 1, assignments: [kept, kept, halved] }
}
