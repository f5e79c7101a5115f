import ../model/content { Content }
import ../model/conversions { Conversion }
import ../model/items { Item, Part }
import ../model/limits { Container, Limit }
import ./drafts { Assignment }
import ./links { Links }
import ./routes { Route }
import ./surveys { Survey }

test "tidying takes a draft back to its own container, and undoes what isn't needed there" {
  part = Part {
    name: "photo",
    content: Content("image").with_number("bytes", 4),
    need: :optional(0),
  }

  halve = Conversion { name: "halve", changes: [:scale("bytes", 1, 2)], loss: 0 }
  var budget = Budget { left: Int.max_value() }
  item = Item { container: "mail", parts: List.filled(3, part) }
  containers = [
    Container { name: "chat", limits: [Limit { name: "size", rule: :total_at_most("bytes", 4) }] },
    Container { name: "mail", limits: [Limit { name: "size", rule: :total_at_most("bytes", 10) }] },
  ]

  var survey = Survey.of(item, containers, [halve], [], none)
  survey.extend(edit budget)
  job = survey.job()

  kept = Assignment { role: :carried }
  halved = Assignment { route: 1, role: :carried }
  wasteful = Draft { container: 0, assignments: [Assignment { role: :dropped }, halved, halved] }
  expect tidy(job, wasteful) == Draft { container: 1, assignments: [kept, kept, halved] }
}

test "tidying only puts a part back along with what it needs, and only if they all fit" {
  part = Part { name: "scan", content: Content("file").with_number("bytes", 4), need: :optional(1) }
  (room, expected) = each((7, [0, 0, 0]), (8, [1, 1, 0]), (12, [1, 1, 1]))
  job = Job {
    item: Item { container: "mail", parts: List.filled(3, part) },
    containers: [
      Container {
        name: "mail",
        limits: [Limit { name: "size", rule: :total_at_most("bytes", room) }],
      },
    ],
    conversions: [],
    merges: [],
    routes: List.filled(3, Frozen.of([Route { content: part.content }])),
    links: Links { needs: Map.of_pairs([(0, [1]), (1, [0]), (2, [1])]) },
  }

  empty = Draft { container: 0, assignments: List.filled(3, Assignment { role: :dropped }) }
  expect tidy(job, empty).assignments.map(assignment => Int(assignment.role is :carried))
    == expected
}
