import ../model/limits { Limit }

fn shapes_under(limits: [Limit]) -> List<Shape> {
  zip = Merge { name: "zip", host: [], guests: [], adds: ["bytes"], loss: 0 }
  start = Content("archive").with_number("bytes", 1)
  var budget = Budget { left: Int.max_value() }
  shapes_for(Container { name: "mail", limits }, zip, start, edit budget)
}

fn bytes(low: Int, high: Int) -> List<Band> { [Band { property: "bytes", low, high }] }

test "a limit on each part bounds the sum, unless it's for another kind" {
  shapes = shapes_under([
    Limit { name: "part size", rule: :each([:at_most("bytes", 10)]) },
    Limit { name: "image size", when: [:kind(["image"])], rule: :each([:at_most("bytes", 5)]) },
  ])

  expect shapes == [Shape { bands: bytes(Int.min_value(), 10), totals: [none, none] }]
}

test "a total that counts only large parts makes a small shape and a large one" {
  shapes = shapes_under([
    Limit { name: "large", when: [:at_least("bytes", 5)], rule: :total_at_most("bytes", 20) },
  ])

  expect shapes == [
    Shape { bands: bytes(Int.min_value(), 4), totals: [none] },
    Shape { bands: bytes(5, Int.max_value()), totals: [some("bytes")] },
  ]
}

test "a list of allowed numbers makes a shape for each, even the largest Int" {
  most = Int.max_value()
  shapes = shapes_under([Limit { name: "size", rule: :each([:number_in("bytes", [most, 2, 2])]) }])
  expect shapes.map(shape => shape.bands) == [bytes(2, 2), bytes(most, most)]
}
