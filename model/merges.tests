fn file(bytes: Int) -> Content { Content("file").with_number("bytes", bytes) }

fn zip() -> Merge {
  Merge {
    name: "zip",
    host: [:kind(["file"])],
    guests: [:kind(["file"])],
    changes: [:kind("archive")],
    adds: ["bytes"],
    most_guests: 2,
    loss: 1,
  }
}

test "the result is the changed host, with the guests' numbers added" {
  merged =
    zip().apply(file(1).with_text("owner", "ann"), [file(2), file(4).with_text("owner", "bo")])
  expect merged == Content("archive").with_number("bytes", 7).with_text("owner", "ann")
}

test "a property that's listed twice is added once" {
  expect Merge { ..zip(), adds: ["bytes", "bytes"] }.apply(file(1), [file(2)])?.number("bytes") == 3
}

test "it needs at least one guest, and no more than its limit" {
  count = each(0..4)
  expect (zip().apply(file(1), List.filled(count, file(1))) is not none) == (1 <= count <= 2)
}

test "every part has to meet its conditions, and state what's added" {
  odd = each(Content("file"), Content("video").with_number("bytes", 1))
  expect zip().apply(odd, [file(1)]) is none
  expect zip().apply(file(1), [file(1), odd]) is none
}

test "a sum that would overflow stops the merge" {
  expect zip().apply(file(Int.max_value()), [file(1)]) is none
  expect zip().apply(file(Int.max_value()), [file(1), file(-1)]) is not none
}
