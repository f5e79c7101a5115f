fn photo(bytes: Int) -> Content {
  Content("image").with_text("format", "heic").with_number("bytes", bytes)
}

fn bytes_after(change: Change) -> Int? { (try changed(photo(10), [change])).number("bytes") }

test bytes_after {
  :number("bytes", 99)  => 99
  :cap("bytes", 4)      => 4
  :cap("bytes", 11)     => 10
  :scale("bytes", 1, 2) => 5
  :scale("bytes", 1, 3) => 4
  :scale("bytes", 4, 3) => 14
  :remove("bytes")      => none
  :remove("format")     => 10
}

test "a conversion makes its changes in order, and only to a part that meets its conditions" {
  to_pdf = Conversion {
    name: "to PDF",
    when: [:kind(["image"])],
    changes: [:kind("document"), :text("format", "pdf"), :cap("bytes", 8), :scale("bytes", 1, 2)],
    loss: 1,
  }

  expected = Content("document").with_text("format", "pdf").with_number("bytes", 4)
  expect to_pdf.apply(photo(10)) == expected
  expect to_pdf.apply(expected) is none
}

test "capping or scaling doesn't make up a number that the part didn't state" {
  property = each("width", "format")
  expect changed(photo(10), [:cap(property, 1), :scale(property, 1, 2)]) == photo(10)
}

test "a number that would overflow stops the conversion" {
  expect changed(photo(Int.max_value()), [:scale("bytes", 3, 2)]) is none
  expect changed(photo(Int.max_value()), [:scale("bytes", 3, 3)]) == photo(Int.max_value())
}
