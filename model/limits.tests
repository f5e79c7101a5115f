fn video(codec: Str, width: Int) -> Content {
  Content("video").with_text("codec", codec).with_number("width", width)
}

fn file(bytes: Int) -> Content { Content("file").with_number("bytes", bytes) }

test "a conditional limit binds only the parts that meet its conditions" {
  limit = Limit {
    name: "H.264 up to 1920 wide",
    when: [:kind(["video"]), :one_of("codec", ["h264"])],
    rule: :each([:at_most("width", 1920)]),
  }

  expect limit.is_met_by([video("h264", 1920), video("hevc", 3840), file(1)])
  expect not limit.is_met_by([video("h264", 1920), video("h264", 1921)])
  expect not limit.is_met_by([Content("video").with_text("codec", "h264")])
}

test "counts include their bounds, and leave out the other parts" {
  count = each(0..4)
  contents = List.filled(count, file(1)) + [video("h264", 1)]
  most = Limit { name: "most", when: [:kind(["file"])], rule: :at_most_parts(2) }
  least = Limit { name: "least", when: [:kind(["file"])], rule: :at_least_parts(2) }
  expect most.is_met_by(contents) == (count <= 2)
  expect least.is_met_by(contents) == (count >= 2)
}

test "a total is exact, and needs every part to state its share" {
  limit = Limit { name: "size", when: [:kind(["file"])], rule: :total_at_most("bytes", 10) }
  expect limit.is_met_by([file(4), file(6), video("h264", 1)])
  expect not limit.is_met_by([file(5), file(6)])
  expect not limit.is_met_by([Content("file")])
  expect not limit.is_met_by([file(Int.max_value()), file(Int.max_value()), file(2)])
}

test "a container names each limit that's broken" {
  container = Container {
    name: "mail",
    limits: [
      Limit { name: "files only", rule: :each([:kind(["file"])]) },
      Limit { name: "not empty", rule: :at_least_parts(1) },
      Limit { name: "one part", rule: :at_most_parts(1) },
    ],
  }

  expect container.accepts([file(1)])
  expect not container.accepts([])
  expect container.broken_limits([file(1), video("h264", 1)]) == ["files only", "one part"]
}
