// Fits a film to a television that plays only some formats, and prints the plan.

import refit { Container, Content, Conversion, Item, Limit, Merge, Part, Step, Treatment }

fn film() -> Item {
  picture = Content("video").with_text("codec", "h264").with_number("width", 3840)
  Item {
    container: "mkv",
    parts: [
      Part { name: "picture", content: picture },
      Part { name: "sound", content: Content("audio").with_text("codec", "dts") },
      Part {
        name: "dub",
        content: Content("audio").with_text("codec", "aac"),
        need: :optional(15),
      },
      Part {
        name: "commentary",
        content: Content("audio").with_text("codec", "aac"),
        need: :optional(5),
      },
      Part { name: "subtitles", content: Content("subtitles").with_text("codec", "pgs") },
    ],
  }
}

fn television() -> List<Container> {
  mp4 = Container {
    name: "mp4",
    limits: [
      Limit { name: "video and audio only", rule: :each([:kind(["video", "audio"])]) },
      Limit {
        name: "H.264 up to 1920 wide",
        when: [:one_of("codec", ["h264"])],
        rule: :each([:at_most("width", 1920)]),
      },
      Limit {
        name: "AAC audio",
        when: [:kind(["audio"])],
        rule: :each([:one_of("codec", ["aac"])]),
      },
      Limit { name: "two audio tracks", when: [:kind(["audio"])], rule: :at_most_parts(2) },
    ],
  }

  avi = Container {
    name: "avi",
    limits: mp4.limits + [Limit { name: "two tracks", rule: :at_most_parts(2) }],
  }

  [avi, mp4]
}

fn conversions() -> List<Conversion> {
  [
    Conversion {
      name: "downscale",
      when: [:kind(["video"])],
      changes: [:cap("width", 1920)],
      loss: 20,
    },
    Conversion {
      name: "encode as AAC",
      when: [:kind(["audio"])],
      changes: [:text("codec", "aac")],
      loss: 4,
    },
  ]
}

fn burn_in() -> Merge {
  Merge {
    name: "burn in",
    host: [:kind(["video"])],
    guests: [:kind(["subtitles"])],
    most_guests: 1,
    loss: 10,
  }
}

fn describe(treatment: Treatment) -> Text {
  match treatment {
    :keep => "keep"
    :convert(steps) => describe_steps(steps)
    :merge(merging) => describe_steps(merging.conversions + [merging.merge])
    :drop(limit) => "drop ({limit})"
  }
}

fn describe_steps(steps: [Step]) -> Text {
  steps.map(step => "{step.name} ({step.forced_by})").join(", then ")
}

fn main() {
  plan = refit.plan(film(), television(), conversions(), [burn_in()])
  Console.print("Send as {plan.container}, with a loss of {plan.loss}.")
  for decision in plan.decisions {
    Console.print("{decision.part}: {describe(decision.treatment)}")
  }
}
