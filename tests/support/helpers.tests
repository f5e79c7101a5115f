import refit {
  Condition, Container, Content, Conversion, Failure, Group, Item, Limit, Loss, Merge, Options,
  Part, Plan, Step, Treatment,
}

// How the text of an incomplete failure ends.
pub const ran_out = "; the work ran out, so this may be incomplete"

// A fiftieth of the default work, which takes well under a second once it's built.
pub const little_work = Options { most_work: 100_000_000 }

pub fn video(codec: Str, width: Int = 1920) -> Content {
  Content("video").with_text("codec", codec).with_number("width", width)
}

pub fn audio(codec: Str) -> Content { Content("audio").with_text("codec", codec) }

pub fn file(format: Str, bytes: Int) -> Content {
  Content("file").with_text("format", format).with_number("bytes", bytes)
}

pub fn required(name: Str, content: Content) -> Part { Part { name, content } }

pub fn optional(name: Str, content: Content, loss: Loss) -> Part {
  Part { name, content, need: :optional(loss) }
}

pub fn needing(part: Part, needs: [Text]) -> Part { Part { ..part, needs } }

pub fn mkv(parts: [Part]) -> Item { Item { container: "mkv", parts } }
pub fn mail(parts: [Part]) -> Item { Item { container: "mail", parts } }
pub fn mailbox(limits: [Limit]) -> Container { Container { name: "mail", limits } }

pub fn mp4(limits: [Limit]) -> Container { Container { name: "mp4", limits } }

pub fn film(tracks: [Part], groups: [Group] = []) -> Item {
  Item { container: "mp4", parts: [required("picture", video("h264"))] + tracks, groups }
}

pub fn commented_film(codec: Str) -> Item {
  notes = needing(optional("notes", Content("subtitles"), 2), ["commentary"])
  film([optional("commentary", audio(codec), 5), notes])
}

pub fn aac_audio() -> Limit { Limit { ..codecs("audio", ["aac"]), name: "AAC audio" } }

pub fn to_aac() -> Conversion {
  Conversion { name: "to AAC", when: of_kind("audio"), changes: [:text("codec", "aac")], loss: 6 }
}

pub fn no_subtitles() -> Container {
  mp4([Limit { ..at_most(0, "subtitles"), name: "no subtitles" }, aac_audio()])
}

// Returns how a call fails. The test fails if the call gets a plan.
pub fn failure_of(call: fn() -> Plan fails Failure) -> Failure {
  _ = call() catch e { return e }
  panic("there is a plan")
}

// Returns the text of a call's failure.
pub fn refusal(
  item: Item,
  containers: [Container],
  conversions: [Conversion] = [],
  merges: [Merge] = [],
  options: Options = Options {},
) -> Text {
  failure_of(() => refit.plan(item, containers, conversions, merges, options)).text()
}

pub fn of_kind(kind: Str) -> List<Condition> { [:kind([kind])] }

pub fn codecs(kind: Str, allowed: [Text]) -> Limit {
  Limit { name: "{kind} codec", when: of_kind(kind), rule: :each([:one_of("codec", allowed)]) }
}

pub fn at_most(count: Size, kind: Str) -> Limit {
  Limit { name: "{kind} count", when: of_kind(kind), rule: :at_most_parts(count) }
}

pub fn total_bytes(most: Int) -> Limit {
  Limit { name: "total size", rule: :total_at_most("bytes", most) }
}

pub fn treatments(plan: Plan) -> List<Treatment> {
  plan.decisions.map(decision => decision.treatment)
}

pub fn recode(from: Str, to: Str, loss: Loss) -> Conversion {
  Conversion {
    name: "{from} to {to}",
    when: [:one_of("codec", [from])],
    changes: [:text("codec", to)],
    loss,
  }
}

pub fn shrink(format: Str, percent: Int, loss: Loss) -> Conversion {
  Conversion {
    name: "shrink {format}",
    when: [:one_of("format", [format])],
    changes: [:scale("bytes", percent, 100)],
    loss,
  }
}

// Returns a line for each part, with each of its changes and the reason.
pub fn summary(plan: Plan) -> List<Text> {
  plan.decisions.map(decision => match decision.treatment {
    :keep => "keep"
    :convert(steps) => listed(steps)
    :merge(merging) => "{listed(merging.conversions + [merging.merge])} into {merging.host}"
    :drop(limit) if decision.dropped_needs.is_empty() => "drop ({limit})"
    :drop(limit) => "drop ({limit}) with {decision.dropped_needs.map(part => part.name).join(", ")}"
  })
}

fn listed(steps: [Step]) -> Text {
  steps.map(step => "{step.name} ({step.forced_by})").join(", ")
}

pub fn noted_film() -> Item {
  var item = commented_film("dts")
  item.parts[2].need = :required
  item
}

pub fn sized_pdf(name: Str, size: Int, loss: u32, needs: [Text] = []) -> Part {
  needing(optional(name, file("pdf", size * 1_000_000), loss), needs)
}

const languages: List<Text> = ["en", "fr", "de"]
pub const sound = Group { name: "sound", members: languages }

pub fn dubbed_film(codec: Str, groups: [Group]) -> Item {
  film(languages.map(language => optional(language, audio(codec), 5)), groups)
}

// Each needs the one before it, and in a loop the first needs the last.
pub fn chain_of(part: Part, count: Size, is_loop: Bool) -> List<Part> {
  List.filled_by(count, at => {
    before = if at > 0 { at - 1 } else if is_loop { count - 1 } else { 0 }
    needing(Part { ..part, name: "{at}" }, ["{before}"])
  })
}

pub fn player() -> Container {
  h264_width = Limit {
    name: "H.264 width",
    when: [:one_of("codec", ["h264"])],
    rule: :each([:at_most("width", 1920)]),
  }

  Container {
    name: "mkv",
    limits: [h264_width, codecs("video", ["h264"]), codecs("audio", ["aac"])],
  }
}
