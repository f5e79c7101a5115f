// Large made-up items, each with a recipient that it doesn't fit.

import random
import refit { Container, Content, Conversion, Failure, Item, Limit, Merge, Options, Part }
import ./linked
import ./plain

pub type Workload =
  | film
  | album
  | mail
  | archives
  | overfull
  | chains
  | photos
  | signed
  | indexed
  | serial
  | fonts
  | sampled
  | pictures
  | kinds
  | program
  | subtitled
  | alike

pub data Problem {
  item: Item,
  containers: List<Container>,
  conversions: List<Conversion> = [],
  merges: List<Merge> = [],
}

pub fn Workload.problem(self, part_count: Size) -> Problem {
  match self {
    :film => film(part_count)
    :album => album(part_count)
    :mail => attachments(part_count)
    :archives => archives(part_count)
    :overfull => overfull(part_count)
    :chains => chains(part_count)
    :photos => photos(part_count)
    :signed => linked.signed(part_count)
    :indexed => linked.indexed(part_count)
    :serial => linked.serial(part_count)
    :fonts => linked.fonts(part_count)
    :sampled => linked.sampled(part_count)
    :pictures => plain.pictures(part_count)
    :kinds => plain.kinds(part_count, 6, part_count / 12)
    :program => plain.program(part_count)
    :subtitled => plain.subtitled(part_count)
    :alike => plain.alike(part_count)
  }
}

pub fn Problem.plan(self, options: Options = Options {}) -> refit.Plan {
  refit.plan(@item, @containers, @conversions, @merges, options)
}

// Plans the item, and says in a few words how that ended.
pub fn Workload.run(self, part_count: Size, options: Options = Options {}) -> Text {
  plan = @problem(part_count).plan(options) catch e { return describe(e) }
  "loss {plan.loss}"
}

fn describe(failure: Failure) -> Text {
  match failure {
    :cannot_carry(conflicts) => {
      count = conflicts.sum(conflict => conflict.parts.size)
      "can't carry {count} parts{if failure.is_incomplete() { ", incomplete" } else { "" }}"
    }
    :no_container(_) => "no container"
    :too_much_work(unfinished) => {
      best = unfinished.best else return "too much work, with no plan"
      "too much work, with a plan of loss {best.loss}"
    }
    :unknown_part(_) | :ambiguous_part(_) => "{failure}"
  }
}

// A video with many sound and subtitle tracks, for a player that takes only a few.
fn film(track_count: Size) -> Problem {
  var rng = random.new(1)
  picture = Content("video").with_text("codec", "hevc").with_number("rate", 40_000)
  tracks = List.filled_by(track_count, at => {
    (kind, codecs) = if at % 4 == 0 {
      ("audio", ["dts", "ac3", "aac"])
    } else {
      ("text", ["pgs", "ass", "srt"])
    }

    rate = if kind == "audio" { 200 + rng.below(1500) } else { 1 }
    Part {
      name: "track {at}",
      content: Content(kind).with_text("codec", codecs[rng.below(3)]).with_number("rate", rate),
      need: if at < 2 { :required } else { :optional(u32(1 + rng.below(30))) },
    }
  })

  Problem {
    item: Item { container: "mkv", parts: [Part { name: "picture", content: picture }] + tracks },
    containers: [player("mp4", 3, 8), player("ts", 4, 0), player("mov", 2, 2)],
    conversions: [
      recode(["hevc"], "h264", 20),
      recode(["dts", "ac3"], "aac", 4),
      recode(["dts"], "ac3", 2),
      recode(["ass"], "srt", 1),
      recode(["pgs"], "srt", 6),
      scale("codec", "h264", "rate", 50, 15),
      scale("codec", "h264", "rate", 35, 30),
      scale("codec", "aac", "rate", 50, 3),
    ],
    merges: [
      Merge {
        name: "burn in",
        host: [:kind(["video"])],
        guests: [:kind(["text"])],
        changes: [:text("codec", "h264")],
        most_guests: 1,
        loss: 22,
      },
      Merge {
        name: "mix",
        host: [:kind(["audio"])],
        guests: [:kind(["audio"])],
        most_guests: 1,
        loss: 12,
      },
    ],
  }
}

fn player(name: Str, sound_tracks: Size, subtitles: Size) -> Container {
  Container {
    name,
    limits: [
      Limit { name: "codec", rule: :each([:one_of("codec", ["h264", "aac", "ac3", "srt"])]) },
      Limit { name: "sound tracks", when: [:kind(["audio"])], rule: :at_most_parts(sound_tracks) },
      Limit { name: "subtitles", when: [:kind(["text"])], rule: :at_most_parts(subtitles) },
      Limit { name: "bit rate", rule: :total_at_most("rate", 21_500) },
    ],
  }
}

// Attachments of 1 MB on average, which have to shrink to 60% of that, and be zipped down to ten.
fn attachments(part_count: Size) -> Problem {
  var rng = random.new(1)
  parts = List.filled_by(part_count, at => Part {
    name: "file {at}",
    content: Content("file")
      .with_text("format", ["jpeg", "heic", "pdf"][rng.below(3)])
      .with_number("bytes", 1 + rng.below(2_000_000)),
    need: if at % 3 == 0 { :required } else { :optional(u32(10 + rng.below(50))) },
  })

  Problem {
    item: Item { container: "mail", parts },
    containers: [mailbox(part_count, 10)],
    conversions: [
      Conversion {
        name: "to jpeg",
        when: [:one_of("format", ["heic"])],
        changes: [:text("format", "jpeg"), :scale("bytes", 3, 2)],
        loss: 1,
      },
      scale("format", "jpeg", "bytes", 60, 3),
      scale("format", "jpeg", "bytes", 25, 10),
      scale("format", "pdf", "bytes", 70, 2),
    ],
    merges: [zip()],
  }
}

fn mailbox(part_count: Size, most_parts: Size) -> Container {
  Container {
    name: "mail",
    limits: [
      Limit { name: "format", rule: :each([:none_of("format", ["heic"])]) },
      Limit { name: "attachments", rule: :at_most_parts(most_parts) },
      Limit { name: "total size", rule: :total_at_most("bytes", 600_000 * part_count) },
    ],
  }
}

// The same mail, but with any number of attachments and no zip.
fn album(part_count: Size) -> Problem {
  Problem { ..attachments(part_count), containers: [mailbox(part_count, part_count)], merges: [] }
}

// The same mail, but no part may have over a quarter of the total, so it takes three archives.
fn archives(part_count: Size) -> Problem {
  var problem = Problem { ..attachments(part_count), merges: [zip(), zip(), zip()] }
  part_size = Limit { name: "part size", rule: :each([:at_most("bytes", 150_000 * part_count)]) }
  problem.containers[0].limits.push(part_size)
  problem
}

// The same mail, but with every part required and too little room, so that there's no plan.
fn overfull(part_count: Size) -> Problem {
  var problem = Problem { ..attachments(part_count), containers: [mailbox(part_count / 3, 10)] }
  for edit part in problem.item.parts { part.need = :required }
  problem
}

// The same mail, but with six more conversions, which any part can go through in any order.
fn chains(part_count: Size) -> Problem {
  var problem = attachments(part_count)
  problem.conversions.append(List.filled_by(6, n => {
    Conversion { name: "shrink", changes: [:scale("bytes", 90 - 7 * n, 100)], loss: u32(2 + n) }
  }))

  problem
}

// Required photos that each have several ways to shrink, and that have to be packed into three
// zips.
fn photos(part_count: Size) -> Problem {
  sizes = [21, 34, 47, 52, 63, 76, 81, 89]
  parts = List.filled_by(part_count, at => Part {
    name: "photo {at}",
    content: Content("image").with_number("bytes", 100_000 * sizes[at % sizes.size]),
  })

  limits = [
    Limit { name: "attachments", rule: :at_most_parts(3) },
    Limit { name: "part size", rule: :each([:at_most("bytes", 4_000_000)]) },
  ]

  images = [refit.Condition.kind(["image"])]
  Problem {
    item: Item { container: "mail", parts },
    containers: [Container { name: "mail", limits }],
    conversions: [(70, 2), (50, 5), (30, 11), (25, 12)].map(((percent, loss)) => Conversion {
      name: "to {percent}%",
      when: images,
      changes: [:scale("bytes", percent, 100)],
      loss: u32(loss),
    }),
    merges: List.filled(3, Merge {
      name: "zip",
      host: images,
      guests: images,
      changes: [:kind("zip")],
      adds: ["bytes"],
      loss: 3,
    }),
  }
}

fn recode(from: [Text], to: Str, loss: u32) -> Conversion {
  Conversion {
    name: "to {to}",
    when: [:one_of("codec", from)],
    changes: [:text("codec", to)],
    loss,
  }
}

fn scale(property: Str, value: Str, amount: Str, percent: Int, loss: u32) -> Conversion {
  Conversion {
    name: "{value} at {percent}%",
    when: [:one_of(property, [value])],
    changes: [:scale(amount, percent, 100)],
    loss,
  }
}

fn zip() -> Merge {
  Merge {
    name: "zip",
    host: [],
    guests: [],
    changes: [:text("format", "zip")],
    adds: ["bytes"],
    loss: 5,
    loss_per_guest: 1,
  }
}
