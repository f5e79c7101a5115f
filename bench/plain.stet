// Made-up mails that have a plain answer, and a great many ways to get a worse one.

import refit { Container, Content, Conversion, Item, Limit, Merge, Part }
import ./common { burn_in, jpeg_only, megabytes }
import ./workloads { Problem }

// Each format has a weight, which its files' sizes are in proportion to.
pub const formats: List<(Text, Int)> = [
  ("JPEG", 10),
  ("PNG", 40),
  ("WebP", 7),
  ("AVIF", 5),
  ("HEIC", 6),
  ("GIF", 30),
]

// Sizes from 0.1 to 2 MB, in no order.
pub fn size(n: Int) -> Int { 100_000 + 1000 * (37 * n * n % 1901) }

pub fn halve() -> Conversion {
  Conversion { name: "halve", changes: [:scale("bytes", 1, 2)], loss: 8 }
}

pub fn picture(format: Str, bytes: Int) -> Part {
  content = Content("image").with_text("format", format).with_number("bytes", bytes)
  Part { name: "picture", content }
}

// Changes a picture's format, and scales its size by the new weight over the old.
pub fn reformat(from: Str, to: Str, new_weight: Int, old_weight: Int) -> Conversion {
  Conversion {
    name: "{from} to {to}",
    when: [:one_of("format", [from])],
    changes: [:text("format", to), :scale("bytes", new_weight, old_weight)],
    loss: 1,
  }
}

// Returns a conversion from each format to each other.
pub fn format_table(weights: [(Text, Int)]) -> List<Conversion> {
  weights.flat_map(((from, old_weight)) => {
    others = weights.filter(((to, _)) => to != from)
    others.map(((to, new_weight)) => reformat(from, to, new_weight, old_weight))
  })
}

// Pictures in six formats, for a recipient who takes only one. Twenty have 25 MB of room.
pub fn pictures(count: Size) -> Problem {
  parts = List.filled_by(count, at => picture(formats[(at + 1) % 6].0, size(at + 1) + at + 1))
  Problem {
    ..fitting(parts, [jpeg_only(), megabytes(count * 5 / 4)]),
    conversions: format_table(formats),
  }
}

// Optional files of several kinds in turn, with a limit on the size of each kind.
pub fn kinds(count: Size, kind_count: Size, megabytes_each: Int) -> Problem {
  parts = List.filled_by(count, at => Part {
    name: "file {at + 1}",
    content: Content("kind {(at + 1) % kind_count}").with_number("bytes", size(at + 1)),
    need: :optional(u32(5 + (at + 1) % 17)),
  })

  limits = List.filled_by(kind_count, kind => {
    Limit { ..megabytes(megabytes_each), name: "kind {kind}", when: [:kind(["kind {kind}"])] }
  })

  Problem { ..fitting(parts, limits), conversions: [halve()] }
}

// A program that nothing can be done with, and images that can each be shrunk in thousands of ways.
pub fn program(image_count: Size) -> Problem {
  program = Part { name: "program", content: Content("program").with_number("bytes", 1_000_000) }
  images = List.filled_by(image_count, at => Part {
    name: "image {at + 1}",
    content: Content("image").with_number("bytes", size(at + 1)),
  })

  conversions = List.filled_by(13, at => Conversion {
    name: "shrink {at + 1}",
    when: [:kind(["image"])],
    changes: [:scale("bytes", 50 + 3 * (at + 1), 101)],
    loss: u32(at + 1),
  })

  images_only = Limit { name: "images only", rule: :each([:kind(["image"])]) }
  Problem { ..fitting([program] + images, [images_only, megabytes(25)]), conversions }
}

// Videos and as many subtitles, each of which has to be burned into one of them.
pub fn subtitled(count: Size) -> Problem {
  videos = List.filled(count, Part { name: "video", content: Content("video") })
  subtitles = List.filled(count, Part { name: "subtitles", content: Content("subtitles") })
  limit = Limit { name: "no subtitles", when: [:kind(["subtitles"])], rule: :at_most_parts(0) }
  merge = Merge { ..burn_in(), most_guests: 1, loss: 1 }
  Problem { ..fitting(videos + subtitles, [limit]), merges: List.filled(count, merge) }
}

// Scans of one size, three fifths of which have to be halved.
pub fn alike(count: Size) -> Problem {
  scan = Part { name: "scan", content: Content("scan").with_number("bytes", 100_000) }
  room = Limit { name: "room", rule: :total_at_most("bytes", 70_000 * count + 12_345) }
  Problem { ..fitting(List.filled(count, scan), [room]), conversions: [halve()] }
}

// The problem of fitting these parts to these limits, in the container that they're in.
fn fitting(parts: [Part], limits: [Limit]) -> Problem {
  Problem {
    item: Item { container: "mail", parts },
    containers: [Container { name: "mail", limits }],
  }
}
