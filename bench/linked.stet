// Large made-up mails whose parts have needs or groups.

import random
import refit { Container, Content, Conversion, Group, Item, Limit, Part }
import ./workloads { Problem }

// Each scan has a signature that needs it.
pub fn signed(scan_count: Size) -> Problem {
  signatures = List.filled_by(scan_count, at => Part {
    name: "signature {at + 1}",
    content: Content("signature").with_number("bytes", 1000),
    need: :optional(u32(1 + (at + 1) % 5)),
    needs: ["scan {at + 1}"],
  })

  var problem = scans(scan_count)
  problem.item.parts.append(signatures)
  problem
}

// Every scan needs an index, which takes a fifth of the room unless its size is given.
pub fn indexed(scan_count: Size, bytes: Int? = none) -> Problem {
  var problem = scans(scan_count)
  for edit part in problem.item.parts { part.needs = ["index"] }
  content = Content("index").with_number("bytes", bytes else (25_000 * scan_count))
  problem.item.parts.push(Part { name: "index", content, need: :optional(1) })
  problem
}

// Each scan needs the one before it.
pub fn serial(scan_count: Size) -> Problem {
  var problem = scans(scan_count)
  for at in 1..scan_count { problem.item.parts[at].needs = ["scan {at}"] }
  problem
}

// Each scan needs three of thirty fonts.
pub fn fonts(scan_count: Size) -> Problem {
  var problem = scans(scan_count), rng = random.new(1)
  for edit part in problem.item.parts {
    part.needs = List.filled_by(3, _ => "font {rng.below(30)}")
  }

  problem.item.parts.append(List.filled_by(30, at => Part {
    name: "font {at}",
    content: Content("font").with_number("bytes", scan_count * rng.below(2000)),
    need: :optional(1),
  }))

  problem
}

// The signed scans are in groups of four, and each group asks for two.
pub fn sampled(scan_count: Size) -> Problem {
  var problem = signed(scan_count)
  problem.item.groups = List.filled_by(scan_count / 4, at => Group {
    name: "sample {at}",
    members: List.filled_by(4, member => "scan {4 * at + member + 1}"),
    at_least: 2,
  })

  problem
}

// Two hundred scans take 60 MB, and have 25 MB of room.
fn scans(count: Size) -> Problem {
  parts = List.filled_by(count, at => Part {
    name: "scan {at + 1}",
    content: Content("scan").with_number("bytes", 100_000 + 2000 * (at % 200 + 1)),
    need: :optional(u32(5 + (at + 1) % 17)),
  })

  room = Limit { name: "{count / 8} MB", rule: :total_at_most("bytes", 125_000 * count) }
  halve = Conversion {
    name: "halve",
    when: [:kind(["scan"])],
    changes: [:scale("bytes", 1, 2)],
    loss: 8,
  }

  Problem {
    item: Item { container: "mail", parts },
    containers: [Container { name: "mail", limits: [room] }],
    conversions: [halve],
  }
}
