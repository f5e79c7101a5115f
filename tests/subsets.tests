// Mails that are too large for the slow model, with tangled needs and groups. No part can be
// converted, so the best plan is found by trying every subset of them.

import random
import refit { Group, Item, Limit }
import ./support/helpers { file, mail, mailbox, needing, optional, total_bytes }

const part_count = 12

// A set of parts has a bit for each.
fn bits_of(names: [Text]) -> Int {
  Set.of(names)
    .keys()
    .sum(name => 1 << (name.to_int() else panic("a part is named by its position")))
}

fn size_of(bits: Int) -> Int { List.filled_by(part_count, at => (bits >> at) % 2).sum() }

// Returns the loss of carrying just these parts, and then what settles a tie.
fn score(item: Item, carried: Int) -> (Int, Int) {
  var loss = 0, drops = 0
  for at, part in item.parts {
    if (carried >> at) % 2 == 0 and part.need is :optional(dropping) {
      loss += dropping
      drops += part_count - at
    }
  }

  (loss, drops)
}

// Returns each subset that honors the needs and groups, and meets the limits.
fn allowed_subsets(item: Item, most_bytes: Int, most_parts: Int) -> List<Int> {
  needs = item.parts.map(part => bits_of(part.needs))
  sizes = item.parts.map(part => part.content.number("bytes") else panic("it has a size"))
  groups = item.groups.map(group => (bits_of(group.members), group.at_least))
  List.filled_by(1 << part_count, bits => bits).filter(bits => {
    var bytes = 0
    for at in 0..part_count {
      if (bits >> at) % 2 == 0 { continue }
      if (needs[at] & bits) != needs[at] { return false }
      bytes += sizes[at]
    }

    bytes <= most_bytes and size_of(bits) <= most_parts and groups.all(((members, least)) => {
      size_of(members & bits) >= min(least, size_of(members))
    })
  })
}

test "it finds the best subset of twelve tangled parts, and fails only if there's none" {
  var plans = 0, failures = 0
  for seed in 0..600 {
    var rng = random.new(u64(seed))
    most_needs = 1 + rng.below(3)
    var item = mail(List.filled_by(part_count, at => {
      part = optional("{at}", file("pdf", rng.below(9)), u32(rng.below(6)))
      needing(
        part,
        List.filled_by(rng.below(most_needs + 1), _ => "{rng.below(min(at + 3, part_count))}"),
      )
    }))

    item.groups = List.filled_by(rng.below(5), _ => Group {
      name: "group",
      members: List.filled_by(2 + rng.below(6), _ => "{rng.below(part_count)}"),
      at_least: 1 + rng.below(3),
    })

    most_bytes = 10 + rng.below(35)
    most_parts = 4 + rng.below(8)
    limits = [total_bytes(most_bytes), Limit { name: "count", rule: :at_most_parts(most_parts) }]
    allowed = allowed_subsets(item, most_bytes, most_parts)
    plan = refit.plan(item, [mailbox(limits)]) catch e {
      expect allowed.is_empty() and e is :cannot_carry(_) and not e.is_incomplete()
      failures += 1
      continue
    }

    carried = plan.outputs.sum(output => 1 << output.sources[0])
    expect allowed.has(carried)
    expect score(item, carried) == allowed.map(bits => score(item, bits)).min()
    plans += 1
  }

  expect plans > 200 and failures > 50
}
