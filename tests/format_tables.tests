// A caller lists a conversion from each format to each other, and they all scale the size.

import random { Rng }
import refit { Condition, Conversion, Limit, Options, Part }
import ../bench/common { jpeg_only, megabytes }
import ../bench/plain { format_table, formats, halve, picture, reformat }
import ./support/frontiers { frontier_of, joined, no_parts }
import ./support/helpers { little_work, mail, mailbox, refusal, summary, total_bytes }

test "one picture takes one step through a table of thirty conversions" {
  var problem = plain.pictures(20)
  problem.item.parts = [picture("PNG", 4_123_457)]
  plan = problem.plan(little_work)
  expect summary(plan) == ["PNG to JPEG (JPEG only)"] and plan.loss == 1
  expect plan.contents() == [picture("JPEG", 1_030_865).content]
}

test "each of twenty pictures goes straight to JPEG" {
  plan = plain.pictures(20).plan(little_work)
  for at, line in summary(plan) {
    (format, _) = formats[(at + 1) % 6]
    expect line == if format == "JPEG" { "keep" } else { "{format} to JPEG (JPEG only)" }
  }

  expect plan.contents().sum(content => content.number("bytes") else 0) == 23_776_110
  expect plan.loss == 17
}

test "a picture takes a detour if the direct step leaves it too large, unless chains are limited" {
  conversions = [
    reformat("PNG", "JPEG", 1, 2),
    reformat("PNG", "WebP", 1, 5),
    reformat("WebP", "JPEG", 3, 2),
  ]

  item = mail([picture("PNG", 10_000_000)])
  containers = [mailbox([jpeg_only(), megabytes(4)])]
  plan = refit.plan(item, containers, conversions)
  expect summary(plan) == ["PNG to WebP (4 MB), WebP to JPEG (JPEG only)"] and plan.loss == 2
  expect plan.contents() == [picture("JPEG", 3_000_000).content]
  expect refusal(item, containers, conversions, [], Options { most_conversions: 1 })
    == `can't carry "picture" (mail: JPEG only, 4 MB)`
}

test "a picture that just fits takes one step, and no tour of the table saves one that doesn't" {
  containers = [mailbox([jpeg_only(), megabytes(25)])]
  plan = refit.plan(mail([picture("PNG", 100_000_000)]), containers, format_table(formats))
  expect summary(plan) == ["PNG to JPEG (JPEG only)"] and plan.loss == 1
  expect plan.contents() == [picture("JPEG", 25_000_000).content]
  expect refusal(mail([picture("PNG", 120_000_001)]), containers, format_table(formats))
    == `can't carry "picture" (mail: JPEG only, 25 MB)`
}

fn random_table(edit rng: Rng, format_count: Size) -> List<Conversion> {
  format_table(List.filled_by(format_count, at => ("{at}", 1 + rng.below(50))))
}

// Gives each step a ratio of its own, as a table that was measured has. Going around in a circle
// may then make a picture smaller.
fn roughen(edit rng: Rng, edit conversions: [Conversion]) {
  for edit conversion in conversions {
    conversion.changes[1] = :scale("bytes", 20 + rng.below(200), 100)
    conversion.loss = u32(2 + rng.below(5))
  }
}

fn random_pictures(edit rng: Rng, count: Size, format_count: Size) -> List<Part> {
  List.filled_by(count, _ => Part {
    ..picture("{rng.below(format_count)}", 1 + rng.below(5_000_000)),
    need: if rng.below(2) == 0 { :required } else { :optional(u32(rng.below(20))) },
  })
}

// Compares the call with trying every chain of up to `longest` steps, which has to be enough.
fn check_least(
  parts: [Part],
  conversions: [Conversion],
  room: Int,
  longest: Size,
  demands: [Condition] = [:one_of("format", ["0"])],
) {
  var frontier = no_parts()
  for part in parts {
    forms = frontier_of(part, conversions, longest, content => content.meets_all(demands))
    frontier = joined(frontier, forms, room)
  }

  containers = [mailbox([Limit { name: "demands", rule: :each(demands) }, total_bytes(room)])]
  loss = some(refit.plan(mail(parts), containers, conversions, [], little_work).loss) catch e {
    expect e is :cannot_carry(_) and not e.is_incomplete()
    none
  }

  expect loss == frontier.keys().min()
}

// A detour can't save a byte, so nothing beats going straight there, and perhaps halving.
test "a table that goes by the formats' weights takes little work, however short the room is" {
  var rng = random.new(u64(each(0..40)))
  format_count = 3 + rng.below(8)
  conversions = random_table(edit rng, format_count) + [halve()]
  parts = random_pictures(edit rng, 1 + rng.below(12), format_count)
  check_least(parts, conversions, rng.below(3_000_000 * parts.size), longest: 2)
}

// Four steps lose more than any one does.
test "a table of any ratios takes little work if the cheapest steps leave room" {
  var rng = random.new(u64(each(0..40)))
  format_count = 3 + rng.below(6)
  var conversions = random_table(edit rng, format_count)
  roughen(edit rng, edit conversions)
  parts = random_pictures(edit rng, 1 + rng.below(12), format_count)
  check_least(parts, conversions, 1_000_000_000, longest: 3)
}

test "a detour is taken whenever it loses the least, even if it only saves or adds a few bytes" {
  var rng = random.new(u64(each(0..150)))
  var conversions = random_table(edit rng, 3) + [halve()]
  if rng.below(3) > 0 { roughen(edit rng, edit conversions[..6]) }
  if rng.below(4) == 0 {
    conversions[6].when = [:at_least("bytes", rng.below(5_000_000))]
  }

  parts = random_pictures(edit rng, 1 + rng.below(3), 3)
  var demands: List<Condition> = [:one_of("format", ["0"])]
  if rng.below(4) == 0 { demands.push(:at_least("bytes", rng.below(2_000_000))) }
  check_least(parts, conversions, rng.below(2_000_000 * parts.size), conversions.size, demands)
}
