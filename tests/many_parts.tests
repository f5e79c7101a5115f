// Items with very many parts, whose plans are easy. These fail by running out of time if any of the
// work grows with the square of the parts.

import refit { Conversion, Limit, Merge }
import ../bench/common { jpeg_only }
import ./support/helpers {
  at_most, chain_of, file, mail, mailbox, optional, required, shrink, summary, total_bytes,
}

const part_count = 20_000

test "an album of twenty thousand photos is converted" {
  item = mail(List.filled(part_count, required("photo", file("heic", 5))))
  to_jpeg = Conversion { name: "to JPEG", changes: [:text("format", "JPEG")], loss: 2 }
  plan = refit.plan(item, [mailbox([jpeg_only()])], [to_jpeg])
  expect summary(plan).count(line => line == "to JPEG (JPEG only)") == part_count
}

test "every kind of treatment can be given to twenty thousand parts" {
  (limits, expected): (List<Limit>, Text) = each(
    ([at_most(0, "file")], "drop (file count)"),
    ([total_bytes(2 * part_count)], "shrink pdf (total size)"),
    ([at_most(1, "file")], "zip (file count) into"),
    (
      [at_most(1, "file"), total_bytes(2 * part_count)],
      "shrink pdf (total size), zip (file count)",
    ),
  )

  item = mail(List.filled(part_count, optional("scan", file("pdf", 4), 9)))
  zip = Merge { name: "zip", host: [], guests: [], adds: ["bytes"], loss: 1 }
  plan = refit.plan(item, [mailbox(limits)], [shrink("pdf", 50, 1)], [zip])
  expect summary(plan).count(line => line.starts_with(expected)) == part_count
}

test "parts that are all the same size are shrunk, and none is dropped" {
  item = mail(List.filled(5000, optional("scan", file("pdf", 4), 9)))
  plan = refit.plan(item, [mailbox([total_bytes(10_000)])], [shrink("pdf", 50, 1)])
  expect plan.loss == 5000
}

test "a chain or a loop of twenty thousand is dropped for one that's too large" {
  var parts = chain_of(optional("", file("pdf", 1), 1), part_count, is_loop: each(false, true))
  parts[0].content = file("pdf", 2 * part_count)
  lines = summary(refit.plan(mail(parts), [mailbox([total_bytes(part_count)])]))
  expect lines[0] == "drop (total size)"
  for at in 1..part_count { expect lines[at] == "drop (total size) with {at - 1}" }
}
