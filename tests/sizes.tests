// Items with very many parts, whose plans are easy. These fail by running out of time if any of the
// work grows with the square of the parts.

import refit { Conversion, Limit }
import ./helpers { file, mail, mailbox, required, summary }

const part_count = 20_000

test "an album of twenty thousand photos is converted" {
  item = mail(List.filled(part_count, required("photo", file("heic", 5))))
  jpeg_only = Limit { name: "format", rule: :each([:one_of("format", ["jpeg"])]) }
  to_jpeg = Conversion { name: "to JPEG", changes: [:text("format", "jpeg")], loss: 2 }
  plan = refit.plan(item, [mailbox([jpeg_only])], [to_jpeg])
  expect summary(plan).count(line => line == "to JPEG (format)") == part_count
}
