// A caller passes every conversion that they have, whatever the recipient asks about.

import refit { Container, Content, Conversion, Limit, Merge, Step }
import ../bench/common { jpeg_only, megabytes }
import ./support/helpers { at_most, mail, mailbox, of_kind, required, summary, treatments }

fn photo() -> Content {
  var content = Content("image").with_text("format", "heic").with_number("bytes", 100_000)
  for n in 1..=20 { content = content.with_text("flag{n}", "yes") }
  content
}

// "clear 1" to "clear 20", and then "to JPEG".
fn full_list() -> List<Conversion> {
  clears = List.filled_by(20, at => Conversion {
    name: "clear {at + 1}",
    when: [:kind(["image"]), :one_of("flag{at + 1}", ["yes"])],
    changes: [:text("flag{at + 1}", "no")],
    loss: 1,
  })

  clears + [
    Conversion {
      name: "to JPEG",
      when: of_kind("image"),
      changes: [:text("format", "JPEG")],
      loss: 2,
    },
  ]
}

fn jpeg_images() -> Limit { Limit { ..jpeg_only(), when: of_kind("image") } }

fn jpeg_mailbox() -> Container { mailbox([jpeg_images(), megabytes(25)]) }

test "conversions that nothing asks about don't get in a photo's way" {
  count = Size(each(1, 100))
  item = mail(List.filled(count, required("photo", photo())))
  plan = refit.plan(item, [jpeg_mailbox()], full_list())
  to_jpeg = Step { name: "to JPEG", position: 20, forced_by: "JPEG only" }
  expect treatments(plan) == List.filled(count, refit.Treatment.convert([to_jpeg]))
  expect plan.contents() == List.filled(count, photo().with_text("format", "JPEG"))
  expect plan.loss == 2 * count
}

test "a conversion is made if it only opens the way for another" {
  var conversions = full_list()
  conversions[20].when.push(:one_of("flag1", ["no"]))
  conversions[0].when.push(:one_of("flag2", ["no"]))
  plan = refit.plan(mail([required("photo", photo())]), [jpeg_mailbox()], conversions)
  expect summary(plan) == ["clear 2 (JPEG only), clear 1 (JPEG only), to JPEG (JPEG only)"]
  expect plan.loss == 4
}

test "a conversion is made if it only opens the way for a merge" {
  item = mail([required("letter", Content("pdf")), required("photo", photo())])
  embed = Merge {
    name: "embed",
    host: of_kind("pdf"),
    guests: [:kind(["image"]), :one_of("flag5", ["no"])],
    loss: 3,
  }

  one_file = Limit { name: "one file", rule: :at_most_parts(1) }
  plan = refit.plan(item, [mailbox([one_file])], full_list(), [embed])
  expect summary(plan) == ["embed (one file) into 0", "clear 5 (one file), embed (one file) into 0"]
  expect plan.loss == 4
}

test "a conversion is made if it only keeps another from overflowing" {
  var conversions = full_list()
  conversions[20].changes.push(:scale("dots", 2, 1))
  conversions[6].changes.push(:remove("dots"))
  item = mail([required("photo", photo().with_number("dots", Int.max_value() / 2 + 1))])
  expect summary(refit.plan(item, [jpeg_mailbox()], conversions))
    == ["clear 7 (JPEG only), to JPEG (JPEG only)"]
}

test "the number that would overflow may be one that an earlier step sets" {
  var conversions = full_list()
  conversions[0].changes.push(:number("dots", Int.max_value()))
  conversions[6].changes.push(:remove("dots"))
  conversions[20].when.push(:one_of("flag1", ["no"]))
  conversions[20].changes.push(:scale("dots", 2, 1))
  expect summary(refit.plan(mail([required("photo", photo())]), [jpeg_mailbox()], conversions))
    == ["clear 1 (JPEG only), clear 7 (JPEG only), to JPEG (JPEG only)"]
}

test "a conversion is made if it only keeps a merge from overflowing" {
  var conversions = full_list()
  conversions[6].changes.push(:remove("dots"))
  item = mail(List.filled(2, required("photo", photo().with_number("dots", Int.min_value()))))
  mirror = Merge { name: "mirror", host: [], guests: [], changes: [:scale("dots", -1, 1)], loss: 3 }
  expect refit.plan(item, [mailbox([at_most(1, "image")])], conversions, [mirror]).loss == 4
}

test "a size that no limit reads doesn't matter just because a needed step scales it" {
  var conversions = full_list()
  for edit conversion in conversions { conversion.changes.push(:scale("bytes", 3, 2)) }
  plan = refit.plan(mail([required("photo", photo())]), [mailbox([jpeg_images()])], conversions)
  expect summary(plan) == ["to JPEG (JPEG only)"]
}
