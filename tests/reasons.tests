import refit { Conversion, Limit, Options }
import ../bench/common { jpeg_only }
import ./support/helpers { file, mail, mailbox, optional, required, shrink, summary, total_bytes }

test "a step isn't put down to a limit that a later step would meet without it" {
  item = mail([required("photo", file("png", 12_000_000).with_number("width", 8000))])
  width = Limit { name: "width", rule: :each([:at_most("width", 4000)]) }
  conversions = [
    Conversion {
      name: "downscale",
      changes: [:cap("width", 4000), :scale("bytes", 1, 4)],
      loss: 5,
    },
    Conversion {
      name: "to JPEG",
      changes: [:text("format", "JPEG"), :scale("bytes", 1, 5)],
      loss: 2,
    },
  ]

  plan = refit.plan(item, [mailbox([total_bytes(10_000_000), width, jpeg_only()])], conversions)
  expect summary(plan) == ["downscale (width), to JPEG (JPEG only)"]
}

test "a needless step isn't hidden by the one after it, however early the work runs out" {
  photo = file("JPEG", 7).with_text("camera", "phone")
  item = mail([optional("logo", file("png", 8), 9), required("photo", photo)])
  containers = [mailbox([total_bytes(10), jpeg_only()])]
  conversions = [
    shrink("png", 50, 0),
    Conversion { ..shrink("JPEG", 25, 3), when: [:has("camera")] },
    Conversion { name: "to JPEG", changes: [:text("format", "JPEG")], loss: 2 },
  ]

  for most_work in 0..100_000 by 500 {
    plan = refit.plan(item, containers, conversions, options: Options { most_work }) catch _ {
      continue
    }

    expect summary(plan) == ["to JPEG (JPEG only)", "shrink JPEG (total size)"]
  }
}
