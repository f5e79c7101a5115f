// Failures of large items, in which most of the parts aren't at fault.

import refit { Container, Content, Item, Limit, Part }
import ./helpers { mail, mailbox, of_kind, required }

fn small(name: Str, kind: Str) -> Part { required(name, Content(kind).with_number("bytes", 1000)) }

fn office() -> Container {
  mailbox([
    Limit { name: "25 MB", rule: :total_at_most("bytes", 25_000_000) },
    Limit { name: "one video", when: of_kind("video"), rule: :at_most_parts(1) },
    Limit { name: "no programs", rule: :each([:kind(["pdf", "video"])]) },
  ])
}

fn message(item: Item) -> Text {
  _ = refit.plan(item, [office()]) catch e { return "{e}" }
  "there is a plan"
}

test "two clips are named, and the three thousand scans beside them aren't" {
  clips = [small("a", "video"), small("b", "video")]
  scans = List.filled(3000, small("scan", "pdf"))
  parts = if each(true, false) { clips + scans } else { scans + clips }
  expect message(mail(parts)) == `can't carry "a" together with "b" (mail: one video)`
}

test "each of five thousand programs is named" {
  expect message(mail(List.filled(5000, small("setup", "program"))))
    == List.filled(5000, Text(`can't carry "setup" (mail: no programs)`)).join("; ")
}
