// Failures of large items, in which most of the parts aren't at fault.

import random
import refit { Container, Content, Item, Limit, Merge, Options, Part }
import ../bench/plain
import ./helpers {
  at_most, little_work, mail, mailbox, of_kind, optional, ran_out, required, total_bytes,
}

fn small(name: Str, kind: Str) -> Part { required(name, Content(kind).with_number("bytes", 1000)) }

fn office() -> Container {
  mailbox([
    Limit { name: "25 MB", rule: :total_at_most("bytes", 25_000_000) },
    Limit { name: "one video", when: of_kind("video"), rule: :at_most_parts(1) },
    Limit { name: "no programs", rule: :each([:kind(["pdf", "video"])]) },
  ])
}

fn message(item: Item, container: Container = office()) -> Text {
  _ = refit.plan(item, [container]) catch e { return "{e}" }
  "there is a plan"
}

test "two clips are named, and the three thousand scans beside them aren't" {
  clips = [small("a", "video"), small("b", "video")]
  scans = List.filled(3000, small("scan", "pdf"))
  parts = if each(true, false) { clips + scans } else { scans + clips }
  expect message(mail(parts)) == `can't carry "a" together with "b" (mail: one video)`
}

test "each of five thousand programs is named" {
  expect message(mail(List.filled(5000, small("setup", "program"))))
    == List.filled(5000, Text(`can't carry "setup" (mail: no programs)`)).join("; ")
}

test "each of five thousand clips that are too large is named" {
  clip = required("clip", Content("video").with_number("bytes", 30_000_000))
  expect message(mail(List.filled(5000, clip)))
    == List.filled(5000, Text(`can't carry "clip" (mail: 25 MB)`)).join("; ")
}

test "a failure that ran out of work says so, and still has the clips and their limit" {
  item = mail([small("a", "video"), small("b", "video")] + List.filled(30, small("scan", "pdf")))
  var endings = Set<Text>()
  for most_work in 0..=3_000_000 by 10_000 {
    _ = refit.plan(item, [office()], options: Options { most_work }) catch e {
      if e is :too_much_work(_) {
        endings.add("too much work")
      } else if "{e}".ends_with(ran_out) {
        :cannot_carry([conflict]) = e else panic("no part is at fault by itself")
        expect conflict.parts[..2].map(part => part.name) == ["a", "b"]
        expect conflict.obstacles[0].limits.has("one video")
        endings.add("incomplete")
      } else {
        expect "{e}" == `can't carry "a" together with "b" (mail: one video)`
        endings.add("complete")
      }

      continue
    }

    expect false
  }

  expect endings.keys() == ["too much work", "incomplete", "complete"]
}

test "a program is named, though the hundred images beside it have thirteen conversions" {
  _ = plain.program(100).plan(little_work) catch e {
    expect "{e}" == `can't carry "program" (mail: images only)`
    return
  }

  expect false
}

test "so is a group whose only member is that program" {
  var problem = plain.program(100)
  problem.item.parts[0].need = :optional(1)
  problem.item.groups = [refit.Group { name: "setup", members: ["program"] }]
  _ = problem.plan(little_work) catch e {
    expect "{e}" == `can't carry enough of "setup" (mail: images only)`
    return
  }

  expect false
}

test "a part isn't blamed if just one of many others could have helped it" {
  var clips =
    List.filled(1000, optional("clip", Content("video").with_number("bytes", 30_000_000), 1))
  clips[each(0, 20, 999)].content = Content("video").with_number("bytes", 1000)
  var container = office()
  container.limits.push(Limit { name: "a video", when: of_kind("video"), rule: :at_least_parts(1) })
  item = mail([small("scan", "pdf"), small("setup", "program")] + clips)
  expect message(item, container) == `can't carry "setup" (mail: no programs)`
}

// What a scan needs beside it, if it's to be carried.
type Company = nothing | a_body | any_part | a_binder

// The work is enough for a few hundred searches of the whole item, and not one for each part.
test "culprits are named exactly, wherever they are in a crowd" (
  seed: u64,
  company: Company,
  is_clash: Bool,
) {
  var rng = random.new(seed)
  most_clips = 1 + rng.below(3)
  var limits: List<Limit> = [total_bytes(25_000_000), at_most(most_clips, "video")]
  var merges = List<Merge>()
  match company {
    :nothing => {}
    :a_body =>
      limits.push(Limit { name: "a body", when: of_kind("text"), rule: :at_least_parts(1) })
    :any_part => limits.push(Limit { name: "two parts", rule: :at_least_parts(2) })
    :a_binder => {
      limits.push(at_most(0, "pdf"))
      merges.push(Merge { name: "bind", host: of_kind("text"), guests: of_kind("pdf"), loss: 1 })
    }
  }

  // Either there's one clip too many, or each of them is too large.
  clip = Content("video").with_number("bytes", if is_clash { 1000 } else { 30_000_000 })
  var parts = List.filled_by(1000, _ => {
    required("scan", Content("pdf").with_number("bytes", rng.below(2000)))
  })

  parts.append(List.filled(most_clips + 1, required("clip", clip)))
  parts.push(optional("body", Content("text").with_number("bytes", 1), 1))
  rng.shuffle(edit parts)

  clips = List.filled_by(parts.size, at => Size(at)).filter(at => parts[at].name == "clip")
  options = Options { most_work: 600_000_000 }
  _ = refit.plan(mail(parts), [mailbox(limits)], [], merges, options) catch e {
    :cannot_carry(conflicts) = e else panic("it takes little work to see that there's no plan")
    expect not e.is_incomplete()
    expect conflicts.map(conflict => conflict.parts.map(part => part.position))
      == if is_clash { [copy clips] } else { clips.map(at => List.filled(1, at)) }
    return
  }

  expect false
}
