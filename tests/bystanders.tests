// Failures of large items, in which most of the parts aren't at fault.

import random
import refit { Container, Content, Item, Limit, Merge, Options, Part }
import ../bench/plain
import ./support/helpers {
  at_most, failure_of, little_work, mail, mailbox, of_kind, optional, ran_out, refusal, required,
  total_bytes,
}

fn small(name: Str, kind: Str) -> Part { required(name, Content(kind).with_number("bytes", 1000)) }

fn office() -> Container {
  mailbox([
    Limit { name: "25 MB", rule: :total_at_most("bytes", 25_000_000) },
    Limit { name: "one video", when: of_kind("video"), rule: :at_most_parts(1) },
    Limit { name: "no programs", rule: :each([:kind(["pdf", "video"])]) },
  ])
}

test "two clips are named, and the three thousand scans beside them aren't" {
  clips = [small("a", "video"), small("b", "video")]
  scans = List.filled(3000, small("scan", "pdf"))
  parts = if each(true, false) { clips + scans } else { scans + clips }
  expect refusal(mail(parts), [office()]) == `can't carry "a" together with "b" (mail: one video)`
}

test "each of five thousand programs is named" {
  expect refusal(mail(List.filled(5000, small("setup", "program"))), [office()])
    == List.filled(5000, Text(`can't carry "setup" (mail: no programs)`)).join("; ")
}

test "each of five thousand clips that are too large is named" {
  clip = required("clip", Content("video").with_number("bytes", 30_000_000))
  expect refusal(mail(List.filled(5000, clip)), [office()])
    == List.filled(5000, Text(`can't carry "clip" (mail: 25 MB)`)).join("; ")
}

test "a failure that ran out of work says so, and still has the clips and their limit" {
  item = mail([small("a", "video"), small("b", "video")] + List.filled(30, small("scan", "pdf")))
  var endings = Set<Text>()
  for most_work in 0..=3_000_000 by 10_000 {
    failure = failure_of(() => refit.plan(item, [office()], options: Options { most_work }))
    if failure is :too_much_work(_) {
      endings.add("too much work")
    } else if "{failure}".ends_with(ran_out) {
      :cannot_carry([conflict]) = failure else panic("no part is at fault by itself")
      expect conflict.parts[..2].map(part => part.name) == ["a", "b"]
      expect conflict.obstacles[0].limits.has("one video")
      endings.add("incomplete")
    } else {
      expect "{failure}" == `can't carry "a" together with "b" (mail: one video)`
      endings.add("complete")
    }
  }

  expect endings.keys() == ["too much work", "incomplete", "complete"]
}

test "a program is named, though the hundred images beside it have thirteen conversions" {
  failure = failure_of(() => plain.program(100).plan(little_work))
  expect "{failure}" == `can't carry "program" (mail: images only)`
}

test "so is a group whose only member is that program" {
  var problem = plain.program(100)
  problem.item.parts[0].need = :optional(1)
  problem.item.groups = [refit.Group { name: "setup", members: ["program"] }]
  failure = failure_of(() => problem.plan(little_work))
  expect "{failure}" == `can't carry enough of "setup" (mail: images only)`
}

test "a part isn't blamed if just one of many others could have helped it" {
  var clips =
    List.filled(1000, optional("clip", Content("video").with_number("bytes", 30_000_000), 1))
  clips[each(0, 20, 999)].content = Content("video").with_number("bytes", 1000)
  var container = office()
  container.limits.push(Limit { name: "a video", when: of_kind("video"), rule: :at_least_parts(1) })
  item = mail([small("scan", "pdf"), small("setup", "program")] + clips)
  expect refusal(item, [container]) == `can't carry "setup" (mail: no programs)`
}

// What a scan needs beside it, if it's to be carried.
type Company = nothing | a_body | any_part | a_binder

// The work is enough for a few hundred searches of the whole item, and not one for each part.
test "culprits are named exactly, wherever they are in a crowd" (
  seed: u64,
  company: Company,
  is_clash: Bool,
) {
  var rng = random.new(seed)
  most_clips = 1 + rng.below(3)
  var limits: List<Limit> = [total_bytes(25_000_000), at_most(most_clips, "video")]
  var merges = List<Merge>()
  match company {
    :nothing => {}
    :a_body =>
      limits.push(Limit { name: "a body", when: of_kind("text"), rule: :at_least_parts(1) })
    :any_part => limits.push(Limit { name: "two parts", rule: :at_least_parts(2) })
    :a_binder => {
      limits.push(at_most(0, "pdf"))
      merges.push(Merge { name: "bind", host: of_kind("text"), guests: of_kind("pdf"), loss: 1 })
    }
  }

  // Either there's one clip too many, or each of them is too large.
  clip = Content("video").with_number("bytes", if is_clash { 1000 } else { 30_000_000 })
  var parts = List.filled_by(1000, _ => {
    required("scan", Content("pdf").with_number("bytes", rng.below(2000)))
  })

  parts.append(List.filled(most_clips + 1, required("clip", clip)))
  parts.push(optional("body", Content("text").with_number("bytes", 1), 1))
  rng.shuffle(edit parts)

  clips = List.filled_by(parts.size, at => Size(at)).filter(at => parts[at].name == "clip")
  options = Options { most_work: 600_000_000 }
  failure = failure_of(() => refit.plan(mail(parts), [mailbox(limits)], [], merges, options))
  :cannot_carry(conflicts) = failure else panic("it takes little work to see that there's no plan")
  expect not failure.is_incomplete()
  expect conflicts.map(conflict => conflict.parts.map(part => part.position))
    == if is_clash { [copy clips] } else { clips.map(at => List.filled(1, at)) }
}
