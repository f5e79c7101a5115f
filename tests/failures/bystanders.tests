// Failures of large items, in which most of the parts aren't at fault.

import random
import refit { Container, Content, Group, Limit, Merge, Options, Part }
import ../../bench/linked
import ../support/helpers {
  at_most, chain_of, failure_of, file, mail, mailbox, of_kind, optional, ran_out, refusal, required,
  total_bytes,
}

fn small(name: Str, kind: Str) -> Part { required(name, Content(kind).with_number("bytes", 1000)) }

fn office() -> Container {
  mailbox([
    Limit { name: "25 MB", rule: :total_at_most("bytes", 25_000_000) },
    Limit { name: "one video", when: of_kind("video"), rule: :at_most_parts(1) },
    Limit { name: "no programs", rule: :each([:kind(["pdf", "video"])]) },
  ])
}

test "two clips are named, and the three thousand scans beside them aren't" {
  clips = [small("a", "video"), small("b", "video")]
  scans = List.filled(3000, small("scan", "pdf"))
  parts = if each(true, false) { clips + scans } else { scans + clips }
  expect refusal(mail(parts), [office()]) == `can't carry "a" together with "b" (mail: one video)`
}

test "each of five thousand programs is named" {
  expect refusal(mail(List.filled(5000, small("setup", "program"))), [office()])
    == List.filled(5000, Text(`can't carry "setup" (mail: no programs)`)).join("; ")
}

test "each of five thousand clips that are too large is named" {
  clip = required("clip", Content("video").with_number("bytes", 30_000_000))
  expect refusal(mail(List.filled(5000, clip)), [office()])
    == List.filled(5000, Text(`can't carry "clip" (mail: 25 MB)`)).join("; ")
}

test "a failure that ran out of work says so, and still has the clips and their limit" {
  item = mail([small("a", "video"), small("b", "video")] + List.filled(30, small("scan", "pdf")))
  var endings = Set<Text>()
  for most_work in 0..=3_000_000 by 10_000 {
    failure = failure_of(() => refit.plan(item, [office()], options: Options { most_work }))
    if failure is :too_much_work(_) {
      endings.add("too much work")
    } else if "{failure}".ends_with(ran_out) {
      :cannot_carry([conflict]) = failure else panic("no part is at fault by itself")
      expect conflict.parts[..2].map(part => part.name) == ["a", "b"]
      expect conflict.obstacles[0].limits.has("one video")
      endings.add("incomplete")
    } else {
      expect "{failure}" == `can't carry "a" together with "b" (mail: one video)`
      endings.add("complete")
    }
  }

  expect endings.keys() == ["too much work", "incomplete", "complete"]
}

test "a part isn't blamed if just one of many others could have helped it" {
  var clips =
    List.filled(1000, optional("clip", Content("video").with_number("bytes", 30_000_000), 1))
  clips[each(0, 20, 999)].content = Content("video").with_number("bytes", 1000)
  var container = office()
  container.limits.push(Limit { name: "a video", when: of_kind("video"), rule: :at_least_parts(1) })
  item = mail([small("scan", "pdf"), small("setup", "program")] + clips)
  expect refusal(item, [container]) == `can't carry "setup" (mail: no programs)`
}

// What a scan needs beside it, if it's to be carried.
type Company = nothing | a_body | any_part | a_binder

// The work is enough for a few hundred searches of the whole item, and not one for each part.
test "culprits are named exactly, wherever they are in a crowd" (
  seed: u64,
  company: Company,
  is_clash: Bool,
) {
  var rng = random.new(seed)
  most_clips = 1 + rng.below(3)
  var limits: List<Limit> = [total_bytes(25_000_000), at_most(most_clips, "video")]
  var merges = List<Merge>()
  match company {
    :nothing => {}
    :a_body =>
      limits.push(Limit { name: "a body", when: of_kind("text"), rule: :at_least_parts(1) })
    :any_part => limits.push(Limit { name: "two parts", rule: :at_least_parts(2) })
    :a_binder => {
      limits.push(at_most(0, "pdf"))
      merges.push(Merge { name: "bind", host: of_kind("text"), guests: of_kind("pdf"), loss: 1 })
    }
  }

  // Either there's one clip too many, or each of them is too large.
  clip = Content("video").with_number("bytes", if is_clash { 1000 } else { 30_000_000 })
  var parts = List.filled_by(1000, _ => {
    required("scan", Content("pdf").with_number("bytes", rng.below(2000)))
  })

  parts.append(List.filled(most_clips + 1, required("clip", clip)))
  parts.push(optional("body", Content("text").with_number("bytes", 1), 1))
  rng.shuffle(edit parts)

  clips = List.filled_by(parts.size, at => Size(at)).filter(at => parts[at].name == "clip")
  options = Options { most_work: 600_000_000 }
  failure = failure_of(() => refit.plan(mail(parts), [mailbox(limits)], [], merges, options))
  :cannot_carry(conflicts) = failure else panic("it takes little work to see that there's no plan")
  expect not failure.is_incomplete()
  expect conflicts.map(conflict => conflict.parts.map(part => part.position))
    == if is_clash { [copy clips] } else { clips.map(at => List.filled(1, at)) }
}

test "one bad attachment among thousands is named, and the others aren't" {
  scans = List.filled(3000, required("scan", file("pdf", 4)))
  item = mail([required("body", Content("text"))] + scans + [required("setup", Content("program"))])
  limits = [
    Limit { name: "a body", when: of_kind("text"), rule: :at_least_parts(1) },
    Limit { name: "no programs", rule: :each([:kind(["text", "file"])]) },
  ]

  expect refusal(item, [mailbox(limits)], options: Options { most_work: 100_000_000 })
    == `can't carry "setup" (mail: no programs)`
}

test "two clips are named, and the chain or the loop of twenty thousand beside them isn't" {
  clips = List.filled(2, required("clip", Content("video")))
  item = mail(chain_of(required("", file("pdf", 1)), 20_000, is_loop: each(false, true)) + clips)
  expect refusal(item, [mailbox([at_most(1, "video")])])
    == `can't carry "clip" together with "clip" (mail: video count)`
}

// A group takes the least room if its first 19 scans are halved.
test "groups that only just fail together are named in full" {
  var problem = linked.serial(400)
  for edit part in problem.item.parts { part.needs = [] }
  names = problem.item.parts.map(part => part.name)
  problem.item.groups =
    names.chunks(20).map(members => Group { name: "box", members, at_least: 19 })
  failure = failure_of(() => problem.plan(Options { most_work: 200_000_000 }))
  :cannot_carry([conflict]) = failure else panic("no group is at fault by itself")
  expect not conflict.is_incomplete
  sizes = conflict.groups.map(group => {
    problem.item.parts[20 * group.position..][..19].sum(
      part => (part.content.number("bytes") else 0) / 2
    )
  })

  excess = sizes.sum() - 50_000_000
  expect excess > 0 and sizes.all(size => size >= excess)
}
