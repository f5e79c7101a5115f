# refit
This package fits an item with several parts, such as a mail with attachments or a film with tracks, to what its recipient accepts. You describe the parts, the recipient's containers, and the conversions and merges that you can make. It picks a container, decides whether to keep, convert, merge or drop each part so that the least is lost, and names the limit that forced each change. It only plans, and touches no data.

Start with [planning an item](#planning-an-item). If a call fails, see [when there's no plan](#when-theres-no-plan), or for `:too_much_work`, [when the work runs out](#when-the-work-runs-out). The last section says [what's proved and what's only tested](#whats-proved-and-what-isnt).

## Planning an item
Add the package to your project with `stet add DIR local/refit`, where DIR is this folder. This program fits a photo and a clip to a mailbox that takes only JPEG images, and 25 MB in all.

```stet
import local/refit { Container, Content, Conversion, Item, Limit, Part }

fn main() {
  photo = Content("image").with_text("format", "heic").with_number("bytes", 9_000_000)
  clip = Content("video").with_number("bytes", 20_000_000)
  item = Item {
    container: "mail",
    parts: [
      Part { name: "photo", content: photo },  // A part is required unless you say otherwise.
      Part { name: "clip", content: clip, need: :optional(30) },  // Dropping it loses 30.
    ],
  }

  mailbox = Container {
    name: "mail",
    limits: [
      Limit { name: "JPEG only", when: [:kind(["image"])], rule: :each([:one_of("format", ["jpeg"])]) },
      Limit { name: "25 MB", rule: :total_at_most("bytes", 25_000_000) },
    ],
  }

  images = [refit.Condition.kind(["image"])]
  conversions = [
    Conversion { name: "to JPEG", when: images, changes: [:text("format", "jpeg")], loss: 2 },
    Conversion { name: "halve", when: images, changes: [:scale("bytes", 1, 2)], loss: 10 },
  ]

  plan = refit.plan(item, [mailbox], conversions)
  for decision in plan.decisions {
    match decision.treatment {
      :keep => Console.print("keep {decision.part}")
      :drop(limit) => Console.print("drop {decision.part}: {limit}")
      :merge(merging) => Console.print("{merging.merge.name} {decision.part}")
      :convert(steps) => for step in steps {
        Console.print("{step.name} {decision.part}: {step.forced_by}")
      }
    }
  }
}
```
It prints each change, with the limit that forced it:
```text
to JPEG photo: JPEG only
halve photo: 25 MB
keep clip
```
demo/main.stet is a longer example, with two containers and a merge.

## What you describe
The call is `refit.plan(item, containers, conversions, merges, options)`, and the last three may be left out. Kinds, properties and losses mean whatever you like. A property is text, which is compared exactly, or a whole number, so give a fraction in smaller units. A plan's loss is only ever the sum of your numbers, so an optional part is dropped if that loses less than converting it.

| Type | What it means |
|-|-|
| `Condition` | It tests one part, by `:kind`, `:one_of`, `:none_of`, `:number_in`, `:at_least`, `:at_most`, `:has` or `:lacks`. A list of them holds if they all do. Comparing a property that the part doesn't state is false. |
| `Limit` | It puts a rule on the parts that meet its `when`. That is `:each(conditions)`, `:at_most_parts(n)`, `:at_least_parts(n)` or `:total_at_most(property, n)`. |
| `Container` | It has limits, and the `loss` of moving into it. It accepts whatever they don't rule out. To say "H.264 with AAC, or else HEVC with anything", list it twice with different limits. |
| `Conversion` | It changes a part that meets its `when`, by `:kind`, `:text`, `:number`, `:cap`, `:scale` or `:remove`. Conversions are chained as needed, but one that scales is used at most once on a part. |
| `Merge` | It folds one or more guests into a host, as a zip or burned-in subtitles do. The result is the host with `changes` made to it, plus the guests' numbers for each property in `adds`, which they all have to state. Parts may be converted before a merge, but its result is final, so a merge that needs a conversion afterward has to make that change itself. A required part may be merged, unless the merge's conditions leave it out. A plan uses each merge once at most, so list it twice to allow two zips. |

A part doesn't meet a rule about a property that it doesn't state, so an attachment of unknown size doesn't fit a total. But **a limit doesn't apply to a part that lacks a property which its `when` compares.** So "no videos that are over 1920 wide" lets one of unknown width through. To demand the property, add a limit that compares it in its rule, as the second does here. (`:has("width")` would also accept a width that's text.)

```stet fragment
Limit { name: "none over 1920", when: [:kind(["video"]), :at_least("width", 1921)], rule: :at_most_parts(0) }
Limit { name: "width stated", when: [:kind(["video"])], rule: :each([:at_least("width", 0)]) }
```

Pass all the conversions that you have. One can help only if something that it changes matters to a limit, to a merge, or to another conversion that can help. The rest use none of `most_work`, and a step's `position` is still in your whole list. Chains that lose little are tried first, so a table from each format to each other seldom needs `most_conversions`.

A `Plan` has the container, whether and why the item moves there (`packaging`), a decision for each part, the `outputs` that the recipient would get, and the total `loss`. The outputs are in the order of the item's parts, and a merged one takes its host's place. Names may repeat, so plans and failures give positions too.

## Needs and groups
A part is *carried* if it's kept, converted or merged. It may list the parts that it `needs`, by name, and is then carried only if they all are. Needs may form chains and loops. An item may list `groups`, and `at_least` so many of each one's members have to be carried, or all of them if it has fewer. Groups may overlap, and a required member counts.

```stet
import local/refit { Container, Content, Conversion, Group, Item, Limit, Part }

fn main() {
  dts = Content("audio").with_text("codec", "dts")
  item = Item {
    container: "mp4",
    parts: [
      Part { name: "picture", content: Content("video") },
      Part { name: "en", content: dts, need: :optional(5) },
      Part { name: "fr", content: dts, need: :optional(5) },
      Part { name: "commentary", content: dts, need: :optional(3) },
      Part { name: "notes", content: Content("text"), need: :optional(2), needs: ["commentary"] },
    ],
    groups: [Group { name: "sound", members: ["en", "fr"] }],  // `at_least` is 1 unless you say.
  }

  audio = [refit.Condition.kind(["audio"])]
  aac = Limit { name: "AAC audio", when: audio, rule: :each([:one_of("codec", ["aac"])]) }
  to_aac = Conversion { name: "to AAC", when: audio, changes: [:text("codec", "aac")], loss: 6 }

  plan = refit.plan(item, [Container { name: "mp4", limits: [aac] }], [to_aac])
  for decision in plan.decisions {
    :drop(limit) = decision.treatment else continue
    Console.print("drop {decision.part}: {limit}")
    for part in decision.dropped_needs { Console.print("  it needs {part.name}") }
  }
}
```
```text
drop fr: AAC audio
drop commentary: AAC audio
drop notes: AAC audio
  it needs commentary
```
Here "en" is converted, since the film has to have some sound. The plan loses the least of all those that honor the needs and groups, and each dropped part adds its own loss.

A drop names a limit that the part would break if it came back unchanged. If it would break none by itself, the drop names the first that it would break along with every dropped part that it needs, directly or not. Only then, `dropped_needs` lists the ones that it needs directly.

## Telling the recipient
Give a `notice` among the options, and a plan that drops anything ends with it, once and just as you gave it. It's the only output with no `sources`, and it has no decision. A part that's converted or merged isn't dropped.

```stet
import local/refit { Container, Content, Item, Limit, Options, Part }

fn main() {
  report = Content("document").with_number("bytes", 6_000_000)
  clip = Content("video").with_number("bytes", 20_000_000)
  item = Item {
    container: "mail",
    parts: [
      Part { name: "report", content: report },
      Part { name: "clip", content: clip, need: :optional(5) },
    ],
  }

  size = Limit { name: "10 MB", rule: :total_at_most("bytes", 10_000_000) }
  options = Options { notice: Content("text").with_number("bytes", 200) }
  plan = refit.plan(item, [Container { name: "mail", limits: [size] }], options: options)
  for output in plan.outputs {
    match output.sources.first() {
      some(part) => Console.print("send {item.parts[part].name}")
      none => Console.print("send the notice")
    }
  }
}
```
```text
send report
send the notice
```
The container, the decisions, their reasons, the loss and any failure are those of the same call without a notice. A plan that's offered when the work runs out gets one like any other.

**The notice is left out if it would break a limit of the plan's container,** and the recipient then isn't told. The call doesn't fail for it. It's never converted or merged, and no room is made for it. So it may be of a kind that's refused, be one part too many, or go over a total. Like a part, it has to state the properties that the limits ask for. You can tell that this happened if the plan has a drop, and every output has sources.

**A limit on the number of parts nearly always shuts the notice out when parts are dropped for that limit,** since the parts that stay fill it. To keep room, add a lower limit whose `when` the notice doesn't meet. Here the notice is text, so two files leave it the third place. A total works in the same way. The lower limit binds like any other, so an item of just three files now loses one too.

```stet fragment
Limit { name: "3 parts", rule: :at_most_parts(3) }
Limit { name: "room for a notice", when: [:kind(["file"])], rule: :at_most_parts(2) }
```

## When there's no plan
| Failure | Meaning |
|-|-|
| `:cannot_carry(conflicts)` | It names each required part and each group that can't be carried, or else some that can't be carried together, with the limits that block them. It prints as `can't carry "en" (mp4: AAC audio)`, or for a group, `can't carry enough of "sound" (mp4: AAC audio)`. |
| `:no_container(obstacles)` | No part is required and no group asks for anything, but no container would accept the item even so. |
| `:too_much_work(unfinished)` | The search used up `Options.most_work`. The next section says what to do. |
| `:unknown_part(name)`, `:ambiguous_part(name)` | A need or a group lists a name that no part has, or that several have. This fails the call even if the item is acceptable. |

Some of a container's limits *block* the blamed parts and groups if there would be no way to carry those even if the container had only those limits. For this, and in finding what to blame, the item's other parts count as optional and its other groups ask for nothing, but all needs hold. For each container, the first two failures name every limit that blocks by itself. If none does, they name one set that blocks, and wouldn't without any one of its members. So a 1 MB clip that doubles in size as H.264 gives `can't carry "clip" (mms: h264, 1 MB)`.

If what a conflict blames could be carried were there no needs at all, `needed` lists the other parts that its parts, or its groups' members, need directly. That prints as `can't carry "notes", needing "commentary" (mp4: AAC audio)`, and several as `needing "c" and "d" and "e"`.

A required part that every container refuses outright, and that no conversion or merge applies to, is named however much work the other parts would take, even if `most_work` is 0. Only a bad name comes before that.

If the work runs out while the causes are being named, `is_incomplete()` is true of the failure, and its text ends with `; the work ran out, so this may be incomplete`. It may then miss some causes or needed parts, even the one part that's really at fault, or name more than it had to, but the limits that it names still block the parts and groups that it names.

## When the work runs out
Most items get their plan quickly, even with thousands of parts, and bench/README.md has timings. But the least loss can be very hard to find, even for a small item, so the search stops once it has used `Options.most_work`. That counts steps, and isn't a time limit. Using up the default can take half a minute or so, and 2 GB of memory.

If a call fails with `:too_much_work(unfinished)`:
1. **Send `unfinished.best` if there is one.** It meets the limits, needs and groups, but another plan may lose less.
2. **Look for your item in the table below,** and try what helps with it.
3. **Raise `most_work` last.** Ten times the work takes ten times as long or more, and may still not be enough.

```stet fragment
plan = refit.plan(item, containers, conversions, merges) catch e {
  :too_much_work(unfinished) = e else fail e
  unfinished.best else fail e
}
```

| Sort of item | When it uses up the work | What helps |
|-|-|-|
| **Many conversions that can help, and can be combined freely** | One part can take about 16 of them, and a hundred parts about 10, whether or not they scale. | Set `most_conversions`. Each combination is a copy of the part, so also leave out properties that nothing reads. |
| **A table of five or more formats** | Even one picture can, if room is short and going around in a circle can shrink it, as it may if each ratio was measured by itself. The same goes if being smaller can count against a part, as when a step only applies to large ones. | Set `most_conversions`. Otherwise, a table is cheap if its ratios come from a weight for each format, and being smaller never counts against a part. |
| **Losses that are as fine as the sizes** | It takes only 25 parts, if dropping each loses its number of bytes. | Give the losses in larger units. In kilobytes, 200 parts are cheap. |
| **Parts that have to be packed into several zips** | No number of parts is safe, since it depends on how tight the fit is and how many ways each part can shrink. With three zips and four ways to shrink, 12 parts can. | Take the plan that's offered. Zips that differ only in their names take less work than ones that differ in more. |
| **One zip for thousands of attachments** | It can when room is short, and that comes and goes with the numbers. | Take the plan that's offered. |
| **One zip in a mail of 500 to 1,000 files** | It can even with room to spare, if the number of parts and each part's size are both limited. That comes and goes with the numbers too, and no plan is offered. | Try again with a somewhat lower limit on each part's size. A plan that meets it meets the real one too. |
| **More than a dozen different merges** | They can if they all apply. | Pass only the merges that the item is likely to need. |
| **A merge that's listed many times, with a limit on sizes** | If some hosts and guests would add up to more than a merged part may have, it's the packing above. If parts also have to shrink or go to meet a total, 300 listings can, and so can 45 beside a second such merge. | List it no more often than it's needed. If any host can take any guests and no total is short, a thousand listings are cheap. |
| **A merge that's listed several times, with a list of allowed sums** | Sixteen tracks and eight listings can, if a limit has `:number_in` for a number that the merge adds. No plan is offered. | Give the sums as a most, where that means the same. So write `:at_most("channels", 8)`, and not a list from 1 to 8. |
| **Limits on each kind, and a limit on all the parts** | Thirty kinds can, if the limit on all is a little tighter than theirs add up to, though a dozen are cheap. So can a few hundred parts of any kinds, if they're short of both bytes and places. | Lower the kinds' limits until they add up to no more than the one on all, though the plan may then lose more. Any number of kinds are solved apart if nothing ties them together. |
| **Scans of one size that are all tied by needs** | They can beyond about 4,000 scans. | Leave out the needs if you can. Without them, 20,000 are cheap, even with a zip. |
| **Needs and groups that are tangled all over the item** | When room is short, 400 parts that each need five others at random can, or 200 that are all alike, or a film of 200 tracks. So can two to four large groups that overlap among 200 to 400 parts, a loop of 2,000 that only just fits, or one part that needs 20,000 others. Often no plan is offered. | Keep to pairs, chains, trees and small groups, which are cheap. |

**Naming a failure's causes takes work too.** Bystanders cost little, but each part that's at fault can take a search. So with the default work, a failure can be incomplete if several hundred parts only fail together, or if that many are each too large and a merge applies to them.

**Finding reasons isn't counted in `most_work`.** It's only slow where thousands of parts in one chain are dropped, and each needs more than one of the dropped ones. It then takes the square of their number, which is about 25 seconds for 20,000.

## What's proved, and what isn't
The proofs say that a plan is valid, and that includes one that's offered in `unfinished.best`. They don't say that it's the best, that one is found, or that the call ends without a panic. The meaning of each condition, limit, change and merge is stated apart from the code, which is proved to follow it.

**Proved:**
- A call fails for a bad name if a need or a group lists one that no part has, or that several have, and only then. The name that it reports is missing or repeated, as it says. That it's the first listed one is only tested.
- If its names are good and its own container already accepts it, an item gets a plan that keeps that container and every part as it is.
- No plan drops a required part.
- `packaging` is `:same` if the plan's container has the same name as the item's, and only then.
- Every conversion in a plan applies to what it's given. No chain is longer than `most_conversions`, or repeats a conversion that scales.
- A part that's kept or converted is the only source of exactly one output, which holds just what its steps make of it. A dropped part is in no output.
- A plan has a notice if you gave one, a part is dropped, and the container's limits hold with the notice added, and only then. It's the last output and the only one with no sources, and holds just what you gave.
- With a notice, a call returns or offers the same plan as without, apart from the notice itself. That it doesn't change whether the call fails, or how, is only tested.
- Each conflict blames at least one part or group, and only required parts and groups that ask for something. `:no_container` only happens if there are none of those.
- Those failures list each container in order, with only that container's limits, and at least one if it has any. Which of them are named is only tested.

**Checked on every call.** The search isn't proved, so the call panics if its answer fails one of these checks. It's proved that they can't be skipped.
- The outputs meet every limit of the plan's container. A notice that would break one is left out, with no panic.
- No part is carried without those that it needs, and enough of each group are carried.
- Each merge that's used has exactly one host, and applies to its parts.

**Proved, given the check on merges:**
- A merged part is a source of exactly one output, which is its host's, and holds just what the merge makes of its sources. So every required part is in exactly one output.
- Apart from the notice, there are no other outputs, and they're in the order of the item's parts.
- The plan's `loss` is the sum of your numbers for its move, conversions, merges and drops.

**Only tested.** Blame goes by the item's parts alone, without any notice.
- Unless the work runs out, there's a plan whenever one is possible, and no other that honors the needs and groups loses less. This goes by the item's parts alone, without the notice. A plan that's only offered may lose more. The proofs alone would let the call fail for every item that needs a change.
- Listing more conversions never makes a finished plan lose more, and those that can't help change no answer.
- Ties are settled as NOTES.md says.
- Leaving out any one change or a move would break the limit that it names. For a drop, that's if the part came back, alone or with what it needs. This too goes by the item's parts alone, without the notice.
- A drop's `dropped_needs` and a conflict's `needed` are just the parts described above.
- The names in a plan's decisions and steps match their positions.
- The parts and groups that a failure blames really can't be carried. Unless the failure is incomplete, it blames none that isn't at fault.
- The limits that a failure names block its parts and groups, even if it's incomplete. If it isn't, they're just the ones described above.
- A failure that names limits, and isn't incomplete, is what more work would give.
- A required part that's refused outright, and that nothing applies to, is named on any budget.
- A call ends, and doesn't panic.

**How it's tested.** The tests compare the package with a slow planner that tries everything, on some 10,000 problems of up to four parts and three containers, with numbers up to the ends of an Int, and on as many again with needs and groups. A second one tries every way to pack up to eight parts into three zips, and a third every subset of twelve parts with needs and groups.

Tables of formats, limits on kinds, merges that are listed many times and scans of one size are each drawn at sizes that the slow planner can't reach, and compared with a table or a count of their own, on a fraction of the default work. Notices are compared with the slow planner's rule for them, on budgets that run out too. For most of bench/'s large items, test/floors/ works out a loss that no plan can be below, and the planner's has to equal it. Reasons are tested on items of up to 80 parts, but ties only on the small ones. tests/README.md says where each test is.
