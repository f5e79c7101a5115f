# Reviews

## 2027-01-09, at 472dfdb
**Tried,** through a caller that isn't committed:
- 20,000 random problems of five to seven parts, with conversions, merges, needs, groups and a notice, against a new planner that tries everything. Every loss agreed, as did whether there's a plan and whether it has the notice. Nothing panicked.
- Notices that just fit and just don't, several totals at once, many ties, trees, loops and groups of up to 2,000 parts, 300 containers, one merge listed up to 100 times, and items of up to 100,000 parts.

No finished plan was wrong. Both bugs are easy items that get no finished plan. Times are with four calls running on four cores.

### Bug 1: a size limit for each kind makes a mail of 60 files fail, after minutes if it's given more work
**Input.** The item is in "mail", the only container. For N from 1 to 60, "file N" has the kind numbered N mod 6 among six kinds, has 100,000 + 1,000 × (37 × N² mod 1,901) bytes, and is optional 5 + (N mod 17). There are six limits, one for each kind: `when: [:kind([kind])], rule: :total_at_most("bytes", 5_000_000)`. The conversion "halve" halves any part's bytes and loses 8. There are no merges, needs or groups.

**Right answer.** A plan that loses 228, in well under a second. No limit bears on two kinds, and the program itself plans each kind's ten files in under a millisecond, losing 41, 43, 39, 24, 34 and 47. A table that was worked out apart gives 228 too. Limits on kinds are what SPEC.md is about, and this is none of the cases that README.md says can use up the work.

**What it did.** It failed with `:too_much_work` after 25 s, and offered a plan that loses 244. With ten times the default work it failed again, after 4.5 minutes, and offered 237.

It doesn't take a conversion. With none, N up to 100, four kinds and 10,000,000 bytes for each, it failed after 21 s and offered 523. With ten times the work it found the right 519, in two minutes. Of 24 such mails, with 3 to 8 kinds and 60 to 150 files, 17 failed.

### Bug 2: one merge that's listed 45 times gives no plan at all
**Input.** The parts are 45 required videos and then 45 required subtitles, with no properties. The item is in the only container, whose one limit allows no subtitles (`:at_most_parts(0)`). The merge "burn in" has a video as its host and subtitles as its guests, has `most_guests: 1`, and loses 1. It's listed 45 times, which is how README.md says to allow it more than once.

**Right answer.** A plan that loses 45, at once: any pairing will do, and there are no sizes to pack. README.md says of merges that "Listing the same one many times is cheap."

**What it did.** It failed with `:too_much_work` after 7 s, and offered no plan. So did 50, 60 and 100 pairs. 30 pairs got their plan in 3 s and 42 in 9 s, and 45 did in 20 s with three times the work.

### For the owner to decide
README.md or NOTES.md names each of these gaps. Each was tried, and could hurt a user.
1. **The notice is left out if it doesn't fit, and the call succeeds.** This is NOTES.md's open question, and it isn't rare: whenever parts are dropped for a count that the notice falls under, the parts that stay usually fill that count. With four optional files and "at most 3 parts", one is dropped and the recipient isn't told. Nor is it if a report of 9,999,801 bytes stays under "10 MB" and the notice has 200. If the only part is dropped and the notice's kind is refused, the plan has no outputs at all. No field says that the notice was left out.
2. **An incomplete failure can leave out the one part that's at fault.** Take 3,000 required parts, each needing the one before, under a total of 25 MB. The first has 100 MB, and the rest 10 bytes each. The failure names the later ones, from position 1,795 on, and not the first. It does name the first if the limit is on each part's size.
3. **A part that can never be carried may go unnamed.** A required program, in a container for images only, goes with 100 images that 13 scaling conversions apply to. The call fails with `:too_much_work`, and advises more work, though no conversion applies to the program.
4. **Finding reasons can take minutes, whatever `most_work` is.** If 50,000 optional frames each need the one before and a header that's refused, the right plan takes 205 s. If 2,000 parts each need all those before them, and the first is refused, it takes 16 s.
5. **A limit's `when` skips a part whose number is given as text.** A video whose width is the text "3840" is kept under README.md's "none over 1920", unless its "width stated" is there too.
6. **A drop's reason can point at the wrong cure.** An optional HEVC clip of 20 MB, under "h264" and then "10 MB", is dropped for "h264", though a conversion to H.264 was given and only its size keeps it out.

## 2027-01-09, at 717cfe4
This looks where the review above didn't: at failures, reasons, ties, small budgets, and limits on what a merge adds up. The code hasn't changed since, so that review's bugs and gaps stand.

**Tried,** through a caller that isn't committed:
- 38,000 random problems of four to six parts, against a new planner that tries everything. The loss agreed, as did the parts, groups, needed parts and limits that a failure names, except in four problems that used up the default work and said so. Each problem was also run on eight small budgets, and every incomplete `:cannot_carry` named limits that do block.
- 35,000 problems of 8 to 40 parts, also with their lists shuffled and on small budgets. No finished plan's loss depended on the order, and each reason named a limit that's broken without its change, in offered plans too.
- Ties in 1,500 mails of up to 50 parts, against a table. All were settled as NOTES.md says.
- 35,000 ordinary mails of 15 to 100 files, with up to two conversions and two merges. 67 used up the work and offered a plan. All of those had a zip, and the smallest had 25 files.

Nothing panicked, and no finished plan or complete failure was wrong. The three bugs are easy items that get no finished plan, and none is a case that README.md says can use up the work. Times are with four calls running on four cores.

### Bug 3: one zip with room to spare gives no plan, though a tighter limit gets one
**Input.** The item is in "mail", the only container. For N from 1 to 1,000, "file N" is a required "file" of 100,000 + 1,000 × (37 × N² mod 1,901) bytes. The limits are `:at_most_parts(500)` and `:each([:at_most("bytes", 400_000_000)])`. There's one merge, listed once: "zip" takes any host and any guests, has `changes: [:kind("zip")]` and `adds: ["bytes"]`, and loses 1. There are no conversions, needs or groups.

**Right answer.** A plan that loses 1, at once. The 501 smallest files make a zip of 295,171,000 bytes, which leaves 500 parts. With 350 MB in place of 400 MB, the program itself returns a plan in 0.1 s, and that plan meets 400 MB too. It's as quick with 450 MB.

**What it did.** It failed with `:too_much_work` after 12 s, and offered no plan. With ten times the default work it failed again, after 3 minutes, and still offered none.

It comes and goes with the numbers: 5 of 78 such mails of 800 or 1,000 files failed. With N up to 500, 125 parts and 343 MB, it failed too, and with ten times the work took 141 s to find the plan.

### Bug 4: sixteen tracks get no plan if the channel counts that are allowed are given as a list
**Input.** The parts are 16 required "audio" tracks, each with 1 for "channels". The item is in the only container, whose limits are `:at_most_parts(8)` and `:each([:number_in("channels", [1, 2, 3, 4, 5, 6, 7, 8])])`. The merge "mix" takes any host and any guests, has `adds: ["channels"]`, and loses 1. It's listed 8 times, enough to mix every pair.

**Right answer.** A plan that loses 2, at once, such as two mixes of five tracks each. One mix can only bring it down to nine parts. The program itself finds that loss in 9 ms if the limit is written `:at_most("channels", 8)`, which means the same here, and in 8 ms if "mix" is listed twice.

**What it did.** It failed with `:too_much_work` after 3 s and 2 GB, and offered no plan. With three times the work it found the plan, in 19 s and 2.4 GB. Unlike bug 2, this takes few listings, and only two are needed.

### Bug 5: a count limit for each of 140 languages gives no finished plan
**Input.** For each of 140 languages there are two subtitles with that text as their "lang", the first optional 1 and the second optional 2. The item is in the only container, which has a limit for each language: `when: [:one_of("lang", [language])], rule: :at_most_parts(1)`. There's nothing else.

**Right answer.** Drop the first of each pair, and lose 140. With 130 languages, the program does so.

**What it did.** It failed with `:too_much_work` after half a second, and offered a plan that drops the second of every pair and loses 280. With 200 languages it offered none. Ten times the work got both plans, in under 3 s. As in bug 1 the limits have nothing to do with each other, but here there are no sizes to pack.

### For the owner to decide
README.md names both of these gaps, and the list above has neither. Each was tried, and could hurt a user.

7. **An ordinary table of format conversions can fail a single picture.** Take six formats, JPEG, PNG, WebP, AVIF, HEIC and GIF, whose sizes are as 10, 40, 7, 5, 6 and 30. Each has a conversion to each other, which scales the bytes by that ratio and loses 1. One required PNG of 4,123,457 bytes, under "JPEG only" and "25 MB", needs one step. The call fails with `:too_much_work` after 6 s, and offers no plan. At 4,000,000 bytes it's planned at once, so a caller's own tests may well miss this. `most_conversions: 2` cures it, but there's no such limit by default, and README.md says "Pass all the conversions that you have."
8. **"Lose as few bytes as you can" fails for 25 files.** For N from 1 to 25, file N has 100,000 + (7,919 × N³ mod 1,900,003) bytes, and dropping it loses that many. Under a total of 10 MB, the call fails after 10 s, though the plan that it offers is within 5 bytes of the least possible. A caller who doesn't read `unfinished.best` sends nothing.
