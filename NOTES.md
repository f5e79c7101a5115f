# Notes

## Open questions
None.

## Rules that must always hold
1. The recipient accepts everything that the plan tells me to send, in the container that it picked.
   That includes the notice.
2. If the recipient already accepts my item, nothing is changed, not even the container. Only a
   bad name in a need or a group comes before this, and fails the call.
3. A part that I marked as required is never dropped.
4. A call blames required parts or groups only if no plan honors the needs and groups, and then it
   names them.
5. No other plan that honors the needs and groups would have done less damage. This goes by the
   item's parts alone, without the notice.
6. Every change names a limit that would be broken without it. For a drop, that's if the part came
   back, alone or with what it needs. This goes by the item's parts alone, without the notice.
7. If I follow the plan's steps, I get exactly the result that it describes.
8. Listing more conversions never makes a finished plan lose more, and those that can't help never
   change its loss.
9. The limits that a failure names really do rule out the parts and groups that it names.
10. A failure that names limits, and isn't marked incomplete, is what unlimited work would give.
11. No plan carries a part without those that it needs, or too few of a group. That includes one
    that's offered when the work runs out.
12. Giving a notice changes no decision, and no plan's loss.
13. A plan that drops nothing has no notice.
14. A required part that every container refuses outright, and that no conversion or merge applies
    to, is named, however much work the other parts would take. Only a bad name comes before that.

## Other rules
- A required part that's merged into another is still carried. A caller who doesn't want that leaves
  the part out of the merge's conditions.
- An optional part is dropped though it could have been converted, if the caller gave the drop a
  smaller loss. Damage is only ever the sum of the caller's own numbers.
- A part doesn't meet a limit on a property that it doesn't state. A video of unknown width isn't
  known to be narrow enough, and an attachment of unknown size isn't known to fit a total.
- But a limit doesn't apply to a part that lacks a property which its `when` compares.
- Each dropped part adds its own loss, even if it only went because a part that it needs did.
- A name that's repeated in one list counts once. A part that names itself doesn't need anything by
  that, and isn't listed for it, but no other part may have its name.
- Of several bad names, a failure has the first, going through the parts' needs and then the groups.
  A group that asks for nothing has its names checked too.
- A group that asks for something is blamed just as a required part is. Groups come after all the
  parts, in their order.
- If the required parts and groups only fail together, a failure names all of a set that can't be
  carried together, and that could be without any one of them.
- While finding what to blame, and which limits block it, other parts count as optional and other
  groups ask for nothing, but all needs hold.
- A merge's result is final. If it would have to be converted, the caller has to list a merge that
  does both.
- A reason in a plan only has to be broken without the change, and only failures name the deeper
  cause. So a clip that's too large may be dropped for its codec, though that could have been
  converted. A move may name a limit of the old container that's only broken by a conversion for the
  new one.
- Between plans that lose the same, it prefers the one that drops less, where an earlier part counts
  for more. Then come fewer steps, the item's own container, and the container that's listed first.
  On a large item these ties may be settled otherwise, but the same call always gives the same plan.
- To find a change's reason, just that change is left out. The part's later changes are still made,
  wherever they still apply.
- If putting a dropped part back, unchanged, would break no limit, it's put back with every dropped
  part that it needs, directly or not. The drop names the first limit that this would break.
- If leaving out a change would break several limits, it names the one that the part's treatment
  meets soonest, and then the one that's listed first.
- A move names the first limit of the item's own container that the result would break. If that
  container is listed twice, it's a limit of the first entry.
- Names may repeat, so plans and failures also give positions.
- A merge needs at least one guest, and all its parts have to state the numbers that it adds.
- A conversion or a merge doesn't apply if it would make a number that doesn't fit in an Int.
- So a number that a step scales matters to that step if it might overflow, and a conversion that
  changes that number can then help.
- If every part is optional, the plan may drop them all, unless a limit or a group asks for some.
- Outputs are in the order of the item's parts, and a merged one takes its host's place.
- A plan that drops a part ends with one notice, just as it was given and with no sources, if its
  container accepts that along with the other outputs. So does one that's offered when the work runs
  out. A part that's converted or merged isn't dropped.
- The container, the reasons and the failures are those of the same call without a notice. So blame
  goes by the item's parts alone too: a notice never stands in for a part that a limit asks for, or
  makes room for one.
- A failure's text lists three or more needed parts as `needing "c" and "d" and "e"`.
- If several sets of limits would block what's blamed, a failure names the one whose last limit is
  listed earliest, then its next to last, and so on. A set of parts and groups is picked in the same
  way. Limits are named in the container's order.
- Work goes to naming parts and groups, then to the parts that they need, and then to limits.
- If the work runs out after it's known that there's no plan, the failure says that it's incomplete.
  It still names every required part that no merge takes and that every container refuses outright,
  in any form, if there was work to find its forms. So it does every group that has too few members
  besides such parts. A conflict lists no needed parts unless it's known that it could be carried
  without needs.
- A container refuses a part outright if the part breaks a rule for each part, falls under a limit of
  no parts, or doesn't state its share of a total. It also does if the part is over a total by
  itself, and no part can have a negative share of that.
