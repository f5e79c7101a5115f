# Notes

## Open questions
None.

## Rules that must always hold
1. The recipient accepts everything that the plan tells me to send, in the container that it picked.
2. If the recipient already accepts my item, nothing is changed, not even the container. Only a
   bad name in a need or a group comes before this, and fails the call.
3. A part that I marked as required is never dropped.
4. A call blames required parts or groups only if no plan honors the needs and groups, and then it
   names them.
5. No other plan that honors the needs and groups would have done less damage.
6. Every change names a limit that would be broken without it. For a drop, that's if the part came
   back, alone or with what it needs.
7. If I follow the plan's steps, I get exactly the result that it describes.
8. Listing more conversions never makes a finished plan lose more, and those that can't help never
   change its loss.
9. The limits that a failure names really do rule out the parts and groups that it names.
10. A failure that names limits, and isn't marked incomplete, is what unlimited work would give.
11. No plan carries a part without those that it needs, or too few of a group. That includes one
    that's offered when the work runs out.
12. A notice is only sent with a plan that drops a part, and rule 1 covers it too. It changes
    nothing else, so decisions, losses, reasons and blame go by the item's parts alone. It never
    stands in for a part that a limit asks for, or makes room for one.
13. A required part that every container refuses outright, and that no conversion or merge applies
    to, is named however much work the other parts would take. Only a bad name comes before that.
    - A container refuses a part outright if the part breaks a rule for each part, falls under a
      limit of no parts, or doesn't state its share of a total. It also does if the part is over a
      total by itself, and no part can have a negative share of that.
    - A part that only conversions apply to is named too, if it's refused in every form, and there
      was work enough to find those forms.
    - A group that has too few members besides such parts is named in the same way.

## Other rules
Plans:
- Between plans that lose the same, it prefers the one that drops less, where an earlier part counts
  for more. Then come fewer steps, the item's own container, and the container that's listed first.
  On a large item these ties may be settled otherwise, but the same call always gives the same plan.
- If every part is optional, the plan may drop them all, unless a limit or a group asks for some.
- A conversion or a merge doesn't apply if it would make a number that doesn't fit in an Int. So a
  conversion can help just by changing a number that another step might overflow.

Names:
- A name that's repeated in one list counts once. A part that names itself doesn't need anything by
  that, and isn't listed for it, but no other part may have its name.
- Of several bad names, a failure has the first, going through the parts' needs and then the groups.
  A group that asks for nothing has its names checked too.

Reasons:
- To find a change's reason, just that change is left out, and the part's later changes are still
  made wherever they still apply. If that would break several limits, the reason is the one that the
  part's treatment meets soonest, and then the one that's listed first.
- Only failures name the deeper cause. So a clip that's too large may be dropped for its codec,
  though that could have been converted.
- A move names the first limit of the item's own container that the result would break, even if only
  a conversion for the new container breaks it. If the own container is listed twice, it's a limit
  of the first entry.

Failures:
- A group that asks for something is blamed just as a required part is. Groups come after all the
  parts, in their order.
- If the required parts and groups only fail together, a failure names all of a set that can't be
  carried together, and that could be without any one of them.
- If several sets of limits would block what's blamed, a failure names the one whose last limit is
  listed earliest, then its next to last, and so on. A set of parts and groups is picked in the same
  way. Limits are named in the container's order.
- Work goes to naming parts and groups, then to the parts that they need, and then to limits. If it
  runs out, a conflict lists no needed parts unless it's known that it could be carried without
  needs.
