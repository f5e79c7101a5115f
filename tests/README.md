# The tests
These call the package as a user does. A private module's own tests are beside it, as in search/knapsack.tests, and test/large_items.stet is a script that plans the largest items.

| To test | Look in |
|-|-|
| One feature, on cases that are written out | containers, conversions, drops, groups, merges, names, needs, notices, options, reasons |
| Which parts and groups a failure blames | failures/blame, and failures/bystanders for large items |
| Which limits a failure names | failures/obstacles |
| What a failure names on little work | failures/incomplete, and failures/refused for a part that's refused outright |
| Whole answers to small drawn problems, against a planner that tries everything | agreement |
| Rules that hold of any drawn problem | laws |
| One sort of item that could use up the work | alike, format_tables, kinds, listings, long_lists, many_links, many_parts, packing, subsets |

support/ has what the tests share:

| File | What it has |
|-|-|
| helpers | Short ways to write parts, limits and items, and to read a plan or a failure. The limits and the merge that bench/ uses too are in bench/common.stet. |
| worlds | Draws small problems. |
| slow_model, frontiers | Work out the right answer in a slow and obvious way. |
| plan_checks, reason_checks, failure_checks, notice_checks | Compare one side of an answer with the slow model. |

The slow model, the tables that single tests fill in, and test/floors/ may look like copies of the code that they check. Keep them apart from it, so that one slip can't change both.
