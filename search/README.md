# How the search fits together
`plan_parts`, in refit.stet, works in rounds. Each round lists more of what the parts can be converted to, and searches among those for a draft. explain/ then turns the best draft into a plan with reasons, or works out what to blame if there's none.

Each of these is made from the one above it:

| Name | File | What it is |
|-|-|-|
| Survey | surveys.stet | It lists each part's *routes*, which are its chains of conversions, from the least loss up. It lasts for the whole call. |
| Job | drafts.stet | It has all that the caller described, and the routes that are listed so far. There's one for each round. |
| Menu | menus.stet | It has all that could be done with each part, for one container and one *lineup* of merges. A job has many. |
| Branch | branches.stet | It narrows down how often each of a menu's pools is used. A menu with no pool has just one. |
| Knapsack | knapsack.stet | It's a branch as plain numbers: choosers, their choices, and the capacities that those share. |
| Block | blocks.stet | It's a piece of a knapsack that has nothing to do with the rest, and is a smaller knapsack itself. |
| Sweep | sweeps.stet | It's one try at solving a block, with at most `width` states at a time. |

`best_draft`, in search.stet, sweeps every menu narrowly at first, and then more and more widely until that was exhaustive. The blocks' picks add up to a solution, which the menu turns into a `Draft`, and its cost is the ceiling for all later sweeps. This happens once for the loss, and again to settle ties (weights.stet). If a route that isn't listed yet might do better, the outcome is `:needs_routes`, and there's another round.

## Words
- A *group* is always one of the caller's groups of parts. *Links* are the needs and the groups together (links.stet).
- A *chooser* has several *choices*, and picks one. It stands for a part, a dial or a bundle. A choice has a cost, and a *share* of each capacity, or *row*.
- A *slot* is one use of a merge (entries.stet), in one *shape* (shapes.stet). A merge that's listed again is reused as *twins* or in a *pool* (offers.stet). A pool's *dial* is the chooser that says how often it's used.
- A *ceiling* is a cost to get below, and a *floor* is one that no solution is below. A sweep's *cutoff* is its ceiling, lowered as far as it can be without losing a solution.

## Where the rest is
| For | See |
|-|-|
| Listing routes | finders.stet lists them, relevance.stet leaves out conversions that can't help, and sizes.stet says when one route is as good as another. |
| Seeing that nothing takes a part | places.stet does so without a search. signs.stet says which totals other parts could make room in. |
| Making a menu | offers.stet picks the merges, pools.stet deals out a pool's parts, and rows.stet lays out the rows. |
| Making a knapsack | trimming.stet leaves out what can't matter, and ordering.stet puts the choosers in order. |
| Sweeping | layers.stet decides the choosers one by one, and bundles.stet several alike at once. twins.stet says which shortcuts twins rule out. |
| Bounding a sweep | prices.stet and simplex.stet price the capacities. tangles.stet follows the links, and tolls.stet prices them. |
| Undoing needless changes | tallies.stet tries leaving one out. |

All of these draw on one `Budget` (budget.stet). A call whose work runs out answers with what it had by then, so changing how much a step spends, or the order of the steps, changes some answers.
