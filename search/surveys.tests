import ../tests/support/worlds { Numbers, planned, random_world }
import ./search { best_draft }

// A small problem has all its routes after the first round, unless that lists very few.
test "a draft that's called the best in an early round loses what the plan does" {
  numbers = each(Numbers.all)
  var early = 0
  for seed in 0..2000 {
    world = random_world(u64(seed), most_parts: 4, numbers)
    least = some(planned(world).loss) catch _ { none }
    var budget = Budget { left: Int.max_value() }
    var survey = Survey.of(
      world.item, world.containers, world.conversions, world.merges, world.most_conversions,
    )
    survey.count = 1 + seed % 3
    survey.extend(edit budget)
    job = survey.job()
    :best(draft) = best_draft(job, edit budget) else continue
    expect draft.loss(job) == least
    if not job.unlisted.is_empty() and draft.loss(job) > 0 { early += 1 }
  }

  expect early >= 10
}
