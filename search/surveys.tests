import ../tests/support/worlds { Numbers, planned, random_world }
import ./search { best_draft }

// A small problem has all its routes after the first round, unless that lists very few.
test "an early round's best draft loses what the plan does, and it rules out no plan that there is" {
  numbers = each(Numbers.all)
  var early = 0, put_off = 0
  for seed in 0..2000 {
    world = random_world(u64(seed), most_parts: 4, numbers)
    least = some(planned(world).loss) catch _ { none }
    var budget = Budget { left: Int.max_value() }
    var survey = Survey.of(
      world.item, world.containers, world.conversions, world.merges, world.most_conversions,
    )
    survey.count = 1 + seed % 3
    survey.extend(edit budget)
    job = survey.job()
    outcome = best_draft(job, edit budget)
    if outcome is :impossible { expect least is none }
    if outcome is :needs_routes {
      expect not job.has_all_routes()
      put_off += 1
    }

    :best(draft) = outcome else continue
    expect draft.loss(job) == least
    if not job.has_all_routes() and draft.loss(job) > 0 { early += 1 }
  }

  expect early >= 10 and put_off >= 10
}
