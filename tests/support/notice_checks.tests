// Checks that a notice is sent just when the slow model says so, and changes nothing else.

import refit { Content, Output, Plan }
import ./helpers { failure_of }
import ./plan_checks { fates_of }
import ./slow_model { World, parts_ending }
import ./worlds { planned }

pub type Notice = sent | withheld | needless

// Compares a call's answers with and without a notice. If there's a plan, returns what became of
// the notice, and whether the plan was only offered.
pub fn check_notice(world: World, notice: Content, most_work: Size) -> (Notice, Bool)? {
  noticed = World { ..world, notice }
  plan = planned(world, most_work) catch plain {
    failure = failure_of(() => planned(noticed, most_work))
    if plain is :too_much_work(before) and before.best is some(best) {
      :too_much_work(after) = failure else panic("a notice doesn't change the kind of failure")
      expect after.most_work == most_work
      return (check_added(noticed, best, after.best), true)
    }

    expect failure == plain
    return none
  }

  (check_added(noticed, plan, planned(noticed, most_work)), false)
}

fn check_added(world: World, plain: Plan, plan: Plan?) -> Notice {
  fates = fates_of(plain)
  content = world.notice_for(plain.container_position, fates) else {
    expect plan == plain
    return if parts_ending(fates, :dropped).is_empty() { :needless } else { :withheld }
  }

  expect plan == Plan { ..plain, outputs: plain.outputs + [Output { content, sources: [] }] }
  :sent
}
