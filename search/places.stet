// Works out, without a search, whether anything might take a part.

import ../model/content { Content }
import ../model/limits { Container, Limit }
import ../model/merges { Merge }
import ./routes { Route }

// Where a part could go. `signed` has the properties that might be negative.
pub data Places { containers: [Container], merges: [Merge], signed: read Set<Text> }

// The first two cases have the least that the part can lose on its way to a place.
pub type Placement =
  | placed(Int)
  // None of its listed routes ends in a place, but another might.
  | needs_routes(Int)
  // No merge takes it and every container refuses it outright, whatever it's converted to.
  | refused

// The routes go from the least loss up. If some aren't listed, none of those loses less than
// `unlisted_loss`.
pub fn Places.placement(self, routes: [Route], unlisted_loss: Int?) -> Placement {
  if routes.first_where(route => @might_take(route.content)) is some(route) {
    return :placed(route.loss)
  }

  if unlisted_loss is some(loss) { :needs_routes(loss) } else { :refused }
}

fn Places.might_take(self, content: Content) -> Bool {
  @containers.any(container => not container.limits.any(limit => @rules_out(limit, content)))
    or @merges.any(merge => merge.takes(content) or merge.start(content) is not none)
}

// Whether a limit keeps a part out, whatever the other parts are.
fn Places.rules_out(self, limit: Limit, content: Content) -> Bool {
  if not limit.admits(content) { return true }

  others_can_make_room = match limit.rule {
    :at_least_parts(_) => true
    :total_at_most(property, _) => @signed.has(property)
    :each(_) | :at_most_parts(_) => false
  }

  not others_can_make_room and limit.share(content) > max(0, limit.capacity())
}
