import ../model/limits { Rule }

fn route(bytes: Int, loss: Int) -> Route {
  Route { content: Content("file").with_number("bytes", bytes), loss }
}

// The part has 8 bytes, or 4 at a loss of 3.
fn placement_under(rule: Rule, unlisted_loss: Int?, signed: [Text]) -> Placement {
  containers = [Container { name: "mail", limits: [Limit { name: "limit", rule }] }]
  properties = Set.of(signed)
  places = Places { containers, merges: [], signed: properties }
  places.placement([route(8, 0), route(4, 3)], unlisted_loss)
}

test placement_under {
  :total_at_most("bytes", 8), none, []           => :placed(0)
  :total_at_most("bytes", 7), 5, []              => :placed(3)
  :total_at_most("bytes", 3), 5, []              => :needs_routes(5)
  :total_at_most("bytes", 3), none, []           => :refused
  :total_at_most("bytes", 3), none, ["bytes"]    => :placed(0)
  :total_at_most("pages", 3), none, ["pages"]    => :refused
  :each([:at_most("bytes", 3)]), none, ["bytes"] => :refused
  :at_most_parts(0), none, []                    => :refused
  :at_least_parts(9), none, []                   => :placed(0)
}
