// Finds what a part can be converted to, by any chain of conversions.

import ../model/content { Content, Value }
import ../model/conversions { Conversion, chain_loss, followed, is_allowed }
import ./budget { Budget, content_work, footprint }

// A chain of conversions, by their positions, and what it ends in. `previous` is the position of
// the route that stops one conversion short of this one.
pub data Route {
  content: Content,
  conversions: List<Size> = [],
  loss: Int = 0,
  previous: Size? = none,
}

// A Content that can be a Map's key.
type Form { kind: Text, properties: List<(Text, Value)> }

fn Form.of(content: Content) -> Form {
  var properties = content.properties.map((name, value) => (name, value))
  properties.sort_by(((name, _)) => name[..])
  Form { kind: content.kind, properties }
}

// Returns the routes from shortest to longest, starting with the empty one. They use just the
// conversions at the positions in `usable`. A route is left out if an earlier one is as good, which
// is also what ends a cycle.
pub fn routes_from(
  start: Content,
  conversions: [Conversion],
  usable: [Size],
  longest: Size?,
  edit budget: Budget,
) -> List<Route> {
  claim if succeeds {
    every route in result { route.is_from(start, conversions) }
  }

  claim if succeeds {
    every route in result { is_allowed(route.conversions, conversions, longest) }
  }

  var routes: List<Route> = [Route { content: start }]
  var routes_to = Map<Form, List<Size>>()
  routes_to[Form.of(start)] = [0]

  var next = 0
  while next < routes.size and routes[next].conversions.size != longest {
    budget.spend(10 * usable.size)
    for position in usable {
      route = extend(routes, next, conversions, position) else continue
      edit rivals = routes_to.get_or_insert(Form.of(route.content), [])
      budget.spend(content_work(route.content) + rivals.size * route.conversions.size)
      if rivals.any(rival => is_as_good(routes[rival], route, conversions)) { continue }

      // It's kept twice, in the route and as a key.
      budget.spend(4 * footprint(route.content))
      rivals.push(routes.size)
      routes.push(route)
    }

    next += 1
  }

  routes
}

fn extend(routes: [Route], previous: Size, conversions: [Conversion], position: Size) -> Route? {
  route = routes[previous]
  conversion = conversions[position]
  if not conversion.is_repeatable() and route.conversions.has(position) { return none }

  Route {
    content: try conversion.apply(route.content),
    conversions: route.conversions + [position],
    loss: route.loss + conversion.loss,
    previous,
  }
}

// Of two routes to the same content, whether the first loses no more, and can go on in every way
// that the second can.
fn is_as_good(first: Route, second: Route, conversions: [Conversion]) -> Bool {
  first.loss <= second.loss
    and first.conversions.all(
      used => conversions[used].is_repeatable() or second.conversions.has(used)
    )
}

// Returns the route that makes just the first `kept` of a route's conversions.
pub fn first_steps(routes: [Route], position: Size, kept: Size) -> Size {
  var at = position
  while routes[at].conversions.size > kept {
    at = routes[at].previous else panic("only the empty route has none before it")
  }

  at
}

// Returns a route to what's made if one step is left out, and the later ones are made wherever they
// still apply. That very chain may not be listed, but one that's as good is.
pub fn without_step(
  routes: [Route],
  position: Size,
  step: Size,
  conversions: [Conversion],
) -> Size {
  route = routes[position]
  var content = routes[first_steps(routes, position, step)].content
  for later in route.conversions[step + 1..] {
    content = conversions[later].apply(copy content) else continue
  }

  routes[..position].find_where(other => other.loss <= route.loss and other.content == content)
    else panic("every chain has a route that's as good, and the shorter ones come first")
}

// Whether following the route's conversions gives the content and the loss that it says.
pub spec fn Route.is_from(self, start: Content, conversions: [Conversion]) -> Bool {
  followed(start, conversions, @conversions) is some(content)
    and identical(content, @content)
    and @loss == chain_loss(conversions, @conversions)
}
