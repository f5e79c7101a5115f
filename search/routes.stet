// What a part can be converted to, by a chain of conversions.

import ../model/content { Content }
import ../model/conversions { Conversion, chain_loss, followed }
import ./sizes { Sizes }

// A chain of conversions, by their positions, and what it ends in. `previous` is the position of
// the route that stops one conversion short of this one.
pub data Route {
  content: Content,
  conversions: List<Size> = [],
  loss: Int = 0,
  previous: Size? = none,
}

// Returns the route that makes just the first `kept` of a route's conversions.
pub fn first_steps(routes: [Route], position: Size, kept: Size) -> Size {
  var at = position
  while routes[at].conversions.size > kept {
    at = routes[at].previous else panic("only the empty route has none before it")
  }

  at
}

// Returns what's made if one step is left out, and the later ones are made wherever they still
// apply. That very chain may not be listed, so it also returns a route that's as good.
pub fn without_step(
  routes: [Route],
  position: Size,
  step: Size,
  conversions: [Conversion],
  sizes: Sizes,
) -> (Content, Size) {
  var content = routes[first_steps(routes, position, step)].content
  for later in routes[position].conversions[step + 1..] {
    content = conversions[later].apply(copy content) else continue
  }

  listed = routes[..position].find_where(other => sizes.is_no_worse(other.content, content))
    else panic("every chain has a route that's as good, and the better ones come first")

  (content, listed)
}

// Whether following the route's conversions gives the content and the loss that it says.
pub spec fn Route.is_from(self, start: Content, conversions: [Conversion]) -> Bool {
  followed(start, conversions, @conversions) is some(content)
    and identical(content, @content)
    and @loss == chain_loss(conversions, @conversions)
}
