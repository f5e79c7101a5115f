// Lists a part's routes from the least loss up, so that a search can begin with the first few.
//
// A route is left out if an earlier one is as good, and can go on in every way that it can. A
// conversion that scales may only be used once, but if routes had to differ by all of those that
// they've used, every tour through a table of formats would be listed. Hardly any would gain by
// repeating a step, though. So a step isn't counted as spent until it's known to be worth
// repeating.

import ../model/content { Content, Value }
import ../model/conversions { Conversion, is_allowed }
import ./budget { Budget, OutOfWork, content_work, footprint, list_work }
import ./routes { Route }
import ./sizes { Sizes }

// Routes use just the conversions at the positions in `usable`.
pub data Toolbox {
  conversions: [Conversion],
  usable: List<Size>,
  longest: Size? = none,
  sizes: Sizes,
}

// A Content that can be a Map's key. Its sizes are all zero.
type Form { kind: Text, properties: List<(Text, Value)> }

// What a route is compared by. `spent` has the steps that it may not repeat, and `free` has those
// of them that applied again as soon as they were made, in the caller's order.
type Standing {
  form: Int,
  sizes: List<Int>,
  length: Size = 0,
  spent: List<Size> = [],
  free: List<Size> = [],
}

// A route that's yet to be tried, which adds one conversion to another.
type Lead { previous: Size, conversion: Size }

// A route's loss and its length.
type Rank = (Int, Size)

// Free steps can be combined in too many ways to compare each route with all the others of its
// form. So it only meets those that have the same sizes, or the same free steps.
type Rivals {
  forms: Set<Form> = Set(),
  by_sizes: Map<(Int, List<Int>), List<Size>> = Map(),
  by_free: Map<(Int, List<Size>), List<Size>> = Map(),
  standings: List<Standing> = [],
}

// The routes are in order of rank, and then of their conversions' positions. The first `extended`
// of them have had their leads added. `ranks` has the keys of `leads`.
pub type Finder {
  pub readonly routes: Frozen<List<Route>>,
  extended: Size = 0,
  leads: Map<Rank, List<Lead>> = Map(),
  ranks: Heap<Rank> = Heap(),
  rivals: Rivals = Rivals {},
  worth_repeating: Set<Size> = Set(),
}

// If no conversion applies to the part, it has all its routes without spending any work.
pub fn Finder.new(start: Content, toolbox: Toolbox) -> Finder {
  claim result.is_true(start, toolbox)

  can_change =
    toolbox.usable.any(position => toolbox.conversions[position].apply(start) is not none)
  Finder { routes: Frozen.of([Route { content: start }]), extended: if can_change { 0 } else { 1 } }
}

// Every chain that loses less than this has a route that's as good. If it's none, they all do.
pub fn Finder.unlisted_loss(self) -> Int? { @routes.get(@extended)?.loss else @ranks.peek()?.0 }

// Goes on until it has at least `count` routes, or all of them.
pub fn Finder.find(edit self, count: Size, toolbox: Toolbox, edit budget: Budget) fails OutOfWork {
  claim every start: Content {
    if (old self).is_true(start, toolbox) { @is_true(start, toolbox) }
  }

  while @unlisted_loss() is not none {
    if @extended < @routes.size {
      @add_leads(toolbox, edit budget)
    } else if @routes.size < count {
      @follow_leads(toolbox, edit budget)
    } else {
      return
    }
  }

  @rivals = Rivals {}
}

fn Finder.add_leads(edit self, toolbox: Toolbox, edit budget: Budget) fails OutOfWork {
  route = @routes[@extended]
  if @extended == 0 { @rivals = Rivals.of(route.content, toolbox.sizes) }

  if route.conversions.size != toolbox.longest {
    budget.spend(10 * toolbox.usable.size)
    spent = @rivals.standings[@extended].spent
    for position in toolbox.usable {
      conversion = toolbox.conversions[position]
      if spent.has(position) or not route.content.meets_all(conversion.when) { continue }

      budget.spend(list_work)
      rank: Rank = (route.loss + conversion.loss, route.conversions.size + 1)
      if not @leads.has(rank) { @ranks.push(rank, (a, b) => a < b) }
      @leads.get_or_insert(rank, []).push(Lead { previous: @extended, conversion: position })
    }
  }

  @extended += 1
}

// Tries the leads of the next rank. They're only removed at the end, so that none is lost if the
// work runs out.
fn Finder.follow_leads(edit self, toolbox: Toolbox, edit budget: Budget) fails OutOfWork {
  claim every start: Content {
    if (old self).is_true(start, toolbox) { @is_true(start, toolbox) }
  }

  rank = @ranks.peek() else panic("a route is missing")
  var leads = copy @leads[rank]
  leads.sort_with((a, b) => @routes[a.previous].conversions < @routes[b.previous].conversions)
  for lead in leads {
    route = extend(@routes, lead, toolbox) else continue
    standing = @rivals.standing_after(lead, route.content, toolbox, @worth_repeating)
    budget.spend(content_work(route.content))
    if @rivals.have_as_good(standing, edit budget) { continue }

    earlier = @routes[lead.previous].conversions
    if not toolbox.conversions[lead.conversion].is_repeatable()
        and earlier.find(lead.conversion) is some(at) {
      // The whole circle is likely to be worth repeating. Routes that it helped to rule out may be
      // needed after all, so it starts again.
      worth_repeating = @worth_repeating.union(Set.of(earlier[at..]))
      self = Finder { ..Finder(@routes[0].content, toolbox), worth_repeating }
      return
    }

    // It's kept twice, in the route and as a key.
    budget.spend(4 * (footprint(route.content) + list_work))
    @rivals.add(standing)
    @routes.edit_value(routes => routes.push(route))
  }

  @leads.swap_remove(rank)
  @ranks.pop((a, b) => a < b)
}

// Returns none if the lead's conversion doesn't apply, or would make the route too long.
fn extend(routes: [Route], lead: Lead, toolbox: Toolbox) -> Route? {
  route = routes[lead.previous]
  conversion = toolbox.conversions[lead.conversion]
  if route.conversions.size == toolbox.longest { return none }

  Route {
    content: try conversion.apply(route.content),
    conversions: route.conversions + [lead.conversion],
    loss: route.loss + conversion.loss,
    previous: lead.previous,
  }
}

// This is for a route that comes earlier, and so loses no more.
fn Standing.is_as_good(self, other: Standing) -> Bool {
  if @length > other.length { return false }
  for at, size in @sizes {
    if size > other.sizes[at] { return false }
  }

  @spent.all(position => other.spent.has(position))
}

fn Rivals.of(start: Content, sizes: Sizes) -> Rivals {
  var rivals = Rivals {}
  standing = rivals.standing(start, sizes)
  rivals.add(standing)
  rivals
}

// Returns the standing of a route that has spent nothing.
fn Rivals.standing(edit self, content: Content, sizes: Sizes) -> Standing {
  var properties = content.properties.map((name, value) => {
    (name, if value is :number(_) and sizes.has(name) { Value.number(0) } else { value })
  })

  properties.sort_by(((name, _)) => name[..])
  form = Form { kind: content.kind, properties }
  known = @forms.position(form)
  if known is none { @forms.put(form) }
  Standing { form: known else (@forms.size - 1), sizes: sizes.stated_by(content) }
}

// Returns the standing of the route that a lead makes, which ends in this content.
fn Rivals.standing_after(
  edit self,
  lead: Lead,
  content: Content,
  toolbox: Toolbox,
  worth_repeating: Set<Size>,
) -> Standing {
  Standing { form, sizes, .. } = @standing(content, toolbox.sizes)
  before = @standings[lead.previous]
  var standing = Standing { ..before, form, sizes, length: before.length + 1 }

  position = lead.conversion
  if toolbox.conversions[position].is_repeatable() { return standing }

  is_free = content.meets_all(toolbox.conversions[position].when)
  if is_free or worth_repeating.has(position) { standing.spent.push(position) }
  if is_free {
    standing.free.insert(standing.free.count(other => other < position), position)
  }

  standing
}

fn Rivals.have_as_good(self, standing: Standing, edit budget: Budget) -> Bool fails OutOfWork {
  same_free = @by_free.get((standing.form, standing.free)) else []
  same_sizes = @by_sizes.get((standing.form, standing.sizes)) else []
  budget.spend((same_free.size + same_sizes.size) * standing.length)
  same_free.any(rival => @standings[rival].is_as_good(standing))
    or same_sizes.any(rival => @standings[rival].is_as_good(standing))
}

fn Rivals.add(edit self, take standing: Standing) {
  @by_sizes.get_or_insert((standing.form, standing.sizes), []).push(@standings.size)
  @by_free.get_or_insert((standing.form, standing.free), []).push(@standings.size)
  @standings.push(standing)
}

// Whether following each route gives what it says, and the caller allows that.
pub spec fn Finder.is_true(self, start: Content, toolbox: Toolbox) -> Bool {
  @routes.size > 0 and identical(@routes[0].content, start) and every route in @routes {
    route.is_from(start, toolbox.conversions)
      and is_allowed(route.conversions, toolbox.conversions, toolbox.longest)
  }
}
