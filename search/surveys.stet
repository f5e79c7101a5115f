// Lists the routes of all of an item's parts, in rounds. A part can have millions, but a plan
// seldom needs those that lose much, so each round's job is searched before any more are listed.

import ../model/conversions { Conversion }
import ../model/items { Item }
import ../model/limits { Container }
import ../model/merges { Merge }
import ./budget { Budget, OutOfWork }
import ./drafts { Job }
import ./finders { Finder, Toolbox }
import ./links { Links }
import ./places { Places }
import ./relevance { helpful_conversions }
import ./signs { signed_properties }
import ./sizes { Sizes }

// The first round lists this many routes for each part, which is usually all of them.
const first_count = 64
const growth = 8

// There is a finder for each part. `count` is how many routes it's to have after the next round.
pub type Survey {
  pub readonly item: read Item,
  pub readonly containers: [Container],
  pub readonly merges: [Merge],
  pub readonly toolbox: Toolbox,
  signed: Set<Text>,
  finders: List<Finder>,
  count: Size = first_count,
}
  claim @finders.size == @item.parts.size
    and every part, finder in @finders { finder.is_true(@item.parts[part].content, @toolbox) }

// The item's names have to have been checked.
pub fn Survey.of(
  item: Item,
  containers: [Container],
  conversions: [Conversion],
  merges: [Merge],
  longest: Size?,
) -> Survey {
  usable = helpful_conversions(item, containers, conversions, merges)
  signed = signed_properties(item, conversions, usable, merges)
  sizes = Sizes.of(containers, conversions, usable, merges, signed)
  toolbox = Toolbox { conversions, usable, longest, sizes }
  finders = item.parts.map(part => Finder(part.content, toolbox))
  Survey { item, containers, merges, toolbox, signed, finders }
}

pub fn Survey.extend(edit self, edit budget: Budget) fails OutOfWork {
  for edit finder in @finders { finder.find(@count, @toolbox, edit budget) }
  @count *= growth

  // There's no plan until each required part has a place. If one never will, this finds that out
  // without listing as many routes for all the others.
  places = Places { containers: @containers, merges: @merges, signed: @signed }
  for part, edit finder in @finders {
    if @item.parts[part].need is not :required { continue }
    while places.placement(finder.routes, finder.unlisted_loss()) is :needs_routes(_) {
      finder.find(2 * finder.routes.size, @toolbox, edit budget)
    }
  }
}

// Returns the job with the routes that are listed so far.
pub fn Survey.job(self) -> Job {
  claim identical(result.item, @item) and identical(result.containers, @containers)
  claim identical(result.conversions, @toolbox.conversions) and identical(result.merges, @merges)
  claim result.has_true_routes() and result.has_allowed_routes(@toolbox.longest)

  var unlisted = Map<Size, Int>()
  for part, finder in @finders {
    if finder.unlisted_loss() is some(loss) { unlisted[part] = loss }
  }

  Job {
    item: @item,
    containers: @containers,
    conversions: @toolbox.conversions,
    merges: @merges,
    routes: @finders.map(finder => finder.routes),
    unlisted,
    sizes: @toolbox.sizes,
    signed: @signed,
    links: Links.of(@item),
  }
}
