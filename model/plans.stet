// What the planner returns. A part or a container is identified by its position in the caller's
// list, since names may repeat. Every `forced_by` is the name of a limit that would be broken if
// the change were left out.

import ./content { Content }

// A conversion or a merge to make, with its position in the caller's list.
pub data Step { name: Text, position: Size, forced_by: Text }

// The part goes through `conversions`, if there are any, and then into the merge. `host` is the
// position of the merge's host, which may be this part.
pub data Merging { conversions: List<Step>, merge: Step, host: Size }

pub type Treatment = keep | convert(List<Step>) | merge(Merging) | drop(forced_by: Text)

pub data Decision { part: Text, treatment: Treatment }

// One part of the result, and the positions of the item's parts that it's made from.
pub data Output { content: Content, sources: List<Size> }

// Whether the item stays in its container, and if not, why. The limit is one of the old
// container's.
pub type Packaging = same | unsupported | moved(forced_by: Text)

// There is a decision for each of the item's parts, in order.
pub data Plan {
  container: Text,
  container_position: Size,
  packaging: Packaging,
  decisions: List<Decision>,
  outputs: List<Output>,
  loss: Int,
}

pub fn Plan.contents(self) -> List<Content> { @outputs.map(output => output.content) }

pub fn Plan.is_untouched(self) -> Bool {
  @packaging is :same and @decisions.all(decision => decision.treatment is :keep)
}
