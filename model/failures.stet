// Why there is no plan.

import ./items { GroupName, PartName }
import ./plans { Plan }

// Limits of one container that would rule out some parts even if it had no others. They're all
// those that do so by themselves, or else a set that does. It's incomplete if the work ran out,
// and then they still rule out the parts, but some may be missing or needless.
pub data Obstacle { container: Text, limits: List<Text>, is_incomplete: Bool = false }

// Required parts, and groups, that no plan can carry together. There is an obstacle for each
// container. It's incomplete if the work ran out, and then it may have bystanders or an incomplete
// obstacle, or its needed parts or other conflicts may be missing.
pub data Conflict {
  parts: List<PartName>,
  groups: List<GroupName> = [],
  // If they could be carried were there no needs, this has the other parts that they need directly,
  // or that the groups' members do, in the item's order.
  needed: List<PartName> = [],
  obstacles: List<Obstacle>,
  is_incomplete: Bool = false,
}

// `best` is a plan that had been found by then. It keeps every rule, but another may lose less.
pub data Unfinished { most_work: Int, best: Plan? }

pub type Failure =
  // Each required part, and then each group, that can't be carried at all has a conflict of its
  // own. If there's none, there is one conflict, of those that only fail together.
  | cannot_carry(List<Conflict>)
  // No part is required and no group asks for anything, but no container would accept the item
  // even so.
  | no_container(List<Obstacle>)
  // The search needed more work than the options allow.
  | too_much_work(Unfinished)
  // A need or a group lists this name, and no part has it.
  | unknown_part(Text)
  // A need or a group lists this name, and several parts have it.
  | ambiguous_part(Text)

// Whether the work ran out while the causes were being named, so that some may be missing, or more
// may be named than had to be. It's false of the failures that name none.
pub fn Failure.is_incomplete(self) -> Bool {
  match self {
    :cannot_carry(conflicts) => conflicts.any(conflict => conflict.is_incomplete)
    :no_container(obstacles) => obstacles.any(obstacle => obstacle.is_incomplete)
    :too_much_work(_) | :unknown_part(_) | :ambiguous_part(_) => false
  }
}

pub Obstacle is Shown {
  fn text(self) -> Text { "{@container}: {@limits.join(", ")}" }
}

pub Conflict is Shown {
  fn text(self) -> Text {
    names =
      @parts.map(part => "\"{part.name}\"") + @groups.map(group => "enough of \"{group.name}\"")
    needed = @needed.map(part => "\"{part.name}\"").join(" and ")
    needing = if @needed.is_empty() { Text("") } else { ", needing {needed}" }
    "can't carry {names.join(" together with ")}{needing} ({describe(@obstacles)})"
  }
}

pub Failure is Shown {
  fn text(self) -> Text {
    causes = match self {
      :cannot_carry(conflicts) => conflicts.map(conflict => conflict.text()).join("; ")
      :no_container(obstacles) => "no container accepts the item ({describe(obstacles)})"
      :too_much_work(unfinished) => {
        "the search needs more than most_work = {unfinished.most_work}: raise that, or set most_conversions"
      }
      :unknown_part(name) => "no part is named \"{name}\""
      :ambiguous_part(name) => "several parts are named \"{name}\""
    }

    if @is_incomplete() { "{causes}; the work ran out, so this may be incomplete" } else { causes }
  }
}

fn describe(obstacles: [Obstacle]) -> Text {
  if obstacles.is_empty() { return "the recipient has no containers" }
  obstacles.map(obstacle => obstacle.text()).join("; ")
}
