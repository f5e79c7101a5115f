// Why there is no plan.

import ./plans { Plan }

pub data PartName { name: Text, position: Size }

// The limits of one container that some parts break as they are, even with no others beside them.
pub data Obstacle { container: Text, limits: List<Text> }

// Required parts that no plan can carry together. There is an obstacle for each container.
pub data Conflict { parts: List<PartName>, obstacles: List<Obstacle> }

// `best` is a plan that had been found by then. It keeps every rule, but another may lose less.
pub data Unfinished { most_work: Int, best: Plan? }

pub type Failure =
  // Each required part that can't be carried at all has a conflict of its own. If there's no such
  // part, there is one conflict, of parts that only fail together.
  | cannot_carry(List<Conflict>)
  // No part is required, but no container would accept the item even with all of them dropped.
  | no_container(List<Obstacle>)
  // The search needed more work than the options allow.
  | too_much_work(Unfinished)

pub Obstacle is Shown {
  fn text(self) -> Text { "{@container}: {@limits.join(", ")}" }
}

pub Conflict is Shown {
  fn text(self) -> Text {
    names = @parts.map(part => "\"{part.name}\"").join(" together with ")
    "can't carry {names} ({describe(@obstacles)})"
  }
}

pub Failure is Shown {
  fn text(self) -> Text {
    match self {
      :cannot_carry(conflicts) => conflicts.map(conflict => conflict.text()).join("; ")
      :no_container(obstacles) => "no container accepts the item ({describe(obstacles)})"
      :too_much_work(unfinished) => {
        "the search needs more than most_work = {unfinished.most_work}: raise that, or set most_conversions"
      }
    }
  }
}

fn describe(obstacles: [Obstacle]) -> Text {
  if obstacles.is_empty() { return "the recipient has no containers" }
  obstacles.map(obstacle => obstacle.text()).join("; ")
}
