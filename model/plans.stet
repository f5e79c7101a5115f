// What the planner returns. A part or a container is identified by its position in the caller's
// list, since names may repeat. Every `forced_by` is the name of a limit that would be broken if
// the change were left out.

import ./content { Content }
import ./items { PartName }

// A conversion or a merge to make, with its position in the caller's list.
pub data Step { name: Text, position: Size, forced_by: Text }

// The part goes through `conversions`, if there are any, and then into the merge. `host` is the
// position of the merge's host, which may be this part.
pub data Merging { conversions: List<Step>, merge: Step, host: Size }

pub type Treatment = keep | convert(List<Step>) | merge(Merging) | drop(forced_by: Text)

// If a dropped part would break no limit by coming back alone, its limit is one that it would break
// along with all that it needs. Only then, `dropped_needs` has the dropped parts that it needs
// directly, in the item's order.
pub data Decision { part: Text, treatment: Treatment, dropped_needs: List<PartName> = [] }

// One part of the result, and the positions of the item's parts that it's made from. Only the
// notice has no sources.
pub data Output { content: Content, sources: List<Size> }

// Whether the item stays in its container, and if not, why. The limit is one of the old
// container's.
pub type Packaging = same | unsupported | moved(forced_by: Text)

// There is a decision for each of the item's parts, in order.
pub data Plan {
  container: Text,
  container_position: Size,
  packaging: Packaging,
  decisions: List<Decision>,
  outputs: List<Output>,
  loss: Int,
}

pub fn Plan.contents(self) -> List<Content> { @outputs.map(output => output.content) }

pub fn Plan.is_untouched(self) -> Bool {
  @packaging is :same and @decisions.all(decision => decision.treatment is :keep)
}

pub spec fn Plan.has_notice(self) -> Bool {
  @outputs.last() is some(last) and last.sources.size == 0
}

pub spec fn Plan.without_notice(self) -> Plan {
  if @has_notice() { Plan { ..self, outputs: @outputs[..@outputs.size - 1] } } else { self }
}

// The part in whose place this one is sent, going by its decision. That's itself, or its host.
pub spec fn Plan.carrier(self, part: Int) -> Int? {
  match (try @decisions.get(part)).treatment {
    :keep | :convert(_) => part
    :merge(merging) => merging.host
    :drop(_) => none
  }
}

// Each output's sources are its carrier and then its guests, in order, and so are the outputs. No
// part is left out unless it's dropped.
pub spec fn Plan.sources_match_decisions(self) -> Bool {
  has_no_stray = every output in @outputs {
    output.sources.size > 0
      and (every source in output.sources { @carrier(source) == output.sources[0] })
      and output.lists_guests_once()
  }

  has_every_part = every part in 0..@decisions.size {
    if @carrier(part) is not none {
      any output in @outputs { output.sources.has(part) }
    }
  }

  has_no_stray and has_every_part and are_in_order(@outputs)
}

pub spec fn Output.lists_guests_once(self) -> Bool {
  every at in 1..@sources.size {
    @sources[at] != @sources[0] and every earlier in 1..at { @sources[earlier] < @sources[at] }
  }
}

pub spec fn are_in_order(outputs: [Output]) -> Bool {
  every at in 0..outputs.size {
    every earlier in 0..at { outputs[earlier].place() < outputs[at].place() }
  }
}

pub spec fn Output.place(self) -> Int {
  if @sources.size > 0 { @sources[0] } else { -1 }
}

// Parts have the same host just if they have the same merge, so a merge is used once at most.
pub spec fn Plan.has_a_host_per_merge(self) -> Bool {
  every first in @decisions {
    every second in @decisions {
      if first.treatment is :merge(a) and second.treatment is :merge(b) {
        (a.host == b.host) == (a.merge.position == b.merge.position)
      }
    }
  }
}
