// A draft says what to do with each part, but not yet what comes of it, or why.

import ../model/conversions { Conversion }
import ../model/items { Item }
import ../model/limits { Container, Loss }
import ../model/plans { Output }
import ./routes { Route }

// All that the caller described, and the routes that each part can take.
pub data Job {
  item: Item,
  containers: List<Container>,
  conversions: List<Conversion>,
  routes: List<List<Route>>,
}

pub type Role = carried | dropped

// `route` is a position among the part's routes. The first of them leaves it as it is.
pub data Assignment { route: Size = 0, role: Role }

// There is an assignment for each of the item's parts.
pub data Draft { container: Size, assignments: List<Assignment> }

pub fn Job.container_loss(self, container: Size) -> Loss {
  if @containers[container].name == @item.container { 0 } else { @containers[container].loss }
}

pub fn Job.part_loss(self, part: Size, assignment: Assignment) -> Int {
  match assignment.role {
    :carried => @routes[part][assignment.route].loss
    :dropped => {
      :optional(loss) = @item.parts[part].need else panic("only an optional part is dropped")
      loss
    }
  }
}

pub fn Draft.loss(self, job: Job) -> Int {
  var loss = Int(job.container_loss(@container))
  for part, assignment in @assignments { loss += job.part_loss(part, assignment) }
  loss
}

// Works out what the draft makes of the item's parts.
pub fn Draft.outputs(self, job: Job) -> List<Output> {
  var outputs = List<Output>()
  for part, assignment in @assignments {
    if assignment.role is :dropped { continue }
    outputs.push(Output { content: job.routes[part][assignment.route].content, sources: [part] })
  }

  outputs
}

pub fn Draft.broken_limits(self, job: Job) -> List<Text> {
  job.containers[@container].broken_limits(@outputs(job).map(output => output.content))
}

// Returns the draft without the last change that it makes to a part, or none if it makes none.
pub fn Draft.step_back(take self, job: Job, part: Size) -> Draft? {
  edit assignment = @assignments[part]
  match assignment.role {
    :dropped => assignment.role = :carried
    :carried => assignment.route = try job.routes[part][assignment.route].previous
  }

  self
}
