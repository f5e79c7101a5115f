import ../model/items { Item, Part }
import ./routes { Route }

const zip = Merge { name: "zip", host: [], guests: [], loss: 1 }

fn is_twin_of_zip(merge: Merge) -> Bool {
  content = Content("file")
  job = Job {
    item: Item { container: "mail", parts: [Part { name: "scan", content }] },
    containers: [Container { name: "mail" }],
    conversions: [],
    merges: [zip, merge],
    routes: [Frozen.of([Route { content }])],
  }

  var budget = Budget { left: Int.max_value() }
  first = slots_for(job, job.containers[0], 0, edit budget)
  second = slots_for(job, job.containers[0], 1, edit budget)
  first[0].is_twin_of(second[0], job)
}

test is_twin_of_zip {
  zip                                        => true
  Merge { ..zip, name: "second zip" }        => true
  Merge { ..zip, loss: 2 }                   => false
  Merge { ..zip, loss_per_guest: 1 }         => false
  Merge { ..zip, host: [:kind(["file"])] }   => false
  Merge { ..zip, guests: [:kind(["file"])] } => false
  Merge { ..zip, changes: [:kind("archive")] } => false
}
