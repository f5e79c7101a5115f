import ../model/content { Content }
import ../model/items { Item, Part }
import ../model/limits { Limit }
import ../model/merges { Merge }
import ./routes { Route }

const zip = Merge { name: "zip", host: [], guests: [], adds: ["bytes"], loss: 1 }

// There are four parts of 4 bytes, and no merged part may have more than `most_bytes`.
fn lineups(merges: [Merge], most_bytes: Int) -> List<Lineup> {
  content = Content("file").with_number("bytes", 4)
  limit = Limit { name: "size", rule: :each([:at_most("bytes", most_bytes)]) }
  job = Job {
    item: Item { container: "mail", parts: List.filled(4, Part { name: "scan", content }) },
    containers: [Container { name: "mail", limits: [limit] }],
    conversions: [],
    merges,
    routes: List.filled(4, Frozen.of([Route { content }])),
  }

  var budget = Budget { left: Int.max_value() }
  offers = offers_for(job, job.containers[0], edit budget)
  combinations(offers, 4, edit budget).map(uses => Lineup.of(offers, uses))
}

test "listings are twins if a zip can be too large, and are pooled if there's room to spare" {
  (most_bytes, expected): (Int, List<(Int, Int, Int)>) =
    each((15, [(0, 0, 0), (1, 0, 0), (2, 1, 0)]), (20, [(0, 0, 0), (1, 0, 1)]))
  counts = lineups([zip, zip], most_bytes).map(lineup => {
    (Int(lineup.slots.size), Int(lineup.twins.size), Int(lineup.pools.size))
  })

  expect counts == expected
}

fn is_twin_of_zip(merge: Merge) -> Bool {
  both = lineups([zip, merge], 9).first_where(lineup => lineup.slots.size == 2)
    else panic("there are parts enough for both")

  is_twin = not both.twins.is_empty()
  expect zip.is_like(merge) == is_twin
  is_twin
}

test is_twin_of_zip {
  zip                                        => true
  Merge { ..zip, name: "second zip" }        => true
  Merge { ..zip, loss: 2 }                   => false
  Merge { ..zip, loss_per_guest: 1 }         => false
  Merge { ..zip, host: [:kind(["file"])] }   => false
  Merge { ..zip, guests: [:kind(["file"])] } => false
  Merge { ..zip, changes: [:kind("archive")] } => false
}
