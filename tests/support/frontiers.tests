// Works out the least loss of many parts under limits on their total size, by filling in a table.

import refit { Conversion, Part }

// The fewest bytes that some parts can come to, for each loss.
pub type Frontier = Map<Int, Int>

pub fn no_parts() -> Frontier { Map.of_pairs([(0, 0)]) }

// Covers dropping the part, and sending it in each form that passes the test, by any chain of up to
// `longest` different conversions.
pub fn frontier_of(
  part: Part,
  conversions: [Conversion],
  longest: Size,
  passes: fn(refit.Content) -> Bool,
) -> Frontier {
  var frontier = Frontier(), chains = List.filled(1, (part.content, List<Size>()))
  if part.need is :optional(loss) { frontier[loss] = 0 }
  while chains.pop() is some((content, chain)) {
    if passes(content) and content.number("bytes") is some(bytes) {
      offer(edit frontier, chain.sum(at => Int(conversions[at].loss)), bytes)
    }

    for at, conversion in conversions {
      if chain.size == longest or chain.has(at) { continue }
      chains.push((conversion.apply(content) else continue, chain + [at]))
    }
  }

  frontier
}

// Covers the parts of both, as far as they fit in `room`.
pub fn joined(first: Frontier, second: Frontier, room: Int) -> Frontier {
  var frontier = Frontier()
  for loss, bytes in first {
    for other_loss, other_bytes in second {
      if bytes + other_bytes <= room {
        offer(edit frontier, loss + other_loss, bytes + other_bytes)
      }
    }
  }

  frontier
}

fn offer(edit frontier: Frontier, loss: Int, bytes: Int) {
  edit fewest = frontier.get_or_insert(loss, bytes)
  fewest = min(fewest, bytes)
}
