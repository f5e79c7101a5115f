// Packing into three zips takes more parts than the slow model can try, so it has a model of its
// own, which tries every way to deal the parts into three piles.

import random
import refit { Conversion, Limit, Merge, Options }
import ./support/helpers { at_most, file, mail, mailbox, required }

data Shrink { percent: Int, loss: u32 }
data Zip { loss: u32, loss_per_guest: u32 = 0, most_guests: Size? = none }

// Three parts may be sent. One of them may have up to `large` bytes, and the others up to `small`.
data Packing { sizes: List<Int>, shrinks: List<Shrink>, zips: List<Zip>, small: Int, large: Int }

test "it packs zips as well as trying every way does, whether or not they're alike" (seed: u64) {
  packing = random_packing(seed)
  expect packing.planned_loss() == packing.least_loss()
}

test "it packs zips as well as trying every way does on a fixed run of problems" {
  for seed in 0..200 {
    packing = random_packing(u64(seed))
    expect packing.planned_loss() == packing.least_loss()
  }
}

test "the eight photos in test/large_items.stet can't lose less than it expects" {
  photos = Packing {
    sizes: [21, 34, 47, 52, 63, 76, 81, 89].map(size => 100_000 * size),
    shrinks: [(70, 2), (50, 5), (30, 11), (25, 12)].map(((percent, loss)) => {
      Shrink { percent, loss: u32(loss) }
    }),
    zips: List.filled(3, Zip { loss: 3 }),
    small: 4_000_000,
    large: 4_000_000,
  }

  expect photos.least_loss() == 87
}

// The parts are made by cutting up piles of the same size, so one zip for each pile is a plan.
test "many parts get a plan from little work, if the zips have room to spare" {
  var rng = random.new(u64(each(0..30)))
  pile_count = 2 + rng.below(4)
  var sizes = List<Int>()
  for _ in 0..pile_count {
    var left = 10_000_000
    while left > 0 {
      bytes = min(left, 1 + rng.below(2_000_000))
      sizes.push(bytes)
      left -= bytes
    }
  }

  rng.shuffle(edit sizes)
  item = mail(sizes.map(bytes => required("scan", file("pdf", bytes))))
  part_size = Limit { name: "part size", rule: :each([:at_most("bytes", 14_000_000)]) }
  containers = [mailbox([at_most(pile_count, "file"), part_size])]
  zip = Merge { name: "zip", host: [], guests: [], adds: ["bytes"], loss: 1 }
  options = Options { most_work: 100_000_000 }
  plan = refit.plan(item, containers, [], List.filled(pile_count, zip), options) catch e {
    // Whether a zip fewer would do can be a tight packing, which may use up the work.
    :too_much_work(unfinished) = e else panic("there is a plan")
    unfinished.best else panic("no plan was offered")
  }

  expect plan.loss <= pile_count
}

fn random_packing(seed: u64) -> Packing {
  var rng = random.new(seed)
  small = 30 + rng.below(40)
  Packing {
    sizes: List.filled_by(4 + rng.below(3), _ => 10 + rng.below(50)),
    shrinks: List.filled_by(1 + rng.below(2), _ => {
      Shrink { percent: 40 + rng.below(50), loss: u32(1 + rng.below(9)) }
    }),
    zips: List.filled_by(3, _ => match rng.below(8) {
      0 => Zip { loss: 5 }
      1 => Zip { loss: 1, loss_per_guest: 3 }
      2 => Zip { loss: 1, most_guests: 1 }
      else => Zip { loss: 1 }
    }),
    small,
    large: small + 20 * rng.below(2),
  }
}

fn Packing.planned_loss(self) -> Int? {
  item = mail(@sizes.map(bytes => required("scan", file("pdf", bytes))))
  container = mailbox([
    at_most(3, "file"),
    Limit { name: "part size", rule: :each([:at_most("bytes", @large)]) },
    Limit { name: "large parts", when: [:at_least("bytes", @small + 1)], rule: :at_most_parts(1) },
  ])

  conversions = @shrinks.map(shrink => {
    Conversion {
      name: "shrink",
      changes: [:scale("bytes", shrink.percent, 100)],
      loss: shrink.loss,
    }
  })

  merges = List.filled_by(@zips.size, at => Merge {
    name: "zip {at}",
    host: [],
    guests: [],
    adds: ["bytes"],
    most_guests: @zips[at].most_guests,
    loss: @zips[at].loss,
    loss_per_guest: @zips[at].loss_per_guest,
  })

  plan = refit.plan(item, [container], conversions, merges) catch e {
    expect e is :cannot_carry(_)
    return none
  }

  plan.loss
}

// A pile has a bit for each part, and a zip of its own for when it has more than one.
fn Packing.least_loss(self) -> Int? {
  pile_count = 1 << @sizes.size
  as_small = List.filled_by(pile_count, pile => @shrinking_loss(pile, @small))
  as_large = List.filled_by(pile_count, pile => @shrinking_loss(pile, @large))

  var totals = List<Int>()
  for deal in 0..3.pow(@sizes.size) {
    var piles = [0, 0, 0]
    for part in 0..@sizes.size { piles[deal / 3.pow(part) % 3] += 1 << part }

    for large in 0..3 {
      losses = [0, 1, 2].filter_map(at => {
        shrinking = try if at == large { as_large[piles[at]] } else { as_small[piles[at]] }
        some(shrinking + try @zips[at].loss_for(@members(piles[at]).size))
      })

      if losses.size == 3 { totals.push(losses.sum()) }
    }
  }

  totals.min()
}

fn Zip.loss_for(self, part_count: Size) -> Int? {
  if part_count <= 1 { return 0 }
  if @most_guests is some(most) and part_count - 1 > most { return none }
  @loss + @loss_per_guest * (part_count - 1)
}

fn Packing.members(self, pile: Int) -> List<Int> {
  var sizes = List<Int>()
  for part, size in @sizes {
    if (pile >> part) % 2 == 1 { sizes.push(size) }
  }

  sizes
}

// Returns the least loss at which a pile comes to no more than `room`.
fn Packing.shrinking_loss(self, pile: Int, room: Int) -> Int? {
  var least_bytes = Map.of_pairs([(0, 0)])
  for size in @members(pile) {
    var next = Map<Int, Int>()
    for (loss, bytes) in shrunk(size, @shrinks) {
      for lost, used in least_bytes {
        if used + bytes <= (next.get(lost + loss) else room) { next[lost + loss] = used + bytes }
      }
    }

    least_bytes = next
  }

  least_bytes.keys().min()
}

// Returns the loss and the bytes after each chain of the shrinks.
fn shrunk(bytes: Int, shrinks: [Shrink]) -> List<(Int, Int)> {
  var results: List<(Int, Int)> = [(0, bytes)]
  for at, shrink in shrinks {
    rest = shrunk((bytes * shrink.percent).ceil_div(100), shrinks[..at] + shrinks[at + 1..])
    results.append(rest.map(((loss, left)) => (loss + shrink.loss, left)))
  }

  results
}
