// Splits a knapsack into blocks that share no capacity and no link, and sweeps each by itself. A
// block's bound then isn't blunted by the slack in all the others', and it has few prices to find.

part of knapsack

// `members` has the positions of its choosers in the whole. No solution costs less than `floor`.
type Block { members: List<Size>, knapsack: Knapsack, best: Solution? = none, floor: i128 = 0 }

pub type Blocks { blocks: List<Block> }

pub fn Blocks.of(take whole: Knapsack, edit budget: Budget) -> Blocks {
  pieces = if whole.shortcuts.blocks { whole.pieces() } else { [] }
  if pieces.size < 2 {
    members = List.filled_by(whole.choosers.size, at => Size(at))
    return Blocks { blocks: [Block { members, knapsack: whole }] }
  }

  var blocks = List<Block>()
  for piece in pieces {
    budget.spend(piece.choosers.size * 8 * list_work + piece.rows.size * whole.choosers.size)
    blocks.push(whole.block(piece))
  }

  Blocks { blocks }
}

// Some of a knapsack's choosers and rows, by where they are in it.
type Piece { choosers: List<Size> = [], rows: List<Size> = [] }

// There is a piece for each set of rows that choosers or links tie together. The choosers that vie
// for no row go with the first.
fn Knapsack.pieces(self) -> List<Piece> {
  narrow = narrow_rows(@choosers, @capacities.size)
  rows = List.filled_by(@capacities.size, row => Size(row)).filter(row => {
    narrow.has(row) or @most_under(narrow, row) > @capacities[row]
  })

  // The rows are nodes too, after the choosers.
  var ties = UnionFind()
  for at, chooser in @choosers {
    for row in rows {
      if chooser.vies_for(row) { _ = ties.union(at, @choosers.size + row) }
    }
  }

  for at, knot in @tangle.knots {
    for strand in knot.strands { _ = ties.union(at, strand.other) }
    for group in knot.groups { _ = ties.union(at, @tangle.groups[group].members[0]) }
  }

  var pieces = Map<Size, Piece>()
  for row in rows {
    pieces.get_or_insert(ties.find(@choosers.size + row), Piece {}).rows.push(row)
  }

  first = pieces.keys().first() else return []
  for at in 0..@choosers.size {
    root = ties.find(at)
    pieces[if pieces.has(root) { root } else { first }].choosers.push(at)
  }

  pieces.values()
}

// Returns the most that a solution can take of a row, given that it fits the narrow ones. A limit
// on all the parts is no limit at all if those on each kind add up to less.
fn Knapsack.most_under(self, narrow: [Size], row: Size) -> i128 {
  var most = @remaining[0].most_shares[row]
  for turn, choosers in @choosers.group_by(chooser => chooser.turn(narrow)) {
    other = narrow.get(turn) else continue

    // They take no more of the row than the other has room for, and what each can take beyond that.
    spare = @capacities[other] - @remaining[0].least_shares[other]
    held = spare + choosers.sum(chooser => {
      beyond = chooser.choices.map(choice => choice.shares[row] - choice.shares[other])
      smallest(chooser.shares(other)) + largest(beyond)
    })

    most -= max(0, choosers.sum(chooser => largest(chooser.shares(row))) - held)
  }

  most
}

// The other choosers take the same of the piece's rows whatever they pick.
fn Knapsack.block(self, piece: Piece) -> Block {
  capacities = piece.rows.map(row => {
    inside = piece.choosers.sum(at => smallest(@choosers[at].shares(row)))
    @capacities[row] - (@remaining[0].least_shares[row] - inside)
  })

  choosers = List.filled_by(piece.choosers.size, position => {
    chooser = @choosers[piece.choosers[position]]
    choices = chooser.choices.map(choice => {
      Choice {
        cost: choice.cost,
        shares: piece.rows.map(row => choice.shares[row]),
        side: choice.side,
      }
    })

    Chooser { position, choices, choice_positions: chooser.choice_positions }
  })

  members = Set.of(piece.choosers.map(at => @choosers[at].position))
  groups = @links.groups.filter(group => members.has(group.members[0]))
  Block {
    members: members.keys(),
    knapsack: Knapsack.arranged(choosers, capacities, [], @links.among(members, groups)),
  }
}

// Looks for the cheapest solution that costs less than `ceiling`, as a knapsack's sweep does. Each
// block goes on from the best that it has had so far.
pub fn Blocks.sweep(edit self, width: Size, ceiling: i128, edit budget: Budget) -> Sweep {
  var floor = @blocks.sum(block => block.floor)
  for edit block in @blocks {
    if floor >= ceiling { break }
    if block.best?.cost == block.floor { continue }

    others = floor - block.floor
    limit = min(ceiling - others, block.best?.cost else ceiling)
    unconfirmed = block.knapsack.sweep(width, limit, edit budget)
    sweep = block.knapsack.confirm(unconfirmed, width, limit, edit budget)
    block.best = sweep.solution else block.best
    block.floor = max(block.floor, sweep.floor)
    floor = others + block.floor
  }

  solution = @best(ceiling)
  Sweep { solution, floor, is_exhaustive: floor >= (solution?.cost else ceiling) }
}

fn Blocks.best(self, ceiling: i128) -> Solution? {
  var all = Solution { cost: 0, picks: List.filled(@blocks.sum(block => block.members.size), 0) }
  for block in @blocks {
    best = try block.best
    all.cost += best.cost
    for at, member in block.members { all.picks[member] = best.picks[at] }
  }

  if all.cost < ceiling { all } else { none }
}
