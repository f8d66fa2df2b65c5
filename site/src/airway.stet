// The rules of the puzzle: what makes a tree an airway, and how its ranks are counted.
import ./lung { Cell, Lung, Side, flood, grid_size, neighbor, place }
import ./subtrees

// This shuts no tree out, since `subtrees.ranks_stay_small` proves that none gets past rank 8.
pub const rank_limit = 99

// Zero stands for a branch that isn't there.
pub type Rank = Int where 0 <= it <= rank_limit

// A tree, given by the side from which each cell gets its air. `fills` says whether it's a legal
// one.
pub data Airway {
  sources: [Side; grid_size] = [Side.up; grid_size],
  ranks: [Rank; grid_size] = [0; grid_size],
  // How far each cell is from the throat.
  depths: [Size; grid_size] = [0; grid_size],
}

// The rank of a cell whose four sides have branches of these ranks, if it keeps the best two.
pub fn rank_from(a: Rank, b: Rank, c: Rank, d: Rank) -> Int {
  // A tip has rank one.
  claim if a + b + c + d == 0 { result == 1 }

  // Two branches of the same rank make the next, and otherwise the higher one is kept.
  spec highest = max(max(a, b), max(c, d))
  spec ties = [a, b, c, d].count(rank => rank == highest)
  claim result == if ties > 1 { highest + 1 } else { highest }

  best = max(max(a, b), max(c, d))
  if best == second_highest(a, b, c, d) { best + 1 } else { best }
}

pub fn second_highest(a: Rank, b: Rank, c: Rank, d: Rank) -> Rank {
  max(min(max(a, b), max(c, d)), max(min(a, b), min(c, d)))
}

// How many of a cell's four sides pass the test.
pub fn count_sides(test: pure fn(Side) -> Bool) -> Int {
  Int(test(:up)) + Int(test(:right)) + Int(test(:down)) + Int(test(:left))
}

// Whether air goes from `cell` into its neighbor on this side.
pub fn Airway.feeds(self, lung: Lung, cell: Cell, side: Side) -> Bool {
  next = neighbor(cell, side)
  lung.has(next) and @sources[next] == side.opposite
}

// Whether a passage crosses this side of the cell, whichever way the air goes.
pub fn Airway.joins(self, lung: Lung, cell: Cell, side: Side) -> Bool {
  @feeds(lung, cell, side) or @feeds(lung, neighbor(cell, side), side.opposite)
}

pub fn Airway.parent(self, cell: Cell) -> Cell { neighbor(cell, @sources[cell]) }

pub fn Airway.branch_count(self, lung: Lung, cell: Cell) -> Int {
  count_sides(side => @feeds(lung, cell, side))
}

pub fn Airway.branch_rank(self, lung: Lung, cell: Cell, side: Side) -> Rank {
  if @feeds(lung, cell, side) { @ranks[neighbor(cell, side)] } else { 0 }
}

fn Airway.rank_from_branches(self, lung: Lung, cell: Cell) -> Int {
  rank_from(
    @branch_rank(lung, cell, :up),
    @branch_rank(lung, cell, :right),
    @branch_rank(lung, cell, :down),
    @branch_rank(lung, cell, :left),
  )
}

// A cell gets its air from one that's nearer the windpipe, and splits it at most two ways.
pub fn Airway.is_rooted_at(self, lung: Lung, cell: Cell) -> Bool {
  parent = @parent(cell)
  (if cell == lung.windpipe { @sources[cell] == :up } else { lung.has(parent) })
    and @depths[parent] < @depths[cell]
    and @branch_count(lung, cell) <= 2
}

// Whether the passages keep the rules, whatever the ranks are.
pub fn Airway.is_tree_in(self, lung: Lung) -> Bool {
  lung.cells.all(cell => @is_rooted_at(lung, cell))
}

// The cell also has the rank that its branches give it.
pub fn Airway.is_sound_at(self, lung: Lung, cell: Cell) -> Bool {
  @is_rooted_at(lung, cell) and @ranks[cell] == @rank_from_branches(lung, cell)
}

pub fn Airway.fills(self, lung: Lung) -> Bool { lung.cells.all(cell => @is_sound_at(lung, cell)) }

// Works out the depths and ranks that go with these sources. It's none just if they break a rule.
pub fn grow(lung: Lung, sources: [Side; grid_size]) -> Airway? {
  claim never panics
  claim if result is some(airway) { airway.fills(lung) and airway.sources == sources }
  claim every tree: Airway {
    if tree.sources == sources and tree.is_tree_in(lung) { result is not none }
  }

  if sources[lung.windpipe] != :up { return none }
  var airway = Airway { sources }
  order = flood(lung.windpipe, (cell, side) => airway.feeds(lung, cell, side))
  prove every cell in order {
    lung.has(cell)
      and (cell == lung.windpipe or place(order, airway.parent(cell)) < place(order, cell))
  }

  prove every tree: Airway {
    every cell in lung.cells {
      if tree.sources == sources and tree.is_tree_in(lung) { order.has(cell) }
    }
  } by {
    subtrees.air_gets_everywhere(tree, lung, order, cell)
  }

  for at, cell in order {
    invariant airway.sources == sources
      and every other: Cell { airway.depths[other] <= at and airway.ranks[other] == 0 }
    invariant every other in order {
      if place(order, other) < at { airway.depths[airway.parent(other)] < airway.depths[other] }
    }

    airway.depths[cell] = airway.depths[airway.parent(cell)] + 1
  }

  if not airway.is_tree_in(lung) { return none }
  spec shaped = airway
  prove every cell in lung.cells { order.has(cell) } by {
    subtrees.air_gets_everywhere(airway, lung, order, cell)
  }

  for at, cell in reverse order {
    invariant airway.sources == sources and airway.depths == shaped.depths
    invariant every other in order {
      airway.ranks[other]
        == if place(order, other) < at { 0 } else { airway.rank_from_branches(lung, other) }
    }

    proof subtrees.ranks_stay_small(shaped, lung, airway.ranks)
    airway.ranks[cell] = airway.rank_from_branches(lung, cell)
  }

  airway
}

spec fn reaches_windpipe(airway: Airway, lung: Lung, cell: Cell, steps: Int) -> Bool {
  if cell == lung.windpipe { return true }
  steps > 0 and lung.has(cell) and reaches_windpipe(airway, lung, airway.parent(cell), steps - 1)
}

// Following the passages upstream from any cell ends at the windpipe.
pub proof fn every_cell_has_a_route(airway: Airway, lung: Lung, cell: Cell, steps: Int) {
  require airway.fills(lung) and lung.has(cell) and steps >= airway.depths[cell]
  claim reaches_windpipe(airway, lung, cell, steps)

  if cell != lung.windpipe {
    every_cell_has_a_route(airway, lung, airway.parent(cell), steps - 1)
  }
}

// No cell has a second route. Two routes would make a ring, in which every cell is joined to two
// others, but the deepest cell of any group is joined to at most one.
pub proof fn has_no_ring(airway: Airway, lung: Lung, ring: [Cell]) {
  require airway.fills(lung) and ring.size > 0 and ring.all(cell => lung.has(cell))
  claim any cell in ring {
    count_sides(side => airway.joins(lung, cell, side) and ring.has(neighbor(cell, side))) < 2
  }

  deepest = ring.max_by(cell => airway.depths[cell]) else return
  prove count_sides(side => airway.joins(lung, deepest, side) and ring.has(neighbor(deepest, side)))
    < 2
}
