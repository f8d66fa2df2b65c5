// Proofs about the part of a tree that gets its air through one cell. None of this runs.
import ./airway { Airway, count_sides }
import ./lung { Cell, Lung, Side, grid_size, neighbor }

// Whether the air gets to `cell` by way of `top`.
pub spec fn is_below(tree: Airway, lung: Lung, cell: Cell, top: Cell) -> Bool {
  claim if result { cell == top or tree.depths[cell] > tree.depths[top] }
  decreases tree.depths[cell]

  parent = tree.parent(cell)
  cell == top
    or (lung.has(cell)
      and tree.depths[parent] < tree.depths[cell]
      and is_below(tree, lung, parent, top))
}

pub proof fn has_three_passages_at_most(tree: Airway, lung: Lung, cell: Cell) {
  require tree.is_tree_in(lung) and lung.has(cell)
  claim count_sides(side => tree.joins(lung, cell, side)) == tree.branch_count(lung, cell) + 1 <= 3
}

pub proof fn fork_is_above_one(tree: Airway, lung: Lung, cell: Cell) {
  require tree.fills(lung) and lung.has(cell)
  claim tree.ranks[cell] >= if tree.branch_count(lung, cell) == 2 { 2 } else { 1 }

  prove tree.is_sound_at(lung, cell)
}

// A group that has the windpipe's cell, and each cell that a member feeds, has the whole lung.
pub proof fn air_gets_everywhere(tree: Airway, lung: Lung, group: [Cell], cell: Cell) {
  require tree.is_tree_in(lung) and lung.has(cell) and group.has(lung.windpipe)
  require every member in group {
    every side: Side {
      if tree.feeds(lung, member, side) { group.has(neighbor(member, side)) }
    }
  }

  claim group.has(cell)
  decreases tree.depths[cell]

  if cell == lung.windpipe { return }
  air_gets_everywhere(tree, lung, group, tree.parent(cell))
}

// Rule 3, for ranks that have no limit. A tip's four missing branches tie at zero, which makes one.
pub spec fn rank_by_rule(tree: Airway, lung: Lung, ranks: [Int; grid_size], cell: Cell) -> Int {
  highest = max(
    max(branch(tree, lung, ranks, cell, :up), branch(tree, lung, ranks, cell, :right)),
    max(branch(tree, lung, ranks, cell, :down), branch(tree, lung, ranks, cell, :left)),
  )

  ties = count_sides(side => branch(tree, lung, ranks, cell, side) == highest)
  if ties > 1 { highest + 1 } else { highest }
}

spec fn branch(tree: Airway, lung: Lung, ranks: [Int; grid_size], cell: Cell, side: Side) -> Int {
  if tree.feeds(lung, cell, side) { ranks[neighbor(cell, side)] } else { 0 }
}

// Each rank takes two branches of the one before, and a cell where they meet.
spec fn fewest_cells(rank: Int) -> Int {
  match rank {
    1 => 1
    2 => 3
    3 => 7
    4 => 15
    5 => 31
    6 => 63
    7 => 127
    8 => 255
    else => if rank < 1 { 0 } else { 511 }
  }
}

// No tree in the grid gets past rank 8. The ranks may be unfinished, and so too low.
pub proof fn ranks_stay_small(tree: Airway, lung: Lung, ranks: [Int; grid_size]) {
  require tree.is_tree_in(lung)
  require every cell in lung.cells { ranks[cell] <= rank_by_rule(tree, lung, ranks, cell) }
  claim every cell in lung.cells { ranks[cell] <= 8 }

  prove every cell in lung.cells { ranks[cell] <= 8 } by {
    rank_takes_room(tree, lung, ranks, cell)
  }
}

proof fn rank_takes_room(tree: Airway, lung: Lung, ranks: [Int; grid_size], top: Cell) {
  require tree.is_tree_in(lung) and lung.has(top)
  require every cell in lung.cells { ranks[cell] <= rank_by_rule(tree, lung, ranks, cell) }
  claim fewest_cells(ranks[top]) <= count_below(tree, lung, top, grid_size)
  decreases Int.max_value() - tree.depths[top]

  prove every side: Side {
    fewest_cells(branch(tree, lung, ranks, top, side))
      <= count_in_branch(tree, lung, top, side, grid_size)
  } by {
    if tree.feeds(lung, top, side) {
      prove tree.is_rooted_at(lung, neighbor(top, side))
      rank_takes_room(tree, lung, ranks, neighbor(top, side))
    }
  }

  branches_add_up(tree, lung, top, grid_size)
}

// How many of the grid's first `count` cells are below `top`.
spec fn count_below(tree: Airway, lung: Lung, top: Cell, count: Int) -> Int {
  require 0 <= count <= grid_size
  claim 0 <= result <= count

  if count == 0 { return 0 }
  count_below(tree, lung, top, count - 1) + Int(is_below(tree, lung, u8(count - 1), top))
}

spec fn count_in_branch(tree: Airway, lung: Lung, top: Cell, side: Side, count: Int) -> Int {
  require 0 <= count <= grid_size

  if tree.feeds(lung, top, side) { count_below(tree, lung, neighbor(top, side), count) } else { 0 }
}

proof fn branches_add_up(tree: Airway, lung: Lung, top: Cell, count: Int) {
  require tree.is_tree_in(lung) and lung.has(top) and 0 <= count <= grid_size
  claim count_below(tree, lung, top, count)
    == Int(top < count)
      + count_in_branch(tree, lung, top, :up, count)
      + count_in_branch(tree, lung, top, :right, count)
      + count_in_branch(tree, lung, top, :down, count)
      + count_in_branch(tree, lung, top, :left, count)

  if count == 0 { return }
  branches_add_up(tree, lung, top, count - 1)
  is_in_one_branch(tree, lung, top, u8(count - 1))
}

// A cell that's below another is in just one of its branches.
proof fn is_in_one_branch(tree: Airway, lung: Lung, top: Cell, cell: Cell) {
  require tree.is_tree_in(lung) and lung.has(top)
  claim Int(is_below(tree, lung, cell, top))
    == Int(cell == top) + count_sides(side => {
      tree.feeds(lung, top, side) and is_below(tree, lung, cell, neighbor(top, side))
    })

  decreases tree.depths[cell]

  if lung.has(cell) { is_in_one_branch(tree, lung, top, tree.parent(cell)) }
}
