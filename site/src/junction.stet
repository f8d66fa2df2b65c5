// Deductions that need only one cell and its four neighbors. Each gives a fact that isn't known
// yet.
import ./airway { Rank, count_sides, rank_from }
import ./clues { Board }
import ./knowledge { Fact, Knowledge }
import ./lung { Cell, Side, neighbor }

fn count_others(side: Side, test: pure fn(Side) -> Bool) -> Int {
  count_sides(other => other != side and test(other))
}

fn highest_of(rank_at: pure fn(Side) -> Rank) -> Rank {
  max(max(rank_at(:up), rank_at(:right)), max(rank_at(:down), rank_at(:left)))
}

fn combine(rank_at: pure fn(Side) -> Rank) -> Int {
  rank_from(rank_at(:up), rank_at(:right), rank_at(:down), rank_at(:left))
}

// A cell has one source, so once that's found, no other neighbor feeds it.
pub fn has_source(known: Knowledge, cell: Cell, side: Side) -> Fact? {
  if not known.may_draw_from(cell, side) { return none }
  if count_others(side, other => known.draws_from(cell, other)) == 0 { return none }
  :never_feeds(neighbor(cell, side), side.opposite)
}

// If just one neighbor could feed a cell, it does.
pub fn only_source(known: Knowledge, cell: Cell, side: Side) -> Fact? {
  if not known.may_draw_from(cell, side) or known.draws_from(cell, side) { return none }
  if known.source_count(cell) > 1 { return none }
  :feeds(neighbor(cell, side), side.opposite)
}

// A cell has at most three passages, or two if it's of rank one.
pub fn is_full(known: Knowledge, cell: Cell, side: Side) -> Fact? {
  if not known.is_undecided(cell, side) { return none }
  limit = if known.most[cell] == 1 { 2 } else { 3 }
  if count_others(side, other => known.is_passage(cell, other)) < limit { return none }
  :wall(cell, side)
}

// A fork has three passages, and any cell above rank one has at least two.
pub fn needs_passages(known: Knowledge, board: Board, cell: Cell, side: Side) -> Fact? {
  if not known.is_undecided(cell, side) { return none }
  needed = if board.clues[cell] == :fork { 3 } else if known.least[cell] > 1 { 2 } else { 0 }
  if count_others(side, other => not known.is_wall(cell, other)) >= needed { return none }
  :passage(cell, side)
}

// A cell that has two branches can't have a third.
pub fn has_two_branches(known: Knowledge, cell: Cell, side: Side) -> Fact? {
  if not known.may_feed(cell, side) { return none }
  if count_others(side, other => known.feeds(cell, other)) < 2 { return none }
  :never_feeds(cell, side)
}

// A fork with just two places for its branches uses both.
pub fn fork_branch(known: Knowledge, board: Board, cell: Cell, side: Side) -> Fact? {
  if board.clues[cell] != :fork or not is_open_question(known, cell, side) { return none }
  if count_others(side, other => known.may_feed(cell, other)) >= 2 { return none }
  :feeds(cell, side)
}

fn is_open_question(known: Knowledge, cell: Cell, side: Side) -> Bool {
  known.may_feed(cell, side) and not known.feeds(cell, side)
}

// Any two branches make at least rank two.
pub fn fork_rank(known: Knowledge, board: Board, cell: Cell) -> Fact? {
  if known.least[cell] >= 2 { return none }
  is_fork = board.clues[cell] == :fork or count_sides(side => known.is_passage(cell, side)) >= 3
  if is_fork { :at_least(cell, 2) } else { none }
}

// A cell can't feed one of a higher rank.
pub fn outranked(known: Knowledge, cell: Cell, side: Side) -> Fact? {
  if not known.may_feed(cell, side) { return none }
  if known.most[cell] >= known.least[neighbor(cell, side)] { return none }
  :never_feeds(cell, side)
}

// A cell's rank is at least what its known branches make.
pub fn carries(known: Knowledge, cell: Cell) -> Fact? {
  rank = combine(side => known.load_on(cell, side))
  if rank > known.least[cell] { :at_least(cell, try Rank.of(rank)) } else { none }
}

// A cell's rank is no higher than its source's.
pub fn supply(known: Knowledge, board: Board, cell: Cell) -> Fact? {
  if cell == board.lung.windpipe { return none }
  rank = highest_of(side => if known.may_draw_from(cell, side) {
    known.most[neighbor(cell, side)]
  } else {
    0
  })

  if rank < known.most[cell] { :at_most(cell, rank) } else { none }
}

// A cell's rank is no higher than the best that its possible branches could make.
pub fn lacks_room(known: Knowledge, cell: Cell) -> Fact? {
  rank = combine(side => known.room_on(cell, side))
  if rank < known.most[cell] { :at_most(cell, rank) } else { none }
}

// If one branch already has the cell's rank, a second of that rank would raise it.
pub fn would_rise(known: Knowledge, cell: Cell, side: Side) -> Fact? {
  if not known.may_feed(cell, side) { return none }
  rank = known.most[cell]
  if rank == 0 or count_others(side, other => known.load_on(cell, other) >= rank) == 0 {
    return none
  }

  next = neighbor(cell, side)
  if known.least[next] >= rank { return :never_feeds(cell, side) }
  if known.feeds(cell, side) and known.most[next] >= rank { :at_most(next, rank - 1) } else { none }
}

// If a cell can't reach its rank without a branch on this side, it has one.
pub fn needs_branch(known: Knowledge, cell: Cell, side: Side) -> Fact? {
  if not is_open_question(known, cell, side) { return none }
  without = combine(other => if other == side { 0 } else { known.room_on(cell, other) })
  if without < known.least[cell] { :feeds(cell, side) } else { none }
}

// A branch has to make up whatever rank the other sides have no room for.
pub fn needs_rank(known: Knowledge, cell: Cell, side: Side) -> Fact? {
  if not known.feeds(cell, side) { return none }
  rank = known.least[cell]
  elsewhere = highest_of(other => if other == side { 0 } else { known.room_on(cell, other) })
  if elsewhere >= rank { return none }
  needed = if elsewhere == rank - 1 { rank - 1 } else { rank }
  next = neighbor(cell, side)
  if needed > known.least[next] { :at_least(next, needed) } else { none }
}
