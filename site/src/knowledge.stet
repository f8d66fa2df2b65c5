// What has been worked out about a board so far.
import ./airway { Airway, Rank, count_sides, rank_limit }
import ./clues { Board, solves }
import ./lung { Cell, Lung, Side, grid_size, neighbor }

pub type Fact =
  | passage(Cell, Side)
  | wall(Cell, Side)
  | feeds(Cell, Side)
  | never_feeds(Cell, Side)
  | at_least(Cell, Rank)
  | at_most(Cell, Rank)

pub fn Fact.is_true_of(self, airway: Airway, lung: Lung) -> Bool {
  match self {
    :passage(cell, side) => airway.joins(lung, cell, side)
    :wall(cell, side) => not airway.joins(lung, cell, side)
    :feeds(cell, side) => airway.feeds(lung, cell, side)
    :never_feeds(cell, side) => not airway.feeds(lung, cell, side)
    :at_least(cell, rank) => airway.ranks[cell] >= rank
    :at_most(cell, rank) => airway.ranks[cell] <= rank
  }
}

// The rank that a fact names, or zero if it's about a border.
pub fn Fact.rank(self) -> Rank {
  if self is :at_least(_, rank) | :at_most(_, rank) { rank } else { 0 }
}

const exit_count = grid_size * 4

// An exit is one side of one cell, so every border is two exits.
fn exit(cell: Cell, side: Side) -> Int { Int(cell) * 4 + Int(side) }

pub type Knowledge {
  pub readonly least: [Rank; grid_size] = [0; grid_size],
  pub readonly most: [Rank; grid_size] = [rank_limit; grid_size],
  possible_exits: [Bool; exit_count] = [true; exit_count],
  passages: [Bool; exit_count] = [false; exit_count],
}

pub fn Knowledge.may_feed(self, cell: Cell, side: Side) -> Bool {
  @possible_exits[exit(cell, side)]
}

pub fn Knowledge.may_draw_from(self, cell: Cell, side: Side) -> Bool {
  @may_feed(neighbor(cell, side), side.opposite)
}

pub fn Knowledge.is_passage(self, cell: Cell, side: Side) -> Bool { @passages[exit(cell, side)] }

pub fn Knowledge.is_wall(self, cell: Cell, side: Side) -> Bool {
  not @may_feed(cell, side) and not @may_draw_from(cell, side)
}

pub fn Knowledge.is_undecided(self, cell: Cell, side: Side) -> Bool {
  not @is_passage(cell, side) and not @is_wall(cell, side)
}

pub fn Knowledge.feeds(self, cell: Cell, side: Side) -> Bool {
  @is_passage(cell, side) and not @may_draw_from(cell, side)
}

pub fn Knowledge.draws_from(self, cell: Cell, side: Side) -> Bool {
  @is_passage(cell, side) and not @may_feed(cell, side)
}

// How many sides the cell could still get its air from.
pub fn Knowledge.source_count(self, cell: Cell) -> Int {
  count_sides(side => @may_draw_from(cell, side))
}

// The highest rank that a branch on this side could have, or zero if there can't be one.
pub fn Knowledge.room_on(self, cell: Cell, side: Side) -> Rank {
  if @may_feed(cell, side) { @most[neighbor(cell, side)] } else { 0 }
}

// The lowest rank that the branch on this side could have, or zero if there might not be one.
pub fn Knowledge.load_on(self, cell: Cell, side: Side) -> Rank {
  if @feeds(cell, side) { @least[neighbor(cell, side)] } else { 0 }
}

// Whether everything that's known is true of this airway.
pub spec fn Knowledge.allows(self, airway: Airway, lung: Lung) -> Bool {
  every cell: Cell {
    @least[cell] <= airway.ranks[cell] <= @most[cell] and every side: Side {
      (if airway.feeds(lung, cell, side) { @may_feed(cell, side) })
        and (if @is_passage(cell, side) { airway.joins(lung, cell, side) })
    }
  }
}

// Whether no answer to the board has been ruled out.
pub spec fn Knowledge.is_right_about(self, board: Board) -> Bool {
  every airway: Airway {
    if solves(airway, board) { @allows(airway, board.lung) }
  }
}

// What the outline of the lung and the numbers in it say outright.
pub fn Knowledge.new(board: Board) -> Knowledge {
  claim result.is_right_about(board)

  var known = Knowledge {}
  for cell in board.lung.cells {
    invariant known.is_right_about(board)

    known.learn(:at_least(cell, 1))
    if board.clues[cell] is :rank(rank) {
      known.learn(:at_least(cell, rank))
      known.learn(:at_most(cell, rank))
    }

    for side in Side.all {
      if outline_at(board.lung, cell, side) is some(fact) { known.learn(fact) }
    }
  }

  known
}

// Air comes down the windpipe and nowhere else, and never flows back into it.
fn outline_at(lung: Lung, cell: Cell, side: Side) -> Fact? {
  claim every airway: Airway {
    if airway.fills(lung) and lung.has(cell) and result is some(fact) {
      fact.is_true_of(airway, lung)
    }
  }

  next = neighbor(cell, side)
  if cell == lung.windpipe and side == :up { return :feeds(next, :down) }
  if not lung.has(next) { return :wall(cell, side) }
  if next == lung.windpipe { :never_feeds(cell, side) } else { none }
}

pub fn Knowledge.learn(edit self, fact: Fact) {
  claim every lung: Lung {
    every airway: Airway {
      spec was_right = airway.fills(lung) and (old self).allows(airway, lung)
      if was_right and fact.is_true_of(airway, lung) { @allows(airway, lung) }
    }
  }

  match fact {
    :passage(cell, side) => @open(cell, side)
    :wall(cell, side) => {
      @possible_exits[exit(cell, side)] = false
      @possible_exits[exit(neighbor(cell, side), side.opposite)] = false
    }
    :feeds(cell, side) => {
      @open(cell, side)
      @possible_exits[exit(neighbor(cell, side), side.opposite)] = false
    }
    :never_feeds(cell, side) => @possible_exits[exit(cell, side)] = false
    :at_least(cell, rank) => @least[cell] = max(@least[cell], rank)
    :at_most(cell, rank) => @most[cell] = min(@most[cell], rank)
  }
}

fn Knowledge.open(edit self, cell: Cell, side: Side) {
  @passages[exit(cell, side)] = true
  @passages[exit(neighbor(cell, side), side.opposite)] = true
}
