// What the player has drawn. It may be wrong, but it never has a loop or a three-way split.
import json { Json }
import ./airway { Airway, count_sides }
import ./borders { Borders, Cut }
import ./clues { ClueRank, all_ranks }
import ./lung { Cell, Lung, Side, flood, grid_size, neighbor }
import ./puzzle { Puzzle }
import ./subtrees { is_below }

part proofs/sketch

pub type Mark = blank | passage | wall
pub Mark is Json

pub type Refusal = outside | splits_three_ways | closes_loop

pub type Sketch {
  pub readonly borders: Borders,
  // The ranks that are penciled in each cell, as one bit for each.
  notes: [u8; grid_size] = [0; grid_size],
}
  // One passage brings the air, so three is a split two ways.
  claim every cell: Cell { @passage_count(cell) <= 3 }
  claim @borders.has_no_loop()

// A sketch starts with only the windpipe.
pub fn Sketch.new(lung: Lung) -> Sketch {
  claim result.is_for(lung)
  claim every cell: Cell { result.noted_ranks(cell).is_empty() }
  claim every cell: Cell {
    every side: Side {
      if lung.spans(cell, side) { result.mark(cell, side) == :blank }
    }
  }

  var drawn = Borders()
  spec blank = drawn
  drawn.set(lung.windpipe, :up, :passage)
  proof borders.stays_free_of_loops(blank, drawn, lung.windpipe, :up, :passage)
  Sketch { borders: drawn }
}

pub fn Sketch.mark(self, cell: Cell, side: Side) -> Mark { @borders.mark(cell, side) }

pub fn Sketch.is_passage(self, cell: Cell, side: Side) -> Bool { @borders.is_passage(cell, side) }

pub fn Sketch.passage_count(self, cell: Cell) -> Int {
  count_sides(side => @is_passage(cell, side))
}

// Whether the windpipe is drawn, and nothing else is marked on this lung's outline.
pub fn Sketch.is_for(self, lung: Lung) -> Bool {
  lung.cells.all(cell => {
    count_sides(side => {
      outline = if cell == lung.windpipe and side == :up { Mark.passage } else { Mark.blank }
      not lung.spans(cell, side) and @mark(cell, side) != outline
    }) == 0
  })
}

// Why a mark can't be made. Only a passage that's new can break a rule.
pub spec fn Sketch.refusal_for(self, lung: Lung, cell: Cell, side: Side, mark: Mark) -> Refusal? {
  next = neighbor(cell, side)
  if not (lung.has(cell) and lung.has(next)) { return :outside }
  if mark != :passage or @is_passage(cell, side) { return none }
  if max(@passage_count(cell), @passage_count(next)) + 1 > 3 { return :splits_three_ways }
  if @borders.has_route(next, cell, grid_size) { :closes_loop } else { none }
}

// Changes the mark on one border, unless that would break a rule.
pub fn Sketch.draw(edit self, lung: Lung, cell: Cell, side: Side, mark: Mark) -> Refusal? {
  claim if result is none { @mark(cell, side) == mark } else { identical(self, old self) }
  claim if mark != :passage { (result is none) == lung.spans(cell, side) }
  claim result == (old self).refusal_for(lung, cell, side, mark)

  // No other border changes, and no note.
  claim if result is none { @borders.is_marked(old @borders, cell, side, mark) }
  claim @notes == old @notes
  claim if (old self).is_for(lung) { @is_for(lung) }

  if not lung.spans(cell, side) { return :outside }
  next = neighbor(cell, side)
  if mark == :passage and not @is_passage(cell, side) {
    if @passage_count(cell) == 3 or @passage_count(next) == 3 { return :splits_three_ways }
    if @borders.connects(cell, next) { return :closes_loop }
  }

  spec before = @borders
  @borders.set(cell, side, mark)
  proof borders.stays_free_of_loops(before, @borders, cell, side, mark)
  none
}

// The cells that passages join to this one, nearest first.
pub fn Sketch.joined_to(self, lung: Lung, start: Cell) -> List<Cell> {
  flood(start, (cell, side) => @is_passage(cell, side) and lung.spans(cell, side))
}

pub spec fn Sketch.has_note(self, cell: Cell, rank: ClueRank) -> Bool {
  @notes[cell] & note_bit(rank) != 0
}

pub fn Sketch.noted_ranks(self, cell: Cell) -> List<ClueRank> {
  claim every rank: ClueRank { result.has(rank) == @has_note(cell, rank) }

  all_ranks.filter(rank => @notes[cell] & note_bit(rank) != 0)
}

pub fn Sketch.set_notes(edit self, cell: Cell, ranks: [ClueRank]) {
  claim @borders == old @borders
  claim every other: Cell {
    every rank: ClueRank {
      @has_note(other, rank)
        == if other == cell { ranks.has(rank) } else { (old self).has_note(other, rank) }
    }
  }

  @notes[cell] = 0
  for rank in ranks { @notes[cell] |= note_bit(rank) }
}

pub fn Sketch.toggle_note(edit self, cell: Cell, rank: ClueRank) {
  claim @borders == old @borders
  claim every other: Cell {
    every noted: ClueRank {
      (@has_note(other, noted) != (old self).has_note(other, noted))
        == (other == cell and noted == rank)
    }
  }

  @notes[cell] ^= note_bit(rank)
}

fn note_bit(rank: ClueRank) -> u8 { u8(1) << rank }

// Only passages count. Walls and notes are there to help the player think.
pub fn Sketch.completes(self, puzzle: Puzzle) -> Bool {
  claim result == every cell in puzzle.board.lung.cells {
    every side: Side {
      @is_passage(cell, side) == puzzle.answer.joins(puzzle.board.lung, cell, side)
    }
  }

  lung = puzzle.board.lung
  lung.cells.all(cell => {
    count_sides(side => @is_passage(cell, side) != puzzle.answer.joins(lung, cell, side)) == 0
  })
}

// Two puzzles that don't share an answer can't both be finished by one drawing.
pub proof fn finishes_one_answer(sketch: Sketch, first: Puzzle, second: Puzzle) {
  require first.board.lung == second.board.lung and sketch.completes(first)
  claim sketch.completes(second) == first.shares_answer_with(second)
}

// Whether every passage and wall that's drawn is true of this tree.
pub spec fn Sketch.is_part_of(self, tree: Airway, lung: Lung) -> Bool {
  @is_for(lung) and every cell in lung.cells {
    every side: Side {
      @mark(cell, side) != if tree.joins(lung, cell, side) { Mark.wall } else { Mark.passage }
    }
  }
}

// A player who's drawing a legal tree is never refused one of its passages, in whatever order.
pub proof fn takes_every_right_passage(
  sketch: Sketch,
  tree: Airway,
  lung: Lung,
  cell: Cell,
  side: Side,
) {
  require tree.is_tree_in(lung) and sketch.is_part_of(tree, lung)
  require lung.spans(cell, side) and tree.joins(lung, cell, side)
  claim sketch.refusal_for(lung, cell, side, :passage) is none

  if sketch.is_passage(cell, side) { return }
  next = neighbor(cell, side)
  subtrees.has_three_passages_at_most(tree, lung, cell)
  subtrees.has_three_passages_at_most(tree, lung, next)
  prove tree.joins(lung, next, side.opposite) and not sketch.is_passage(next, side.opposite)

  if tree.feeds(lung, cell, side) {
    branch_is_cut_off(sketch, tree, lung, next, next, cell)
  } else {
    branch_is_cut_off(sketch, tree, lung, cell, next, cell)
  }
}

spec fn Sketch.are_joined(self, a: Cell, b: Cell) -> Bool {
  any side: Side { neighbor(a, side) == b and @is_passage(a, side) }
}

// The claim on Sketch, in plainer words: no passage closes a chain of three or more cells.
pub proof fn has_no_loop(sketch: Sketch, chain: [Cell]) {
  require chain.size >= 3 and chain.all_distinct(cell => cell)
  require every at in 1..chain.size { sketch.are_joined(chain[at - 1], chain[at]) }
  claim not sketch.are_joined(chain[chain.size - 1], chain[0])

  (first, last) = (chain[0], chain[chain.size - 1])
  prove every side: Side {
    every cut: Cut {
      if neighbor(last, side) == first { not sketch.borders.is_only_crossing(cut, last, side) }
    }
  } by {
    if sketch.borders.is_only_crossing(cut, last, side) {
      prove every at in 0..chain.size { cut[chain[at]] == cut[first] }
    }
  }
}
