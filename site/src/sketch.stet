// What the player has drawn. It may be wrong, but it never has a loop or a three-way split.
import json { Json }
import ./airway { count_sides }
import ./clues { ClueRank, all_ranks }
import ./lung { Cell, Lung, Side, flood, grid_size, neighbor }
import ./puzzle { Puzzle }

pub type Mark = blank | passage | wall
pub Mark is Json

pub type Refusal = outside | splits_three_ways | closes_loop

pub type Sketch {
  // Each cell keeps the mark on its right side, and the one below it.
  rights: [Mark; grid_size] = [Mark.blank; grid_size],
  downs: [Mark; grid_size] = [Mark.blank; grid_size],
  // The ranks that are penciled in each cell, as one bit for each.
  notes: [u8; grid_size] = [0; grid_size],
}
  // One passage brings the air, so three is a split two ways.
  claim every cell: Cell { @passage_count(cell) <= 3 }

// A sketch starts with only the windpipe.
pub fn Sketch.new(lung: Lung) -> Sketch {
  var downs = [Mark.blank; grid_size]
  downs[lung.throat()] = :passage
  Sketch { downs }
}

pub fn Sketch.mark(self, cell: Cell, side: Side) -> Mark {
  match side {
    :right => @rights[cell]
    :down => @downs[cell]
    :left => @rights[neighbor(cell, :left)]
    :up => @downs[neighbor(cell, :up)]
  }
}

pub fn Sketch.is_passage(self, cell: Cell, side: Side) -> Bool { @mark(cell, side) == :passage }

pub fn Sketch.passage_count(self, cell: Cell) -> Int {
  count_sides(side => @is_passage(cell, side))
}

// Changes the mark on one border, unless that would break a rule.
pub fn Sketch.draw(edit self, lung: Lung, cell: Cell, side: Side, mark: Mark) -> Refusal? {
  claim if result is none { @mark(cell, side) == mark } else { identical(self, old self) }
  claim if mark != :passage { (result is none) == lung.spans(cell, side) }

  if not lung.spans(cell, side) { return :outside }
  next = neighbor(cell, side)
  if mark == :passage and not @is_passage(cell, side) {
    if @passage_count(cell) == 3 or @passage_count(next) == 3 { return :splits_three_ways }
    if @joined_to(lung, cell).has(next) { return :closes_loop }
  }

  match side {
    :right => @rights[cell] = mark
    :down => @downs[cell] = mark
    :left => @rights[next] = mark
    :up => @downs[next] = mark
  }

  none
}

// The cells that passages join to this one, nearest first.
pub fn Sketch.joined_to(self, lung: Lung, start: Cell) -> List<Cell> {
  flood(start, (cell, side) => @is_passage(cell, side) and lung.spans(cell, side))
}

pub fn Sketch.noted_ranks(self, cell: Cell) -> List<ClueRank> {
  all_ranks.filter(rank => @notes[cell] & note_bit(rank) != 0)
}

pub fn Sketch.set_notes(edit self, cell: Cell, ranks: [ClueRank]) {
  @notes[cell] = 0
  for rank in ranks { @notes[cell] |= note_bit(rank) }
}

pub fn Sketch.toggle_note(edit self, cell: Cell, rank: ClueRank) { @notes[cell] ^= note_bit(rank) }

fn note_bit(rank: ClueRank) -> u8 { u8(1) << rank }

// Only passages count. Walls and notes are there to help the player think.
pub fn Sketch.completes(self, puzzle: Puzzle) -> Bool {
  claim result == every cell in puzzle.board.lung.cells {
    every side: Side {
      @is_passage(cell, side) == puzzle.answer.joins(puzzle.board.lung, cell, side)
    }
  }

  lung = puzzle.board.lung
  lung.cells.all(cell => {
    count_sides(side => @is_passage(cell, side) != puzzle.answer.joins(lung, cell, side)) == 0
  })
}
