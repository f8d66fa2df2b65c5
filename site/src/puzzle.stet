// A board that's known to have exactly one answer. The page can't play any other kind.
import ./airway { Airway, grow }
import ./clues { Board, solves }
import ./lung { Side, grid_size }
import ./solver
import ./soundness

pub type Puzzle { pub readonly board: Board, pub readonly answer: Airway }
  claim solves(@answer, @board)
  // The clues force the tree: any airway that meets them is this one.
  claim every other: Airway {
    if solves(other, @board) {
      every cell in @board.lung.cells { other.sources[cell] == @answer.sources[cell] }
    }
  }

// It's none unless deduction alone leads to a whole tree.
pub fn Puzzle.of(take board: Board) -> Puzzle? {
  claim if result is some(puzzle) { puzzle.board == board }

  known = solver.solve(board)
  var sources = [Side.up; grid_size]
  for cell in board.lung.cells {
    sources[cell] = try Side.all.first_where(side => known.may_draw_from(cell, side))
  }

  answer = try grow(board.lung, sources)
  if not solves(answer, board) or board.lung.cells.any(cell => known.source_count(cell) > 1) {
    return none
  }

  prove every other: Airway {
    every cell in board.lung.cells {
      if solves(other, board) { other.sources[cell] == answer.sources[cell] }
    }
  } by {
    soundness.sources_agree(known, board, answer, other, cell)
  }

  Puzzle { board, answer }
}

pub fn Puzzle.parse(text: Str) -> Puzzle? { Puzzle.of(try Board.parse(text)) }
