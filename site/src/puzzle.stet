// A board that's known to have exactly one answer. The page can't play any other kind.
import ./airway { Airway, Rank, count_sides, grow }
import ./clues { Board, solves }
import ./lung { Cell, Side, grid_size }
import ./solver
import ./soundness
import ./subtrees { rank_by_rule }

pub type Puzzle { pub readonly board: Board, pub readonly answer: Airway }
  claim solves(@answer, @board)
  // The clues force the tree: any airway that meets them is this one.
  claim every other: Airway {
    if solves(other, @board) {
      every cell in @board.lung.cells { other.sources[cell] == @answer.sources[cell] }
    }
  }

// It's none unless deduction alone leads to a whole tree.
pub fn Puzzle.of(take board: Board) -> Puzzle? {
  claim if result is some(puzzle) { puzzle.board == board }

  known = solver.solve(board)
  var sources = [Side.up; grid_size]
  for cell in board.lung.cells {
    sources[cell] = try Side.all.first_where(side => known.may_draw_from(cell, side))
  }

  answer = try grow(board.lung, sources)
  if not solves(answer, board) or board.lung.cells.any(cell => known.source_count(cell) > 1) {
    return none
  }

  prove every other: Airway {
    every cell in board.lung.cells {
      if solves(other, board) { other.sources[cell] == answer.sources[cell] }
    }
  } by {
    soundness.sources_agree(known, board, answer, other, cell)
  }

  Puzzle { board, answer }
}

pub fn Puzzle.parse(text: Str) -> Puzzle? {
  // The text may come from the browser's storage, so it could be anything.
  claim never panics
  claim if result is some(puzzle) { Board.parse(text) == puzzle.board }

  Puzzle.of(try Board.parse(text))
}

// Whether the two have the same cells and the same passages, whatever their clues are.
pub spec fn Puzzle.shares_answer_with(self, other: Puzzle) -> Bool {
  lung = @board.lung
  lung == other.board.lung and lung.cells.all(cell => {
    count_sides(side => @answer.joins(lung, cell, side) != other.answer.joins(lung, cell, side))
      == 0
  })
}

// The claim on Puzzle only covers ranks that an Airway can hold. This says the same of a tree whose
// ranks may be any numbers at all.
pub proof fn has_one_answer(puzzle: Puzzle, tree: Airway, ranks: [Int; grid_size]) {
  require tree.is_tree_in(puzzle.board.lung)
  require every cell in puzzle.board.lung.cells {
    ranks[cell] == rank_by_rule(tree, puzzle.board.lung, ranks, cell)
      and match puzzle.board.clues[cell] {
        :blank => true
        :rank(rank) => ranks[cell] == rank
        :fork => tree.branch_count(puzzle.board.lung, cell) == 2
      }
  }

  claim every cell in puzzle.board.lung.cells { tree.sources[cell] == puzzle.answer.sources[cell] }

  subtrees.ranks_stay_small(tree, puzzle.board.lung, ranks)
  limited = Airway { ..tree, ranks: as_ranks(ranks) }
  prove solves(limited, puzzle.board)
}

spec fn as_ranks(numbers: [Int; grid_size]) -> [Rank; grid_size] {
  claim every cell: Cell { result[cell] == (Rank.of(numbers[cell]) else 0) }

  var ranks: [Rank; grid_size] = [0; grid_size]
  for at, number in numbers { ranks[at] = Rank.of(number) else 0 }
  ranks
}
