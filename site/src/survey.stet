// How a sketch is getting on. This goes only by what's drawn, so it gives nothing away.
import ./airway { Airway, count_sides, grow }
import ./borders { Cut }
import ./clues { Board, solves }
import ./lung { Cell, Lung, Side, flood, grid_size, has_no_repeats, neighbor, place, spreads_by }
import ./puzzle { Puzzle }
import ./sketch { Sketch, takes_every_right_passage }
import ./subtrees

part proofs/survey
part proofs/warnings

pub type Problem =
  | rank_too_high(wanted: Int, drawn: Int)
  | rank_too_low(wanted: Int, drawn: Int)
  | cannot_fork
  | walled_off

pub data Survey {
  // The cells that air reaches, nearest the windpipe first, and the tree that's drawn through them.
  aired: Lung,
  tree: Airway,
  problems: Map<Cell, Problem> = Map(),
}

// Whether the tree keeps the rules, and has just the sketch's passages wherever it goes. So it's
// all that they join to the windpipe, and its ranks are theirs.
pub spec fn Survey.follows(self, sketch: Sketch, lung: Lung) -> Bool {
  @aired.windpipe == lung.windpipe and @tree.fills(@aired) and every cell in @aired.cells {
    lung.has(cell) and every side: Side {
      sketch.is_passage(cell, side) == @tree.joins(@aired, cell, side)
    }
  }
}

pub spec fn Survey.fills(self, lung: Lung) -> Bool {
  every cell in lung.cells { @aired.has(cell) }
}

pub fn Survey.new(board: Board, sketch: Sketch) -> Survey {
  require sketch.is_for(board.lung)
  claim never panics
  claim result.follows(sketch, board.lung)

  // A player who has drawn only right passages and walls is never warned.
  claim every answer: Airway {
    if solves(answer, board) and sketch.is_part_of(answer, board.lung) {
      result.problems.is_empty()
    }
  }

  // One who has filled the lung, and isn't warned, has met every clue.
  claim if result.problems.is_empty() and result.fills(board.lung) { solves(result.tree, board) }

  var survey = follow_air(board.lung, sketch)
  spec bare = survey
  reachable = flood(board.lung.windpipe, (cell, side) => {
    board.lung.spans(cell, side) and sketch.mark(cell, side) != :wall
  })

  for at, cell in board.lung.cells {
    invariant survey.aired == bare.aired and survey.tree == bare.tree
    invariant every answer: Airway {
      if solves(answer, board) and sketch.is_part_of(answer, board.lung) {
        survey.problems.is_empty()
      }
    }

    invariant if survey.problems.is_empty() and bare.fills(board.lung) {
      every other in board.lung.cells[..at] { clues.meets_clue(bare.tree, board, other) }
    }

    problem = if reachable.has(cell) {
      survey.clue_problem(board, sketch, cell)
    } else {
      some(Problem.walled_off)
    }

    prove every answer: Airway {
      if solves(answer, board) and sketch.is_part_of(answer, board.lung) { problem is none }
    } by {
      subtrees.air_gets_everywhere(answer, board.lung, reachable, cell)
      right_marks_break_no_clue(survey, board, sketch, answer, cell)
    }

    proof full_lung_hides_nothing(survey, board, sketch, cell)
    if problem is some(found) { survey.problems[cell] = found }
  }

  proof full_tree_fills(survey, sketch, board.lung)
  survey
}

// So a player who fills the lung is always told either that it's finished, or what's wrong.
pub proof fn full_lung_is_finished_or_warned(puzzle: Puzzle, sketch: Sketch) {
  require sketch.is_for(puzzle.board.lung)

  spec survey = Survey(puzzle.board, sketch)
  claim if survey.fills(puzzle.board.lung) {
    sketch.completes(puzzle) == survey.problems.is_empty()
  }

  lung = puzzle.board.lung
  if not survey.fills(lung) { return }
  if sketch.completes(puzzle) { prove sketch.is_part_of(puzzle.answer, lung) }
  if survey.problems.is_empty() {
    prove every cell in lung.cells { survey.tree.sources[cell] == puzzle.answer.sources[cell] }
    prove every cell: Cell { survey.aired.has(cell) == lung.has(cell) }
  }
}

fn follow_air(lung: Lung, sketch: Sketch) -> Survey {
  proved require sketch.is_for(lung)
  claim never panics
  claim result.follows(sketch, lung) and result.problems.is_empty()

  cells = sketch.joined_to(lung, lung.windpipe)
  proof air_comes_one_way(sketch, lung, cells)
  var sources = [Side.up; grid_size]
  for at, cell in cells {
    invariant points_back(sources, sketch, cells, at, 0)

    for turn, side in Side.all {
      invariant points_back(sources, sketch, cells, at, turn)

      if side != sources[cell] and sketch.is_passage(cell, side) {
        prove leads_back(sketch, cells, neighbor(cell, side), side.opposite)
          and cells.has(neighbor(cell, side))
        sources[neighbor(cell, side)] = side.opposite
      }
    }
  }

  aired = Lung.of(cells, lung.windpipe) else panic("air always reaches the windpipe's cell")
  proof makes_a_tree(sketch, lung, aired, sources)
  Survey { aired, tree: grow(aired, sources) else panic("a sketch is always a legal tree") }
}

pub fn Survey.tips(self) -> List<Cell> {
  @aired.cells.filter(cell => @tree.branch_count(@aired, cell) == 0)
}

// Whether the cell's clue is true of what's drawn so far.
pub fn Survey.meets_clue(self, board: Board, sketch: Sketch, cell: Cell) -> Bool {
  match board.clues[cell] {
    :blank => true
    :fork => sketch.passage_count(cell) == 3
    :rank(rank) => @aired.has(cell) and @tree.ranks[cell] == rank
  }
}

// A clue has a problem once no more passages could put it right.
fn Survey.clue_problem(self, board: Board, sketch: Sketch, cell: Cell) -> Problem? {
  match board.clues[cell] {
    :blank => none
    :fork => {
      ways =
        count_sides(side => sketch.is_passage(cell, side) or @can_open(board, sketch, cell, side))
      if ways < 3 { :cannot_fork } else { none }
    }
    :rank(wanted) => {
      if not @aired.has(cell) { return none }
      drawn = @tree.ranks[cell]
      if drawn > wanted { return :rank_too_high(wanted, drawn) }
      if drawn < wanted and not @can_grow(board, sketch, cell) {
        :rank_too_low(wanted, drawn)
      } else {
        none
      }
    }
  }
}

fn Survey.can_open(self, board: Board, sketch: Sketch, cell: Cell, side: Side) -> Bool {
  next = neighbor(cell, side)
  board.lung.has(next)
    and sketch.mark(cell, side) == :blank
    and not (@aired.has(cell) and @aired.has(next))
    and sketch.passage_count(cell) < 3
    and sketch.passage_count(next) < 3
}

fn Survey.can_grow(self, board: Board, sketch: Sketch, start: Cell) -> Bool {
  @branch_from(start).any(cell => Side.all.any(side => @can_open(board, sketch, cell, side)))
}

fn Survey.branch_from(self, start: Cell) -> List<Cell> {
  flood(start, (cell, side) => @tree.feeds(@aired, cell, side))
}
