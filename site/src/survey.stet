// How a sketch is getting on. This goes only by what's drawn, so it gives nothing away.
import ./airway { Airway, count_sides, grow }
import ./borders { Cut }
import ./clues { Board }
import ./lung { Cell, Lung, Side, flood, grid_size, has_no_repeats, neighbor, place, spreads_by }
import ./sketch { Sketch }

part proofs/survey

pub type Problem =
  | rank_too_high(wanted: Int, drawn: Int)
  | rank_too_low(wanted: Int, drawn: Int)
  | cannot_fork
  | walled_off

pub data Survey {
  // The cells that air reaches, nearest the windpipe first, and the tree that's drawn through them.
  aired: Lung,
  tree: Airway,
  problems: Map<Cell, Problem> = Map(),
}

// Whether the tree keeps the rules, and has just the sketch's passages wherever it goes. So it's
// all that they join to the windpipe, and its ranks are theirs.
pub spec fn Survey.follows(self, sketch: Sketch, lung: Lung) -> Bool {
  @aired.windpipe == lung.windpipe and @tree.fills(@aired) and every cell in @aired.cells {
    lung.has(cell) and every side: Side {
      sketch.is_passage(cell, side) == @tree.joins(@aired, cell, side)
    }
  }
}

pub fn Survey.new(board: Board, sketch: Sketch) -> Survey {
  require sketch.is_for(board.lung)
  claim never panics
  claim result.follows(sketch, board.lung)

  var survey = follow_air(board.lung, sketch)
  reachable = flood(board.lung.windpipe, (cell, side) => {
    board.lung.spans(cell, side) and sketch.mark(cell, side) != :wall
  })

  for cell in board.lung.cells {
    problem = if reachable.has(cell) {
      survey.clue_problem(board, sketch, cell)
    } else {
      some(Problem.walled_off)
    }

    if problem is some(found) { survey.problems[cell] = found }
  }

  survey
}

fn follow_air(lung: Lung, sketch: Sketch) -> Survey {
  proved require sketch.is_for(lung)
  claim never panics
  claim result.follows(sketch, lung) and result.problems.is_empty()

  cells = sketch.joined_to(lung, lung.windpipe)
  proof air_comes_one_way(sketch, lung, cells)
  var sources = [Side.up; grid_size]
  for at, cell in cells {
    invariant points_back(sources, sketch, cells, at, 0)

    for turn, side in Side.all {
      invariant points_back(sources, sketch, cells, at, turn)

      if side != sources[cell] and sketch.is_passage(cell, side) {
        prove leads_back(sketch, cells, neighbor(cell, side), side.opposite)
          and cells.has(neighbor(cell, side))
        sources[neighbor(cell, side)] = side.opposite
      }
    }
  }

  prove cells.has(lung.windpipe) and not cells.has(lung.throat())
  aired = Lung.of(cells, lung.windpipe) else panic("air always reaches the windpipe's cell")
  proof makes_a_tree(sketch, lung, aired, sources)
  Survey { aired, tree: grow(aired, sources) else panic("a sketch is always a legal tree") }
}

pub fn Survey.tips(self) -> List<Cell> {
  @aired.cells.filter(cell => @tree.branch_count(@aired, cell) == 0)
}

// Whether the cell's clue is true of what's drawn so far.
pub fn Survey.meets_clue(self, board: Board, sketch: Sketch, cell: Cell) -> Bool {
  match board.clues[cell] {
    :blank => true
    :fork => sketch.passage_count(cell) == 3
    :rank(rank) => @aired.has(cell) and @tree.ranks[cell] == rank
  }
}

// A clue has a problem once no more passages could put it right.
fn Survey.clue_problem(self, board: Board, sketch: Sketch, cell: Cell) -> Problem? {
  match board.clues[cell] {
    :blank => none
    :fork => {
      ways =
        count_sides(side => sketch.is_passage(cell, side) or @can_open(board, sketch, cell, side))
      if ways < 3 { :cannot_fork } else { none }
    }
    :rank(wanted) => {
      if not @aired.has(cell) { return none }
      drawn = @tree.ranks[cell]
      if drawn > wanted { return :rank_too_high(wanted, drawn) }
      if drawn < wanted and not @can_grow(board, sketch, cell) {
        :rank_too_low(wanted, drawn)
      } else {
        none
      }
    }
  }
}

fn Survey.can_open(self, board: Board, sketch: Sketch, cell: Cell, side: Side) -> Bool {
  next = neighbor(cell, side)
  board.lung.has(next)
    and sketch.mark(cell, side) == :blank
    and not (@aired.has(cell) and @aired.has(next))
    and sketch.passage_count(cell) < 3
    and sketch.passage_count(next) < 3
}

fn Survey.can_grow(self, board: Board, sketch: Sketch, start: Cell) -> Bool {
  branch = flood(start, (cell, side) => @tree.feeds(@aired, cell, side))
  branch.any(cell => Side.all.any(side => @can_open(board, sketch, cell, side)))
}
