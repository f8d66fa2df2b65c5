// Why the survey warns only of what's really wrong.
part of survey

spec fn is_on_track(survey: Survey, board: Board, sketch: Sketch, answer: Airway) -> Bool {
  survey.follows(sketch, board.lung)
    and answer.fills(board.lung)
    and sketch.is_part_of(answer, board.lung)
}

proof fn right_marks_break_no_clue(
  survey: Survey,
  board: Board,
  sketch: Sketch,
  answer: Airway,
  cell: Cell,
) {
  require is_on_track(survey, board, sketch, answer)
  require board.lung.has(cell) and clues.meets_clue(answer, board, cell)
  claim survey.clue_problem(board, sketch, cell) is none

  if board.clues[cell] == :fork {
    subtrees.has_three_passages_at_most(answer, board.lung, cell)
    prove every side: Side {
      if answer.joins(board.lung, cell, side) {
        sketch.is_passage(cell, side) or survey.can_open(board, sketch, cell, side)
      }
    } by {
      missing_passage_can_open(survey, board, sketch, answer, cell, side)
    }
  } else if survey.aired.has(cell) {
    ranks_only_rise(survey, board, sketch, answer, cell)
    if not survey.can_grow(board, sketch, cell) {
      closed_branch_has_its_rank(survey, board, sketch, answer, survey.branch_from(cell), cell)
    }
  }
}

// Air goes the same way through the drawn passages as it does in the answer.
proof fn has_right_source(
  survey: Survey,
  board: Board,
  sketch: Sketch,
  answer: Airway,
  cell: Cell,
) {
  require is_on_track(survey, board, sketch, answer) and survey.aired.has(cell)
  claim survey.tree.sources[cell] == answer.sources[cell]
    and sketch.is_passage(cell, answer.sources[cell])
  decreases survey.tree.depths[cell]

  (side, parent) = (survey.tree.sources[cell], survey.tree.parent(cell))
  prove survey.tree.is_rooted_at(survey.aired, cell) and answer.is_rooted_at(board.lung, cell)
  prove neighbor(parent, side.opposite) == cell and sketch.is_passage(cell, side)
  if cell == board.lung.windpipe { return }
  has_right_source(survey, board, sketch, answer, parent)
  prove survey.tree.is_rooted_at(survey.aired, parent) and answer.joins(board.lung, cell, side)
}

proof fn missing_passage_can_open(
  survey: Survey,
  board: Board,
  sketch: Sketch,
  answer: Airway,
  cell: Cell,
  side: Side,
) {
  require is_on_track(survey, board, sketch, answer)
  require board.lung.has(cell) and answer.joins(board.lung, cell, side)
  claim sketch.is_passage(cell, side) or survey.can_open(board, sketch, cell, side)

  if sketch.is_passage(cell, side) { return }
  next = neighbor(cell, side)
  prove neighbor(next, side.opposite) == cell and not sketch.is_passage(next, side.opposite)
  takes_every_right_passage(sketch, answer, board.lung, cell, side)
  if survey.aired.has(cell) and survey.aired.has(next) {
    has_right_source(survey, board, sketch, answer, cell)
    has_right_source(survey, board, sketch, answer, next)
  }
}

// A drawn branch is one of the answer's, and one of the answer's is drawn or still can be.
proof fn compare_side(
  survey: Survey,
  board: Board,
  sketch: Sketch,
  answer: Airway,
  cell: Cell,
  side: Side,
) {
  require is_on_track(survey, board, sketch, answer) and survey.aired.has(cell)

  spec is_drawn = survey.tree.feeds(survey.aired, cell, side)
  claim if is_drawn {
    answer.feeds(board.lung, cell, side)
      and survey.tree.depths[neighbor(cell, side)] > survey.tree.depths[cell]
  }

  claim if answer.feeds(board.lung, cell, side) {
    is_drawn or survey.can_open(board, sketch, cell, side)
  }

  next = neighbor(cell, side)
  prove neighbor(next, side.opposite) == cell
  has_right_source(survey, board, sketch, answer, cell)
  if survey.aired.has(next) {
    has_right_source(survey, board, sketch, answer, next)
    prove survey.tree.is_rooted_at(survey.aired, next)
  }

  if answer.feeds(board.lung, cell, side) {
    prove answer.is_rooted_at(board.lung, cell) and answer.is_rooted_at(board.lung, next)
    missing_passage_can_open(survey, board, sketch, answer, cell, side)
  }
}

proof fn ranks_only_rise(survey: Survey, board: Board, sketch: Sketch, answer: Airway, cell: Cell) {
  require is_on_track(survey, board, sketch, answer) and survey.aired.has(cell)
  claim survey.tree.ranks[cell] <= answer.ranks[cell]
  decreases Int.max_value() - survey.tree.depths[cell]

  prove survey.tree.is_sound_at(survey.aired, cell) and answer.is_sound_at(board.lung, cell)
  prove every side: Side {
    survey.tree.branch_rank(survey.aired, cell, side) <= answer.branch_rank(board.lung, cell, side)
  } by {
    compare_side(survey, board, sketch, answer, cell, side)
    if survey.tree.feeds(survey.aired, cell, side) {
      ranks_only_rise(survey, board, sketch, answer, neighbor(cell, side))
    }
  }
}

// A branch with no room to grow is already the whole of the answer's.
proof fn closed_branch_has_its_rank(
  survey: Survey,
  board: Board,
  sketch: Sketch,
  answer: Airway,
  branch: [Cell],
  cell: Cell,
) {
  require is_on_track(survey, board, sketch, answer) and survey.aired.has(cell) and branch.has(cell)
  require every member in branch {
    every side: Side {
      not survey.can_open(board, sketch, member, side)
        and (if survey.tree.feeds(survey.aired, member, side) {
          branch.has(neighbor(member, side))
        })
    }
  }

  claim survey.tree.ranks[cell] == answer.ranks[cell]
  decreases Int.max_value() - survey.tree.depths[cell]

  prove survey.tree.is_sound_at(survey.aired, cell) and answer.is_sound_at(board.lung, cell)
  prove every side: Side {
    survey.tree.branch_rank(survey.aired, cell, side) == answer.branch_rank(board.lung, cell, side)
  } by {
    compare_side(survey, board, sketch, answer, cell, side)
    if survey.tree.feeds(survey.aired, cell, side) {
      closed_branch_has_its_rank(survey, board, sketch, answer, branch, neighbor(cell, side))
    }
  }
}

// Once every cell has air no border can open, so a clue that isn't met is a problem.
proof fn full_lung_hides_nothing(survey: Survey, board: Board, sketch: Sketch, cell: Cell) {
  require survey.follows(sketch, board.lung) and board.lung.has(cell)
  claim if survey.fills(board.lung) and survey.clue_problem(board, sketch, cell) is none {
    clues.meets_clue(survey.tree, board, cell)
  }

  if not survey.fills(board.lung) { return }
  prove every other: Cell { survey.aired.has(other) == board.lung.has(other) }
  subtrees.has_three_passages_at_most(survey.tree, survey.aired, cell)
}

proof fn full_tree_fills(survey: Survey, sketch: Sketch, lung: Lung) {
  require survey.follows(sketch, lung)
  claim if survey.fills(lung) { survey.tree.fills(lung) }

  if not survey.fills(lung) { return }
  prove every cell: Cell { survey.aired.has(cell) == lung.has(cell) }
}
