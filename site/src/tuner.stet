// Brings a puzzle to a level. It changes the tree and the clues a patch at a time, and follows the
// hints after each change. The changes needn't be trusted, since `has_level` has the last word.
import random { Rng }
import ./clues { Board, Clue }
import ./level { Level, read_hints }
import ./lung { Cell, Lung }
import ./puzzle { Puzzle }
import ./setter { Draft, pick }
import ./shape { across }

// Following a large lung's hints is slow, so the changes to try are this divided by its cells.
const patience = 3000

// A change may bring this many more clues.
const slack = 3

// How many lines the hints are from a level, and the cells that they name when they run too long.
data Miss { lines: Int = 0, cells: List<Cell> = [] }

// Whether the solver can finish the board, and its hints have this level.
pub fn has_level(board: Board, level: Level) -> Bool {
  Puzzle.of(board) is some(puzzle) and Level.of(puzzle) == level
}

// Without any one of its clues, the solver couldn't finish it or it would have another level.
pub spec fn needs_every_clue(board: Board, level: Level) -> Bool {
  every cell in board.lung.cells {
    board.clues[cell] == :blank or not has_level(without_clue(board, cell), level)
  }
}

// The same seed gives the same board. It's none if the level stays out of reach.
pub fn tune(puzzle: Puzzle, level: Level, seed: Int) -> Board? {
  claim if result is some(board) { has_level(board, level) and needs_every_clue(board, level) }

  var rng = random.new(seed)
  start = if level == :gentle { try with_gentle_halves(puzzle, edit rng) } else { puzzle }
  search(start, level, edit rng)
}

// The halves meet only at the windpipe, so two gentle ones nearly always make a gentle lung. Hints
// are several times quicker to follow in a half, which matters since a gentle whale takes so many
// changes.
fn with_gentle_halves(puzzle: Puzzle, edit rng: Rng) -> Puzzle? {
  lung = puzzle.board.lung
  var whole = without_clue(puzzle.board, lung.windpipe)
  for way in [-1, 1] {
    half = try Lung.of(lung.cells.filter(cell => across(lung, cell) * way >= 0), lung.windpipe)
    eased = try search(try Puzzle.of(Board { ..whole, lung: half }), :gentle, edit rng)
    whole.clues = without_clue(eased, lung.windpipe).clues
  }

  Puzzle.of(whole)
}

fn search(puzzle: Puzzle, level: Level, edit rng: Rng) -> Board? {
  claim if result is some(board) { has_level(board, level) and needs_every_clue(board, level) }

  var draft = Draft { board: puzzle.board, airway: puzzle.answer }
  var miss = miss_of(puzzle, level, Int.max_value())
  for _ in 0..patience / puzzle.board.lung.cells.size {
    if miss.lines == 0 { break }
    next = nudged(draft, miss.cells, edit rng) else continue
    next_miss = miss_of(Puzzle.of(next.board) else continue, level, miss.lines)
    if next_miss.lines <= miss.lines { (draft, miss) = (next, next_miss) }
  }

  if miss.lines > 0 or not has_level(draft.board, level) { return none }
  drop_clues_the_level_can_spare(draft.board, level)
}

// It stops counting once the miss is worse than `limit`.
fn miss_of(puzzle: Puzzle, level: Level, limit: Int) -> Miss {
  var miss = Miss {}, longest = 0
  read_hints(puzzle, explanation => {
    lines = explanation.lines.size
    longest = max(longest, lines)
    if lines > level.most_lines {
      miss.lines += lines - level.most_lines
      miss.cells.extend(explanation.named)
    }

    miss.lines <= limit
  })

  miss.lines += max(level.fewest_lines - longest, 0)
  miss
}

// Another forced draft. It's eased at one of the hard cells, or if there are none, made harder.
fn nudged(draft: Draft, hard_cells: [Cell], edit rng: Rng) -> Draft? {
  for _ in 0..30 {
    var next = copy draft
    spot = pick(if hard_cells.is_empty() { draft.board.lung.cells } else { hard_cells }, edit rng)
    if rng.chance(0.8) { next.reshape(spot, edit rng) }
    for _ in 0..rng.below(3) {
      if hard_cells.is_empty() {
        next.board.clues[pick(next.patch(spot), edit rng)] = :blank
      } else {
        next.add_clue(pick(hard_cells, edit rng), edit rng)
      }
    }

    if not next.force(spot, draft.board.clue_count() + slack, edit rng) { continue }
    if hard_cells.is_empty() { next.drop_clues_the_solver_can_spare() }
    if next.board != draft.board { return next }
  }

  none
}

// A clue goes only if the solver can still finish the board, and at the same level. Taking one away
// can shorten a hint, and so free a clue that was needed before. So this goes round until it has
// tried every clue that's left.
fn drop_clues_the_level_can_spare(take first: Board, level: Level) -> Board {
  proved require has_level(first, level)
  claim has_level(result, level) and needs_every_clue(result, level)

  var board = first, has_dropped = true
  while has_dropped {
    has_dropped = false
    cells = copy board.lung.cells
    for at, cell in cells {
      invariant has_dropped or every tried in cells[..at] {
        board.clues[tried] == :blank or not has_level(without_clue(board, tried), level)
      }

      if board.clues[cell] == :blank { continue }
      fewer = without_clue(board, cell)
      if has_level(fewer, level) { (board, has_dropped) = (fewer, true) }
    }
  }

  board
}

fn without_clue(take board: Board, cell: Cell) -> Board {
  board.clues[cell] = :blank
  board
}

// `needs_every_clue` shares this helper with the code, so a slip in it would fool them both.
pub proof fn takes_just_that_clue(board: Board, cell: Cell, other: Cell) {
  spec fewer = without_clue(board, cell)
  claim fewer.lung == board.lung
  claim fewer.clues[other] == if other == cell { Clue.blank } else { board.clues[other] }
}
