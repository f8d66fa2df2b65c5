// Makes puzzles. It grows a tree, reshapes it until clues can force it, and then takes away every
// clue that it can. Nothing here needs to be trusted, since `Puzzle.of` has the last word.
import random { Rng }
import ./airway { Airway, grow }
import ./clues { Board, Clue, ClueRank }
import ./lung { Cell, Lung, Side, distance, grid_size, neighbor }
import ./puzzle { Puzzle }
import ./solver

// Early on, the thinning accepts a few more clues, to get out of dead ends. Heat is how many, on
// average.
const first_heat = 1.2
const last_heat = 0.2

// How many random trees `set` starts from before it gives up, unless it's told otherwise.
const usual_starts = 100

// How many times `random_tree` tries to reach every cell.
const tree_tries = 100

// A tree, and clues that are true of it.
pub data Draft { board: Board, airway: Airway }

// The same seed and effort give the same puzzle. Effort is how many changes the thinning tries.
// It's none if no forced tree turns up, since some outlines don't have one.
pub fn set(lung: Lung, seed: Int, effort: Int, starts: Int = usual_starts) -> Puzzle? {
  var rng = random.new(seed)
  for _ in 0..starts {
    forced = forced_draft(lung, edit rng) else continue
    var draft = thin(forced, effort, edit rng)
    draft.drop_clues_the_solver_can_spare()
    return Puzzle.of(draft.board)
  }

  none
}

// Most trees aren't forced even with a clue in every cell, so this moves branches until one is.
fn forced_draft(lung: Lung, edit rng: Rng) -> Draft? {
  var draft = Draft { board: Board { lung }, airway: try random_tree(lung, edit rng) }
  draft.show_everything()
  var doubt = draft.doubt()
  for _ in 0..lung.cells.size * lung.cells.size {
    if doubt == 0 { return draft }
    var next = copy draft
    next.reshape(pick(lung.cells, edit rng), edit rng)
    next.show_everything()
    next_doubt = next.doubt()
    if next_doubt <= doubt or rng.chance(0.02) { (draft, doubt) = (next, next_doubt) }
  }

  none
}

// Growing a tree can box a cell in, and then it starts again.
fn random_tree(lung: Lung, edit rng: Rng) -> Airway? {
  for _ in 0..tree_tries {
    var sources = [Side.up; grid_size], branches = [0; grid_size]
    var grown: List<Cell> = [lung.windpipe]
    for _ in 0..lung.cells.size * 100 {
      (cell, side) = (pick(grown, edit rng), pick(Side.all, edit rng))
      next = neighbor(cell, side)
      if not lung.has(next) or branches[cell] == 2 or grown.has(next) { continue }
      sources[next] = side.opposite
      branches[cell] += 1
      grown.push(next)
    }

    if grow(lung, sources) is some(airway) { return airway }
  }

  none
}

// Searches among forced drafts for one with few clues, by changing one patch at a time.
fn thin(take first: Draft, effort: Int, edit rng: Rng) -> Draft {
  var draft = copy first, best = first
  for round in 0..effort {
    heat = first_heat + (last_heat - first_heat) * F64(round) / F64(effort)
    slack = (-heat * (1.0 - rng.float()).ln()).to_int_clamped(0, grid_size)
    spot = pick(draft.board.lung.cells, edit rng)

    var next = copy draft
    if rng.chance(0.75) { next.reshape(spot, edit rng) }
    for _ in 0..rng.below(3) { next.board.clues[pick(next.patch(spot), edit rng)] = :blank }
    if not next.force(spot, draft.board.clue_count() + slack, edit rng) { continue }

    draft = next
    if draft.board.clue_count() < best.board.clue_count() { best = copy draft }
  }

  best
}

// Adds clues near the spot until the tree is forced. Returns false if that takes too many.
pub fn Draft.force(edit self, spot: Cell, clue_limit: Int, edit rng: Rng) -> Bool {
  loop {
    known = solver.solve(@board)
    if solver.doubt(known, @board) == 0 { return true }
    if @board.clue_count() >= clue_limit { return false }

    doubtful = @patch(spot).filter(cell => {
      @board.clues[cell] == :blank and Side.all.any(side => known.is_undecided(cell, side))
    })

    cell = rng.choice(doubtful) else return false
    @add_clue(cell, edit rng)
  }
}

pub fn Draft.add_clue(edit self, cell: Cell, edit rng: Rng) {
  @board.clues[cell] = if @is_fork(cell) and rng.chance(0.5) { :fork } else { @rank_clue(cell) }
}

pub fn Draft.drop_clues_the_solver_can_spare(edit self) {
  for cell in copy @board.lung.cells {
    clue = replace(edit @board.clues[cell], :blank)
    if clue != :blank and @doubt() > 0 { @board.clues[cell] = clue }
  }
}

// Cuts off a few branches near the spot, and grafts each onto another neighbor.
pub fn Draft.reshape(edit self, spot: Cell, edit rng: Rng) {
  patch = @patch(spot)
  var grafts_left = rng.between(1, 3)
  for _ in 0..30 {
    (cell, side) = (pick(patch, edit rng), pick(Side.all, edit rng))
    if side == @airway.sources[cell] or not @board.lung.spans(cell, side) { continue }
    var sources = copy @airway.sources
    sources[cell] = side
    @airway = grow(@board.lung, sources) else continue
    grafts_left -= 1
    if grafts_left == 0 { break }
  }

  for cell in copy @board.lung.cells {
    clue = @board.clues[cell]
    is_still_true = clue == :blank or (clue == :fork and @is_fork(cell))
    if not is_still_true { @board.clues[cell] = @rank_clue(cell) }
  }
}

// A fork that raises the rank gives itself away by its number, so only the others are marked.
fn Draft.show_everything(edit self) {
  for cell in copy @board.lung.cells {
    keeps_rank = Side.all.any(side => {
      @airway.feeds(@board.lung, cell, side)
        and @airway.ranks[neighbor(cell, side)] == @airway.ranks[cell]
    })

    @board.clues[cell] = if @is_fork(cell) and keeps_rank { :fork } else { @rank_clue(cell) }
  }
}

fn Draft.doubt(self) -> Int { solver.doubt(solver.solve(@board), @board) }

fn Draft.is_fork(self, cell: Cell) -> Bool { @airway.branch_count(@board.lung, cell) == 2 }

fn Draft.rank_clue(self, cell: Cell) -> Clue {
  if ClueRank.of(@airway.ranks[cell]) is some(rank) { :rank(rank) } else { :blank }
}

// The cells within two steps of the spot.
pub fn Draft.patch(self, spot: Cell) -> List<Cell> {
  @board.lung.cells.filter(cell => distance(cell, spot) <= 2)
}

pub fn pick<T: Copy>(items: [T], edit rng: Rng) -> T { items[rng.below(items.size)] }
