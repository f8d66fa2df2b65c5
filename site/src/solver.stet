// Solves a board by deduction alone. It never guesses, so whatever it finds is the only answer.
import ./airway { Airway }
import ./clues { Board, solves }
import ./junction
import ./knowledge { Fact, Knowledge }
import ./lung { Cell, Side, grid_size, neighbor }
import ./routes
import ./soundness

// How much a rule looks at: a cell as a whole, one of its sides, all that the cell could reach, or
// the routes through one of its sides.
pub type Scope = cell | side | reach | route

// The rules are in junction.stet and routes.stet, under these names.
pub table Rule     | scope: Scope {
  is_full          | :side
  needs_passages   | :side
  has_source       | :side
  only_source      | :side
  has_two_branches | :side
  fork_branch      | :side
  fork_rank        | :cell
  outranked        | :side
  carries          | :cell
  supply           | :cell
  lacks_room       | :cell
  would_rise       | :side
  needs_branch     | :side
  needs_rank       | :side
  closes_loop      | :route
  lacks_fork       | :reach
  only_route       | :route
}

// The sides to try a rule on. One that's about a cell as a whole ignores its side.
pub fn Rule.sides(self) -> [Side] {
  if @scope is :cell | :reach { Side.all[..1] } else { Side.all }
}

// Something new that the rule shows at this side of this cell.
pub fn deduce(known: Knowledge, board: Board, rule: Rule, cell: Cell, side: Side) -> Fact? {
  if not board.lung.has(cell) { return none }
  match rule {
    :is_full => junction.is_full(known, cell, side)
    :needs_passages => junction.needs_passages(known, board, cell, side)
    :has_source => junction.has_source(known, cell, side)
    :only_source => junction.only_source(known, cell, side)
    :has_two_branches => junction.has_two_branches(known, cell, side)
    :fork_branch => junction.fork_branch(known, board, cell, side)
    :fork_rank => junction.fork_rank(known, board, cell)
    :outranked => junction.outranked(known, cell, side)
    :carries => junction.carries(known, cell)
    :supply => junction.supply(known, board, cell)
    :lacks_room => junction.lacks_room(known, cell)
    :would_rise => junction.would_rise(known, cell, side)
    :needs_branch => junction.needs_branch(known, cell, side)
    :needs_rank => junction.needs_rank(known, cell, side)
    :closes_loop => routes.closes_loop(known, board.lung, cell, side)
    :lacks_fork => routes.lacks_fork(known, cell)
    :only_route => routes.only_route(known, board.lung, cell, side)
  }
}

const cell_rules: List<Rule> = Rule.all.filter(rule => rule.scope == :cell)
const side_rules: List<Rule> = Rule.all.filter(rule => rule.scope == :side)
const route_rules: List<Rule> = Rule.all.filter(rule => rule.scope == :route)

data Solver {
  known: Knowledge,
  // The cells near which something has changed since they were last looked at.
  is_stale: [Bool; grid_size] = [true; grid_size],
  has_learned: Bool = true,
}

// Everything that the rules can work out from the clues.
pub fn solve(board: Board) -> Knowledge {
  claim result.is_right_about(board)

  var solver = Solver { known: Knowledge(board) }
  while solver.has_learned {
    solver.has_learned = false
    for cell in board.lung.cells { solver.look_at(board, cell) }

    // Following routes is slow, so it waits until nothing else helps.
    if solver.has_learned { continue }
    for cell in board.lung.cells {
      solver.apply(board, :lacks_fork, cell, :up)
      solver.try_on_sides(board, route_rules, cell)
    }
  }

  solver.known
}

fn Solver.look_at(edit self, board: Board, cell: Cell) {
  if not @is_stale[cell] { return }
  @is_stale[cell] = false
  for rule in cell_rules { @apply(board, rule, cell, :up) }
  @try_on_sides(board, side_rules, cell)
}

fn Solver.try_on_sides(edit self, board: Board, rules: [Rule], cell: Cell) {
  for side in Side.all {
    if @known.is_wall(cell, side) { continue }
    for rule in rules { @apply(board, rule, cell, side) }
  }
}

fn Solver.apply(edit self, board: Board, rule: Rule, cell: Cell, side: Side) {
  claim if (old @known).is_right_about(board) { @known.is_right_about(board) }

  fact = deduce(@known, board, rule, cell, side) else return
  prove every airway: Airway {
    if solves(airway, board) and @known.allows(airway, board.lung) {
      fact.is_true_of(airway, board.lung)
    }
  } by {
    soundness.rule_is_sound(@known, board, rule, cell, side, airway)
  }

  @known.learn(fact)
  @has_learned = true
  if fact is :at_least(ranked, _) | :at_most(ranked, _) {
    @is_stale[ranked] = true
    for way in Side.all { @is_stale[neighbor(ranked, way)] = true }
  } else {
    @is_stale[cell] = true
    @is_stale[neighbor(cell, side)] = true
  }
}

// How far the knowledge is from a whole tree. It's zero once every cell has one possible source.
pub fn doubt(known: Knowledge, board: Board) -> Int {
  board.lung.cells.sum(cell => known.source_count(cell) - 1)
}
