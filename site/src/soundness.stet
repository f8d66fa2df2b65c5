// The proof that no rule of the solver ever rules out a real answer. None of this runs.
import ./airway { Airway, count_sides, has_no_ring }
import ./clues { Board, meets_clue, solves }
import ./junction
import ./knowledge { Fact, Knowledge }
import ./lung { Cell, Lung, Side, neighbor }
import ./routes
import ./solver { Rule, deduce }

spec fn holds(fact: Fact?, airway: Airway, lung: Lung) -> Bool {
  if fact is some(it) { it.is_true_of(airway, lung) }
}

pub proof fn rule_is_sound(
  known: Knowledge,
  board: Board,
  rule: Rule,
  cell: Cell,
  side: Side,
  airway: Airway,
) {
  claim if solves(airway, board) and known.allows(airway, board.lung) {
    holds(deduce(known, board, rule, cell, side), airway, board.lung)
  }

  lung = board.lung
  if not (solves(airway, board) and known.allows(airway, lung) and lung.has(cell)) { return }
  junctions_are_sound(known, board, cell, side, airway)
  loops_are_sound(known, lung, cell, side, airway)
  only_routes_are_sound(known, lung, cell, side, airway)
  missing_forks_are_sound(known, lung, cell, airway)
}

// Two answers can't differ at a cell that has one possible source.
pub proof fn sources_agree(known: Knowledge, board: Board, one: Airway, other: Airway, cell: Cell) {
  require known.is_right_about(board) and board.lung.has(cell) and known.source_count(cell) <= 1
  claim if solves(one, board) and solves(other, board) { one.sources[cell] == other.sources[cell] }

  if not (solves(one, board) and solves(other, board)) { return }
  around(known, board.lung, cell, one.sources[cell], one)
  around(known, board.lung, cell, other.sources[cell], other)
}

proof fn junctions_are_sound(
  known: Knowledge,
  board: Board,
  cell: Cell,
  side: Side,
  airway: Airway,
) {
  require solves(airway, board) and known.allows(airway, board.lung) and board.lung.has(cell)
  claim holds(junction.is_full(known, cell, side), airway, board.lung)
  claim holds(junction.needs_passages(known, board, cell, side), airway, board.lung)
  claim holds(junction.has_source(known, cell, side), airway, board.lung)
  claim holds(junction.only_source(known, cell, side), airway, board.lung)
  claim holds(junction.has_two_branches(known, cell, side), airway, board.lung)
  claim holds(junction.fork_branch(known, board, cell, side), airway, board.lung)
  claim holds(junction.fork_rank(known, board, cell), airway, board.lung)
  claim holds(junction.outranked(known, cell, side), airway, board.lung)
  claim holds(junction.carries(known, cell), airway, board.lung)
  claim holds(junction.supply(known, board, cell), airway, board.lung)
  claim holds(junction.lacks_room(known, cell), airway, board.lung)
  claim holds(junction.would_rise(known, cell, side), airway, board.lung)
  claim holds(junction.needs_branch(known, cell, side), airway, board.lung)
  claim holds(junction.needs_rank(known, cell, side), airway, board.lung)

  prove airway.is_sound_at(board.lung, cell) and meets_clue(airway, board, cell)

  around(known, board.lung, cell, :up, airway)
  around(known, board.lung, cell, :right, airway)
  around(known, board.lung, cell, :down, airway)
  around(known, board.lung, cell, :left, airway)
}

// What's so on one side of a cell.
proof fn around(known: Knowledge, lung: Lung, cell: Cell, side: Side, airway: Airway) {
  require airway.fills(lung) and known.allows(airway, lung) and lung.has(cell)

  spec next = neighbor(cell, side)
  spec goes_out = airway.feeds(lung, cell, side)
  spec comes_in = airway.sources[cell] == side
  claim neighbor(next, side.opposite) == cell
  claim airway.feeds(lung, next, side.opposite) == comes_in
  claim not (goes_out and comes_in)
  claim if goes_out {
    known.may_feed(cell, side)
      and 1 <= airway.ranks[next] <= airway.ranks[cell]
      and airway.depths[next] > airway.depths[cell]
  }

  claim if comes_in { known.may_draw_from(cell, side) }
  claim if comes_in and cell != lung.windpipe {
    lung.has(next) and airway.ranks[next] >= airway.ranks[cell]
  }

  claim if known.is_passage(cell, side) { goes_out or comes_in }
  claim known.least[next] <= airway.ranks[next] <= known.most[next]
  claim known.least[cell] <= airway.ranks[cell] <= known.most[cell]

  prove if lung.has(next) { airway.is_sound_at(lung, next) }
}

proof fn loops_are_sound(known: Knowledge, lung: Lung, cell: Cell, side: Side, airway: Airway) {
  require airway.fills(lung) and known.allows(airway, lung) and lung.has(cell)
  claim holds(routes.closes_loop(known, lung, cell, side), airway, lung)

  if routes.closes_loop(known, lung, cell, side) is none { return }
  ring = routes.path_between(known, cell, neighbor(cell, side)) else return
  has_no_ring(airway, lung, ring)
}

proof fn only_routes_are_sound(
  known: Knowledge,
  lung: Lung,
  cell: Cell,
  side: Side,
  airway: Airway,
) {
  require airway.fills(lung) and known.allows(airway, lung) and lung.has(cell)
  claim holds(routes.only_route(known, lung, cell, side), airway, lung)

  if routes.only_route(known, lung, cell, side) is none or airway.sources[cell] == side { return }
  climb(known, lung, cell, side, airway, routes.upstream_without(known, cell, side), cell)
}

// If the air didn't come in on this side, the route up from any cell of the pocket would stay in
// it.
proof fn climb(
  known: Knowledge,
  lung: Lung,
  cell: Cell,
  side: Side,
  airway: Airway,
  pocket: [Cell],
  member: Cell,
) {
  require airway.fills(lung) and known.allows(airway, lung) and airway.sources[cell] != side
  require routes.is_sealed(known, pocket, cell, side)
  require lung.has(member) and pocket.has(member) and airway.ranks[member] >= known.least[cell]
  claim pocket.has(lung.windpipe)
  decreases airway.depths[member]

  if member == lung.windpipe { return }
  around(known, lung, member, airway.sources[member], airway)
  climb(known, lung, cell, side, airway, pocket, airway.parent(member))
}

proof fn missing_forks_are_sound(known: Knowledge, lung: Lung, cell: Cell, airway: Airway) {
  require airway.fills(lung) and known.allows(airway, lung) and lung.has(cell)
  claim holds(routes.lacks_fork(known, cell), airway, lung)

  some(:at_most(_, rank)) = routes.lacks_fork(known, cell) else return
  descend(known, lung, airway, routes.downstream(known, cell), cell, cell, rank)
}

// Following a rank downstream ends at the fork that made it, or at a tip.
proof fn descend(
  known: Knowledge,
  lung: Lung,
  airway: Airway,
  reach: [Cell],
  cell: Cell,
  member: Cell,
  rank: Int,
) {
  require airway.fills(lung) and known.allows(airway, lung) and routes.is_closed(known, reach, cell)
  require every other in reach { routes.best_fork(known, other) <= rank }
  require lung.has(member) and reach.has(member)
  claim airway.ranks[member] <= rank
  decreases Int.max_value() - airway.depths[member]

  prove airway.is_sound_at(lung, member)

  some(side) = Side.all.first_where(
    way => airway.feeds(lung, member, way)
      and airway.ranks[neighbor(member, way)] == airway.ranks[member]
  ) else {
    around(known, lung, member, :up, airway)
    around(known, lung, member, :right, airway)
    around(known, lung, member, :down, airway)
    around(known, lung, member, :left, airway)
    prove airway.ranks[member] <= routes.best_fork(known, member)
    return
  }

  around(known, lung, member, side, airway)
  descend(known, lung, airway, reach, cell, neighbor(member, side), rank)
}
