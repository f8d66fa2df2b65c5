// Deductions about whole routes. A search proposes a group of cells, and a plain check decides.
import ./airway { Rank, count_sides, second_highest }
import ./knowledge { Fact, Knowledge }
import ./lung { Cell, Lung, Side, flood, neighbor }

// A passage mustn't close a loop.
pub fn closes_loop(known: Knowledge, lung: Lung, cell: Cell, side: Side) -> Fact? {
  if not known.is_undecided(cell, side) { return none }
  ring = try path_between(known, cell, neighbor(cell, side))
  if is_ring(known, lung, ring, cell, side) { :wall(cell, side) } else { none }
}

// The cells along the known passages from one cell to another.
pub fn path_between(known: Knowledge, start: Cell, end: Cell) -> List<Cell>? {
  reached = flood(start, (cell, side) => known.is_passage(cell, side))
  var index = try reached.find(end)
  var path: List<Cell> = [end]
  while index > 0 {
    cell = reached[index]
    index = try reached.find_where(earlier => {
      Side.all.any(side => known.is_passage(earlier, side) and neighbor(earlier, side) == cell)
    })

    path.push(reached[index])
  }

  path
}

// Whether a passage on this side of `cell` would join each of these cells to two of the others.
fn is_ring(known: Knowledge, lung: Lung, ring: [Cell], cell: Cell, side: Side) -> Bool {
  ring.size > 0 and ring.all(member => {
    links = count_sides(way => {
      is_new =
        (member, way) == (cell, side) or (member, way) == (neighbor(cell, side), side.opposite)
      (is_new or known.is_passage(member, way)) and ring.has(neighbor(member, way))
    })

    lung.has(member) and links >= 2
  })
}

// A cell needs a route to the windpipe on which no rank is below its own. If every such route comes
// in on one side, that's where its air comes from.
pub fn only_route(known: Knowledge, lung: Lung, cell: Cell, side: Side) -> Fact? {
  if not known.may_draw_from(cell, side) or known.source_count(cell) < 2 { return none }
  pocket = upstream_without(known, cell, side)
  if pocket.has(lung.windpipe) or not is_sealed(known, pocket, cell, side) { return none }
  :feeds(neighbor(cell, side), side.opposite)
}

// Every cell that could be upstream of this one, if its air didn't come in on this side.
pub fn upstream_without(known: Knowledge, cell: Cell, side: Side) -> List<Cell> {
  flood(cell, (member, way) => leads_upstream(known, member, way, cell, side))
}

fn leads_upstream(known: Knowledge, member: Cell, way: Side, cell: Cell, side: Side) -> Bool {
  known.may_draw_from(member, way)
    and known.most[neighbor(member, way)] >= known.least[cell]
    and (member != cell or way != side)
}

pub fn is_sealed(known: Knowledge, pocket: [Cell], cell: Cell, side: Side) -> Bool {
  pocket.has(cell) and pocket.all(member => {
    count_sides(way => {
      leads_upstream(known, member, way, cell, side) and not pocket.has(neighbor(member, way))
    }) == 0
  })
}

// A rank above one has to be made at some fork, so a cell's rank is no higher than the best fork
// that there's room for downstream.
pub fn lacks_fork(known: Knowledge, cell: Cell) -> Fact? {
  if known.least[cell] >= known.most[cell] or best_fork(known, cell) >= known.most[cell] {
    return none
  }

  reach = downstream(known, cell)
  rank = try reach.map(member => best_fork(known, member)).max()
  if rank >= known.most[cell] or not is_closed(known, reach, cell) { return none }
  :at_most(cell, rank)
}

// Every cell that this one could send air to, along with itself.
pub fn downstream(known: Knowledge, cell: Cell) -> List<Cell> {
  flood(cell, (member, way) => known.may_feed(member, way))
}

// The highest rank that two equal branches could make here, or one if the cell can't fork.
pub fn best_fork(known: Knowledge, cell: Cell) -> Rank {
  if count_sides(side => not known.is_wall(cell, side)) < 3 { return 1 }
  made = second_highest(
    known.room_on(cell, :up),
    known.room_on(cell, :right),
    known.room_on(cell, :down),
    known.room_on(cell, :left),
  )

  min(made + 1, known.most[cell])
}

pub fn is_closed(known: Knowledge, reach: [Cell], cell: Cell) -> Bool {
  reach.has(cell) and reach.all(member => {
    count_sides(way => known.may_feed(member, way) and not reach.has(neighbor(member, way))) == 0
  })
}
