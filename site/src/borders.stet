// The marks on the grid's borders, and what it means for the passages to have no loop.
import ./lung { Cell, Side, flood, grid_size, has_no_repeats, neighbor, place, spreads_by }
import ./sketch { Mark }

pub type Borders {
  // Each cell keeps the mark on its right side, and the one below it.
  rights: [Mark; grid_size] = [Mark.blank; grid_size],
  downs: [Mark; grid_size] = [Mark.blank; grid_size],
}

pub fn Borders.new() -> Borders {
  claim every cell: Cell {
    every side: Side { result.mark(cell, side) == :blank }
  }

  Borders {}
}

pub fn Borders.mark(self, cell: Cell, side: Side) -> Mark {
  match side {
    :right => @rights[cell]
    :down => @downs[cell]
    :left => @rights[neighbor(cell, :left)]
    :up => @downs[neighbor(cell, :up)]
  }
}

pub fn Borders.is_passage(self, cell: Cell, side: Side) -> Bool { @mark(cell, side) == :passage }

// A border can be named from either of its cells.
pub spec fn is_same_border(cell: Cell, side: Side, other: Cell, way: Side) -> Bool {
  (other == cell and way == side) or (other == neighbor(cell, side) and way == side.opposite)
}

// Whether these are the borders from before, with just that one mark made.
pub spec fn Borders.is_marked(self, before: Borders, cell: Cell, side: Side, mark: Mark) -> Bool {
  every other: Cell {
    every way: Side {
      @mark(other, way)
        == if is_same_border(cell, side, other, way) { mark } else { before.mark(other, way) }
    }
  }
}

pub fn Borders.set(edit self, cell: Cell, side: Side, mark: Mark) {
  claim @is_marked(old self, cell, side, mark)

  match side {
    :right => @rights[cell] = mark
    :down => @downs[cell] = mark
    :left => @rights[neighbor(cell, :left)] = mark
    :up => @downs[neighbor(cell, :up)] = mark
  }
}

// Whether passages lead from one cell to the other in at most this many steps.
pub spec fn Borders.has_route(self, from: Cell, to: Cell, steps: Int) -> Bool {
  from == to
    or (steps > 0 and any side: Side {
      @is_passage(from, side) and @has_route(neighbor(from, side), to, steps - 1)
    })
}

pub fn Borders.connects(self, from: Cell, to: Cell) -> Bool {
  claim result == @has_route(to, from, grid_size)
  claim result or @keeps_apart(from, to)

  group = flood(from, (cell, side) => @is_passage(cell, side))
  spec cut = cut_round(group)
  prove @is_uncrossed(cut)
  proof routes_stay_within(self, cut, to, from, grid_size)
  proof routes_lead_back(self, group, to, grid_size)
  group.has(to)
}

// A way to part the grid's cells in two.
pub type Cut = [Bool; grid_size]

pub spec fn Borders.crosses(self, cut: Cut, cell: Cell, side: Side) -> Bool {
  @is_passage(cell, side) and cut[cell] != cut[neighbor(cell, side)]
}

pub spec fn Borders.is_uncrossed(self, cut: Cut) -> Bool {
  every cell: Cell {
    every side: Side { not @crosses(cut, cell, side) }
  }
}

pub spec fn Borders.keeps_apart(self, a: Cell, b: Cell) -> Bool {
  any gap: Cut { @is_uncrossed(gap) and gap[a] != gap[b] }
}

pub spec fn Borders.is_only_crossing(self, cut: Cut, cell: Cell, side: Side) -> Bool {
  @crosses(cut, cell, side) and every other: Cell {
    every way: Side {
      if @crosses(cut, other, way) { is_same_border(cell, side, other, way) }
    }
  }
}

// Each passage is the only one between two parts of the grid. A loop would have to cross back.
pub spec fn Borders.has_no_loop(self) -> Bool {
  every cell: Cell {
    every side: Side {
      if @is_passage(cell, side) {
        any cut: Cut { @is_only_crossing(cut, cell, side) }
      }
    }
  }
}

// Only a new passage between cells that are already connected can make a loop.
pub proof fn stays_free_of_loops(
  before: Borders,
  after: Borders,
  cell: Cell,
  side: Side,
  mark: Mark,
) {
  require before.has_no_loop() and after.is_marked(before, cell, side, mark)
  require mark != :passage
    or before.is_passage(cell, side)
    or before.keeps_apart(cell, neighbor(cell, side))
  claim after.has_no_loop()

  if mark != :passage or before.is_passage(cell, side) {
    prove every other: Cell {
      every way: Side {
        every cut: Cut {
          if after.is_passage(other, way) and before.is_only_crossing(cut, other, way) {
            after.is_only_crossing(cut, other, way)
          }
        }
      }
    }

    return
  }

  prove every gap: Cut {
    if before.is_uncrossed(gap) and gap[cell] != gap[neighbor(cell, side)] { after.has_no_loop() }
  } by {
    bridges_gap(before, after, cell, side, gap)
  }
}

proof fn bridges_gap(before: Borders, after: Borders, cell: Cell, side: Side, gap: Cut) {
  require before.has_no_loop() and after.is_marked(before, cell, side, :passage)
  require before.is_uncrossed(gap) and gap[cell] != gap[neighbor(cell, side)]
  claim after.has_no_loop()

  prove after.is_only_crossing(gap, cell, side)
    and after.is_only_crossing(gap, neighbor(cell, side), side.opposite)

  // If the new passage crosses an old one's cut, the cells beyond the gap change sides.
  prove every other: Cell {
    every way: Side {
      every cut: Cut {
        if before.is_only_crossing(cut, other, way) {
          any moved: Cut { after.is_only_crossing(moved, other, way) }
        }
      }
    }
  } by {
    if cut[cell] == cut[neighbor(cell, side)] {
      prove after.is_only_crossing(cut, other, way)
    } else {
      prove after.is_only_crossing(flipped(cut, gap), other, way)
    }
  }
}

spec fn flipped(cut: Cut, gap: Cut) -> Cut {
  opaque

  claim every cell: Cell { result[cell] == (cut[cell] != gap[cell]) }

  var moved = cut
  for at, is_beyond in gap { moved[at] = cut[at] != is_beyond }
  moved
}

pub spec fn cut_round(group: [Cell]) -> Cut {
  opaque

  claim every cell: Cell { result[cell] == group.has(cell) }

  var cut = [false; grid_size]
  for cell in group { cut[cell] = true }
  cut
}

pub proof fn routes_stay_within(borders: Borders, cut: Cut, from: Cell, to: Cell, steps: Int) {
  require borders.is_uncrossed(cut)
  claim if borders.has_route(from, to, steps) { cut[from] == cut[to] }
  decreases max(steps, 0)

  if steps <= 0 { return }
  prove every side: Side {
    if borders.has_route(neighbor(from, side), to, steps - 1) {
      cut[neighbor(from, side)] == cut[to]
    }
  } by {
    routes_stay_within(borders, cut, neighbor(from, side), to, steps - 1)
  }
}

proof fn routes_lead_back(borders: Borders, group: [Cell], cell: Cell, steps: Int) {
  require spreads_by(group, (from, side) => borders.is_passage(from, side))
  require steps >= place(group, cell)
  claim if group.has(cell) { borders.has_route(cell, group[0], steps) }
  decreases place(group, cell)

  if not group.has(cell) or place(group, cell) == 0 { return }
  side = Side.all.first_where(
    way => place(group, neighbor(cell, way)) < place(group, cell)
      and borders.is_passage(neighbor(cell, way), way.opposite)
  ) else return
  routes_lead_back(borders, group, neighbor(cell, side), steps - 1)
}

pub proof fn blank_has_gaps(blank: Borders, cell: Cell, side: Side) {
  require every other: Cell {
    every way: Side { blank.mark(other, way) == :blank }
  }

  claim blank.keeps_apart(cell, neighbor(cell, side))

  gap = cut_round([cell])
  prove blank.is_uncrossed(gap) and gap[cell] != gap[neighbor(cell, side)]
}
