// The marks on the grid's borders, and what it means for the passages to have no loop.
import ./lung { Cell, Side, flood, grid_size, has_no_repeats, neighbor, place, spreads_by }
import ./sketch { Mark }

part proofs/borders

pub type Borders {
  // Each cell keeps the mark on its right side, and the one below it.
  rights: [Mark; grid_size] = [Mark.blank; grid_size],
  downs: [Mark; grid_size] = [Mark.blank; grid_size],
}

pub fn Borders.new() -> Borders {
  claim every cell: Cell {
    every side: Side { result.mark(cell, side) == :blank }
  }

  Borders {}
}

pub fn Borders.mark(self, cell: Cell, side: Side) -> Mark {
  match side {
    :right => @rights[cell]
    :down => @downs[cell]
    :left => @rights[neighbor(cell, :left)]
    :up => @downs[neighbor(cell, :up)]
  }
}

pub fn Borders.is_passage(self, cell: Cell, side: Side) -> Bool { @mark(cell, side) == :passage }

// A border can be named from either of its cells.
pub spec fn is_same_border(cell: Cell, side: Side, other: Cell, way: Side) -> Bool {
  (other == cell and way == side) or (other == neighbor(cell, side) and way == side.opposite)
}

// Whether these are the borders from before, with just that one mark made.
pub spec fn Borders.is_marked(self, before: Borders, cell: Cell, side: Side, mark: Mark) -> Bool {
  every other: Cell {
    every way: Side {
      @mark(other, way)
        == if is_same_border(cell, side, other, way) { mark } else { before.mark(other, way) }
    }
  }
}

pub fn Borders.set(edit self, cell: Cell, side: Side, mark: Mark) {
  claim @is_marked(old self, cell, side, mark)

  match side {
    :right => @rights[cell] = mark
    :down => @downs[cell] = mark
    :left => @rights[neighbor(cell, :left)] = mark
    :up => @downs[neighbor(cell, :up)] = mark
  }
}

// Whether passages lead from one cell to the other in at most this many steps.
pub spec fn Borders.has_route(self, from: Cell, to: Cell, steps: Int) -> Bool {
  from == to
    or (steps > 0 and any side: Side {
      @is_passage(from, side) and @has_route(neighbor(from, side), to, steps - 1)
    })
}

pub fn Borders.connects(self, from: Cell, to: Cell) -> Bool {
  claim result == @has_route(to, from, grid_size)
  claim result or @keeps_apart(from, to)

  group = flood(from, (cell, side) => @is_passage(cell, side))
  spec cut = cut_round(group)
  prove @is_uncrossed(cut)
  proof routes_stay_within(self, cut, to, from, grid_size)
  proof routes_lead_back(self, group, to, grid_size)
  group.has(to)
}

// A way to part the grid's cells in two.
pub type Cut = [Bool; grid_size]

pub spec fn Borders.crosses(self, cut: Cut, cell: Cell, side: Side) -> Bool {
  @is_passage(cell, side) and cut[cell] != cut[neighbor(cell, side)]
}

pub spec fn Borders.is_uncrossed(self, cut: Cut) -> Bool {
  every cell: Cell {
    every side: Side { not @crosses(cut, cell, side) }
  }
}

pub spec fn Borders.keeps_apart(self, a: Cell, b: Cell) -> Bool {
  any gap: Cut { @is_uncrossed(gap) and gap[a] != gap[b] }
}

pub spec fn Borders.is_only_crossing(self, cut: Cut, cell: Cell, side: Side) -> Bool {
  @crosses(cut, cell, side) and every other: Cell {
    every way: Side {
      if @crosses(cut, other, way) { is_same_border(cell, side, other, way) }
    }
  }
}

// Each passage is the only one between two parts of the grid. A loop would have to cross back.
pub spec fn Borders.has_no_loop(self) -> Bool {
  every cell: Cell {
    every side: Side {
      if @is_passage(cell, side) {
        any cut: Cut { @is_only_crossing(cut, cell, side) }
      }
    }
  }
}
