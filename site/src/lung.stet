// The grid, and the part of it that a lung covers.

pub const grid_width = 16
pub const grid_size = 256

// A place in the grid, counted along the rows. Every u8 is one, so a step never leaves the grid.
pub type Cell = u8

pub table Side | opposite: Side | offset: u8 | dx: Int | dy: Int {
  up           | :down          | 240        | 0       | -1
  right        | :left          | 1          | 1       | 0
  down         | :up            | 16         | 0       | 1
  left         | :right         | 255        | -1      | 0
}

pub fn neighbor(cell: Cell, side: Side) -> Cell { cell +% side.offset }
pub fn column_of(cell: Cell) -> Int { Int(cell) % grid_width }
pub fn row_of(cell: Cell) -> Int { Int(cell) / grid_width }

// How many steps apart two cells are.
pub fn distance(a: Cell, b: Cell) -> Int {
  (column_of(a) - column_of(b)).abs() + (row_of(a) - row_of(b)).abs()
}

// The grid's outermost cells are left empty, since a step from one would wrap around.
pub fn cell_at(column: Int, row: Int) -> Cell? {
  if not (0 < column < grid_width - 1 and 0 < row < grid_width - 1) { return none }
  u8(row * grid_width + column)
}

pub type Lung {
  pub readonly cells: List<Cell>,
  // The cell where air comes in, which it does from above.
  pub readonly windpipe: Cell,
  covers: [Bool; grid_size],
}
  claim every cell: Cell { @covers[cell] == @cells.has(cell) }
  claim @covers[@windpipe] and not @covers[neighbor(@windpipe, :up)]

pub fn Lung.of(cells: [Cell], windpipe: Cell) -> Lung? {
  claim (result is not none) == (cells.has(windpipe) and not cells.has(neighbor(windpipe, :up)))
  claim if result is some(lung) { lung.cells == cells and lung.windpipe == windpipe }

  var covers = [false; grid_size]
  for cell in cells { covers[cell] = true }
  if not covers[windpipe] or covers[neighbor(windpipe, :up)] { return none }
  Lung { cells, windpipe, covers }
}

pub fn Lung.has(self, cell: Cell) -> Bool { @covers[cell] }

// A lung starts in the grid's second row and column, and has the windpipe down its middle.
pub fn Lung.width(self) -> Int { column_of(@windpipe) * 2 - 1 }
pub fn Lung.height(self) -> Int { @cells.map(row_of).max() else 0 }

// The place just above the windpipe's cell, which is outside the lung.
pub fn Lung.throat(self) -> Cell { neighbor(@windpipe, :up) }

// Whether the lung has a cell on both sides of this border.
pub fn Lung.spans(self, cell: Cell, side: Side) -> Bool {
  @has(cell) and @has(neighbor(cell, side))
}

// Where a cell comes in a list. One that isn't there comes after all that are.
pub spec fn place(cells: [Cell], cell: Cell) -> Int {
  opaque

  claim 0 <= result <= cells.size and (result < cells.size) == cells.has(cell)
  claim if result < cells.size { cells[result] == cell }

  cells.find(cell) else cells.size
}

pub spec fn has_no_repeats(cells: [Cell]) -> Bool {
  every at, cell in cells { place(cells, cell) == at }
}

// Each cell but the first can be entered from one that comes before it.
pub spec fn spreads_by(cells: [Cell], can_cross: pure fn(Cell, Side) -> Bool) -> Bool {
  every at in 1..cells.size {
    any side: Side {
      spec from = neighbor(cells[at], side)
      place(cells, from) < at and can_cross(from, side.opposite)
    }
  }
}

// The cells that can be reached from `start`, nearest first.
pub fn flood(start: Cell, can_cross: pure fn(Cell, Side) -> Bool) -> List<Cell> {
  claim terminates
  claim 0 < result.size <= grid_size and result[0] == start
  claim has_no_repeats(result)
  claim spreads_by(result, can_cross)

  // Nothing that can be reached is left out.
  claim every cell in result {
    every side: Side {
      if can_cross(cell, side) { result.has(neighbor(cell, side)) }
    }
  }

  var reached: List<Cell> = [start], done = 0
  var is_reached = [false; grid_size]
  is_reached[start] = true
  while done < reached.size {
    invariant 0 <= done <= reached.size and 0 < reached.size <= grid_size and reached[0] == start
    invariant every other: Cell { is_reached[other] == reached.has(other) }
    invariant has_no_repeats(reached)

    decreases grid_size - done

    cell = reached[done]
    done += 1
    for turn, side in Side.all {
      invariant done <= reached.size <= grid_size
        and reached[0] == start
        and reached[done - 1] == cell
      invariant every other: Cell { is_reached[other] == reached.has(other) }
      invariant spreads_by(reached, can_cross)

      // Every way out of the earlier cells has been taken, and the first few out of this one.
      invariant every at in 0..done {
        every way: Side {
          if can_cross(reached[at], way) and (at < done - 1 or Int(way) < turn) {
            is_reached[neighbor(reached[at], way)]
          }
        }
      }

      next = neighbor(cell, side)
      if is_reached[next] or not can_cross(cell, side) { continue }
      proof push_keeps_places(reached, next)
      prove neighbor(next, side.opposite) == cell and side.opposite.opposite == side
      is_reached[next] = true
      reached.push(next)
    }
  }

  reached
}

proof fn push_keeps_places(cells: [Cell], next: Cell) {
  require has_no_repeats(cells) and not cells.has(next)
  claim has_no_repeats(cells + [next]) and cells.size < grid_size
  claim every cell: Cell {
    if cells.has(cell) { place(cells + [next], cell) == place(cells, cell) }
  }

  pigeonhole_in_range(cells + [next], cell => Int(cell), 0, grid_size)
}
