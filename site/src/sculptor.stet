// Makes outlines. It starts from the usual one, and moves a cell at a time within the rules of
// shape.
import random
import ./airway { count_sides }
import ./lung { Cell, Lung, Side, cell_at, neighbor }
import ./shape { across, below }

// Most moves break a rule, so this many are tried for each of the lung's cells.
const tries_a_cell = 100

// The same seed gives the same outline.
pub fn carve(usual: Lung, seed: Int) -> Lung {
  var lung = copy usual, rng = random.new(seed)
  for _ in 0..usual.cells.size * tries_a_cell {
    from = lung.cells[rng.below(lung.cells.size)]
    to = neighbor(lung.cells[rng.below(lung.cells.size)], Side.all[rng.below(Side.all.size)])
    if lung.has(to) { continue }
    next = moved(lung, from, to) else continue
    if is_shapely(next, usual) and shape.fits(next, usual) { lung = next }
  }

  lung
}

// The lung is laid out afresh, just as it would be if it were read from its text.
fn moved(lung: Lung, from: Cell, to: Cell) -> Lung? {
  cells = lung.cells.map(cell => if cell == from { to } else { cell })
  column = try cells.map(cell => across(lung, cell).abs()).max() + 1
  row = 1 - try cells.map(cell => below(lung, cell)).min()
  var placed = List<Cell>()
  for cell in cells {
    placed.push(try cell_at(column + across(lung, cell), row + below(lung, cell)))
  }

  Lung.of(placed.sorted(), try cell_at(column, row))
}

// The rules would also allow thin tails, ledges, overhangs, and halves that drift from the
// windpipe.
fn is_shapely(lung: Lung, usual: Lung) -> Bool {
  is_plump = lung.cells.all(cell => {
    ways = Side.all.filter(side => lung.spans(cell, side))
    ways.size > 1 or ways.any(way => count_sides(side => lung.spans(neighbor(cell, way), side)) > 2)
  })

  is_plump and [Side.left, Side.right].all(side => {
    (edge, usual_edge) = (edge_of(lung, side), edge_of(usual, side))
    lung.has(neighbor(lung.throat(), side))
      and (edge.top - usual_edge.top).abs() <= 1
      and (edge.bottom() - usual_edge.bottom()).abs() <= 1
      and edge.is_smooth()
  })
}

// The outer edge of one half: its first row, and how far each row reaches from the windpipe.
data Edge { top: Int, reaches: List<Int> }

fn edge_of(lung: Lung, side: Side) -> Edge {
  half = lung.cells.filter(cell => across(lung, cell) * side.dx > 0)
  top = half.map(cell => below(lung, cell)).min() else 0
  var reaches = List<Int>()
  for cell in half {
    row = below(lung, cell) - top
    while reaches.size <= row { reaches.push(0) }
    reaches[row] = max(reaches[row], across(lung, cell).abs())
  }

  Edge { top, reaches }
}

fn Edge.bottom(self) -> Int { @top + @reaches.size - 1 }

// It goes in or out a column at a time, and doesn't turn in until it's well below the windpipe.
fn Edge.is_smooth(self) -> Bool {
  for row in 1..@reaches.size {
    step = @reaches[row] - @reaches[row - 1]
    if step.abs() > 1 or (step < 0 and @top + row < 2) { return false }
  }

  true
}
