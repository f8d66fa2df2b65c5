// Makes outlines. It starts from the usual one, and moves a cell at a time within the rules of
// shape.
import random
import ./airway { count_sides }
import ./lung { Cell, Lung, Side, cell_at, distance, neighbor }
import ./shape { across, below }

// Most moves break a rule, so this many are tried for each of the lung's cells.
const tries_a_cell = 100

// The same seed gives the same outline.
pub fn carve(usual: Lung, seed: Int) -> Lung {
  var lung = copy usual, rng = random.new(seed)
  for _ in 0..usual.cells.size * tries_a_cell {
    from = lung.cells[rng.below(lung.cells.size)]
    to = neighbor(lung.cells[rng.below(lung.cells.size)], Side.all[rng.below(Side.all.size)])
    if lung.has(to) { continue }
    next = moved(lung, from, to) else continue
    if is_shapely(next, usual) and shape.fits(next, usual) { lung = next }
  }

  lung
}

// The lung is laid out afresh, just as it would be if it were read from its text.
fn moved(lung: Lung, from: Cell, to: Cell) -> Lung? {
  cells = lung.cells.map(cell => if cell == from { to } else { cell })
  column = try cells.map(cell => across(lung, cell).abs()).max() + 1
  row = 1 - try cells.map(cell => below(lung, cell)).min()
  var placed = List<Cell>()
  for cell in cells {
    placed.push(try cell_at(column + across(lung, cell), row + below(lung, cell)))
  }

  Lung.of(placed.sorted(), try cell_at(column, row))
}

// The rules would also allow thin tails, overhangs, and halves that drift from the windpipe.
fn is_shapely(lung: Lung, usual: Lung) -> Bool {
  is_plump = lung.cells.all(cell => {
    ways = Side.all.filter(side => lung.spans(cell, side))
    ways.size > 1 or ways.any(way => count_sides(side => lung.spans(neighbor(cell, way), side)) > 2)
  })

  widens = lung.cells.all(cell => {
    below(lung, cell) > 0 or lung.spans(cell, :down) or distance(cell, lung.windpipe) <= 1
  })

  flanks_windpipe = lung.spans(neighbor(lung.throat(), :left), :down)
    and lung.spans(neighbor(lung.throat(), :right), :down)

  is_plump and widens and flanks_windpipe and [-1, 1].all(way => {
    (top, bottom) = ends_of_half(lung, way)
    (usual_top, usual_bottom) = ends_of_half(usual, way)
    (top - usual_top).abs() <= 1 and (bottom - usual_bottom).abs() <= 1
  })
}

// The first and last rows of the left half, if `way` is -1, or else of the right.
fn ends_of_half(lung: Lung, way: Int) -> (Int, Int) {
  rows = lung.cells.filter(cell => across(lung, cell) * way > 0).map(cell => below(lung, cell))
  (rows.min() else 0, rows.max() else 0)
}
