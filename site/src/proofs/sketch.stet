// Lemmas for sketch.stet.
part of sketch

// Until the passage that feeds `top` is drawn, there's no route into its branch or out of it.
proof fn branch_is_cut_off(
  sketch: Sketch,
  tree: Airway,
  lung: Lung,
  top: Cell,
  from: Cell,
  to: Cell,
) {
  require tree.is_tree_in(lung) and sketch.is_part_of(tree, lung)
  require lung.has(top) and not sketch.is_passage(top, tree.sources[top])
  require (from, to) == (top, tree.parent(top)) or (to, from) == (top, tree.parent(top))
  claim not sketch.borders.has_route(from, to, grid_size)

  cut = borders.cut_round(lung.cells.filter(cell => is_below(tree, lung, cell, top)))
  prove every cell: Cell { cut[cell] == is_below(tree, lung, cell, top) }
  prove every cell: Cell {
    every side: Side { not sketch.borders.crosses(cut, cell, side) }
  } by {
    stays_in_branch(sketch, tree, lung, top, cell, side)
    stays_in_branch(sketch, tree, lung, top, neighbor(cell, side), side.opposite)
  }

  prove tree.is_rooted_at(lung, top)
  borders.routes_stay_within(sketch.borders, cut, from, to, grid_size)
}

proof fn stays_in_branch(
  sketch: Sketch,
  tree: Airway,
  lung: Lung,
  top: Cell,
  cell: Cell,
  side: Side,
) {
  require tree.is_tree_in(lung) and sketch.is_part_of(tree, lung)
  require lung.has(top) and not sketch.is_passage(top, tree.sources[top])
  claim if sketch.is_passage(cell, side) and is_below(tree, lung, cell, top) {
    is_below(tree, lung, neighbor(cell, side), top)
  }

  if not (sketch.is_passage(cell, side) and is_below(tree, lung, cell, top)) { return }
  next = neighbor(cell, side)
  prove lung.has(cell) and tree.joins(lung, cell, side) and neighbor(next, side.opposite) == cell
}
