// Lemmas for survey.stet.
part of survey

// Whether the passage on this side goes to a cell that the air got to sooner.
spec fn leads_back(sketch: Sketch, cells: [Cell], cell: Cell, side: Side) -> Bool {
  sketch.is_passage(cell, side) and place(cells, neighbor(cell, side)) < place(cells, cell)
}

// What's so of the cells that passages join to the windpipe, in the order that the air gets to
// them.
spec fn is_airflow(sketch: Sketch, lung: Lung, cells: [Cell]) -> Bool {
  0 < cells.size <= grid_size
    and cells[0] == lung.windpipe
    and has_no_repeats(cells)
    and every cell in cells {
      lung.has(cell)
        and count_sides(side => leads_back(sketch, cells, cell, side)) == Int(cell != lung.windpipe)
        and every side: Side {
          if sketch.is_passage(cell, side) and (cell, side) != (lung.windpipe, :up) {
            cells.has(neighbor(cell, side))
          }
        }
    }
}

// Whether the sources are right for what the first `done` cells feed, and the next one's first
// sides.
spec fn points_back(
  sources: [Side; grid_size],
  sketch: Sketch,
  cells: [Cell],
  done: Int,
  turn: Int,
) -> Bool {
  cells.size > 0 and sources[cells[0]] == :up and every cell in cells {
    every side: Side {
      spec from = place(cells, neighbor(cell, side))
      spec is_done = from < done or (from == done and Int(side.opposite) < turn)
      if is_done and leads_back(sketch, cells, cell, side) { sources[cell] == side }
    }
  }
}

proof fn air_comes_one_way(sketch: Sketch, lung: Lung, cells: [Cell]) {
  require sketch.is_for(lung) and cells == sketch.joined_to(lung, lung.windpipe)
  claim is_airflow(sketch, lung, cells)

  prove spreads_by(cells, (cell, side) => sketch.is_passage(cell, side))
  prove every cell in cells { lung.has(cell) }
  prove every cell in cells {
    count_sides(side => leads_back(sketch, cells, cell, side)) == Int(cell != lung.windpipe)
  } by {
    prove every side: Side {
      every way: Side {
        if leads_back(sketch, cells, cell, side) and leads_back(sketch, cells, cell, way) {
          side == way
        }
      }
    } by {
      has_one_way_back(sketch, cells, cell, side, way)
    }
  }
}

// The cells that come sooner are all joined to each other, so two passages to them would be a loop.
proof fn has_one_way_back(sketch: Sketch, cells: [Cell], cell: Cell, side: Side, way: Side) {
  require has_no_repeats(cells) and spreads_by(cells, (from, out) => sketch.is_passage(from, out))
  require leads_back(sketch, cells, cell, side) and leads_back(sketch, cells, cell, way)
  claim side == way

  prove every cut: Cut {
    if sketch.borders.is_only_crossing(cut, cell, side) { side == way }
  } by {
    stays_on_one_side(sketch, cells, cut, cell, side, neighbor(cell, side))
    stays_on_one_side(sketch, cells, cut, cell, side, neighbor(cell, way))
    prove not sketch.borders.crosses(cut, cell, way) or side == way
  }
}

proof fn stays_on_one_side(
  sketch: Sketch,
  cells: [Cell],
  cut: Cut,
  cell: Cell,
  side: Side,
  sooner: Cell,
) {
  require has_no_repeats(cells) and spreads_by(cells, (from, out) => sketch.is_passage(from, out))
  require sketch.borders.is_only_crossing(cut, cell, side)
    and place(cells, sooner) < place(cells, cell)
  claim cut[sooner] == cut[cells[0]]
  decreases place(cells, sooner)

  way = Side.all.first_where(it => leads_back(sketch, cells, sooner, it)) else return
  prove not sketch.borders.crosses(cut, sooner, way)
  stays_on_one_side(sketch, cells, cut, cell, side, neighbor(sooner, way))
}

// A cell's place in the air's order will do for its depth.
spec fn depths_in(cells: [Cell]) -> [Size; grid_size] {
  opaque

  require cells.size <= grid_size
  claim every cell: Cell {
    result[cell] == if cells.has(cell) { place(cells, cell) + 1 } else { 0 }
  }

  var depths: [Size; grid_size] = [0; grid_size]
  for cell in cells { depths[cell] = place(cells, cell) + 1 }
  depths
}

proof fn makes_a_tree(sketch: Sketch, lung: Lung, aired: Lung, sources: [Side; grid_size]) {
  require sketch.is_for(lung) and aired.windpipe == lung.windpipe
  require is_airflow(sketch, lung, aired.cells)
  require points_back(sources, sketch, aired.cells, aired.cells.size, 0)

  spec tree = Airway { sources, depths: depths_in(aired.cells) }
  claim tree.is_tree_in(aired)
  claim every cell in aired.cells {
    every side: Side {
      sketch.is_passage(cell, side) == tree.joins(aired, cell, side)
    }
  }

  prove every cell in aired.cells {
    sketch.is_passage(cell, sources[cell])
      and (cell == lung.windpipe or leads_back(sketch, aired.cells, cell, sources[cell]))
  }

  prove every cell in aired.cells {
    every side: Side {
      sketch.is_passage(cell, side) == tree.joins(aired, cell, side)
    }
  } by {
    prove neighbor(neighbor(cell, side), side.opposite) == cell
    prove sketch.is_passage(cell, side) == sketch.is_passage(neighbor(cell, side), side.opposite)
  }

  prove every cell in aired.cells { tree.is_rooted_at(aired, cell) } by {
    prove not tree.feeds(aired, cell, sources[cell])
  }
}
