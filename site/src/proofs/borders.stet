// Lemmas for borders.stet.
part of borders

// Only a new passage between cells that are already connected can make a loop.
pub proof fn stays_free_of_loops(
  before: Borders,
  after: Borders,
  cell: Cell,
  side: Side,
  mark: Mark,
) {
  require before.has_no_loop() and after.is_marked(before, cell, side, mark)
  require mark != :passage
    or before.is_passage(cell, side)
    or before.keeps_apart(cell, neighbor(cell, side))
  claim after.has_no_loop()

  if mark != :passage or before.is_passage(cell, side) {
    prove every other: Cell {
      every way: Side {
        every cut: Cut {
          if after.is_passage(other, way) and before.is_only_crossing(cut, other, way) {
            after.is_only_crossing(cut, other, way)
          }
        }
      }
    }

    return
  }

  prove every gap: Cut {
    if before.is_uncrossed(gap) and gap[cell] != gap[neighbor(cell, side)] { after.has_no_loop() }
  } by {
    bridges_gap(before, after, cell, side, gap)
  }
}

proof fn bridges_gap(before: Borders, after: Borders, cell: Cell, side: Side, gap: Cut) {
  require before.has_no_loop() and after.is_marked(before, cell, side, :passage)
  require before.is_uncrossed(gap) and gap[cell] != gap[neighbor(cell, side)]
  claim after.has_no_loop()

  prove after.is_only_crossing(gap, cell, side)
    and after.is_only_crossing(gap, neighbor(cell, side), side.opposite)

  // If the new passage crosses an old one's cut, the cells beyond the gap change sides.
  prove every other: Cell {
    every way: Side {
      every cut: Cut {
        if before.is_only_crossing(cut, other, way) {
          any moved: Cut { after.is_only_crossing(moved, other, way) }
        }
      }
    }
  } by {
    if cut[cell] == cut[neighbor(cell, side)] {
      prove after.is_only_crossing(cut, other, way)
    } else {
      prove after.is_only_crossing(flipped(cut, gap), other, way)
    }
  }
}

spec fn flipped(cut: Cut, gap: Cut) -> Cut {
  opaque

  claim every cell: Cell { result[cell] == (cut[cell] != gap[cell]) }

  var moved = cut
  for at, is_beyond in gap { moved[at] = cut[at] != is_beyond }
  moved
}

pub spec fn cut_round(group: [Cell]) -> Cut {
  opaque

  claim every cell: Cell { result[cell] == group.has(cell) }

  var cut = [false; grid_size]
  for cell in group { cut[cell] = true }
  cut
}

pub proof fn routes_stay_within(borders: Borders, cut: Cut, from: Cell, to: Cell, steps: Int) {
  require borders.is_uncrossed(cut)
  claim if borders.has_route(from, to, steps) { cut[from] == cut[to] }
  decreases max(steps, 0)

  if steps <= 0 { return }
  prove every side: Side {
    if borders.has_route(neighbor(from, side), to, steps - 1) {
      cut[neighbor(from, side)] == cut[to]
    }
  } by {
    routes_stay_within(borders, cut, neighbor(from, side), to, steps - 1)
  }
}

proof fn routes_lead_back(borders: Borders, group: [Cell], cell: Cell, steps: Int) {
  require spreads_by(group, (from, side) => borders.is_passage(from, side))
  require steps >= place(group, cell)
  claim if group.has(cell) { borders.has_route(cell, group[0], steps) }
  decreases place(group, cell)

  if not group.has(cell) or place(group, cell) == 0 { return }
  side = Side.all.first_where(
    way => place(group, neighbor(cell, way)) < place(group, cell)
      and borders.is_passage(neighbor(cell, way), way.opposite)
  ) else return
  routes_lead_back(borders, group, neighbor(cell, side), steps - 1)
}
