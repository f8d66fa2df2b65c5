// The rules of shape, which keep any outline looking like a pair of lungs.
import ./clues { Board }
import ./lung { Cell, Lung, column_of, flood, neighbor, row_of }

// Whether the lung keeps the rules for the size that has this usual outline.
pub fn fits(lung: Lung, usual: Lung) -> Bool {
  lung.cells.size == usual.cells.size
    and reach(lung) <= reach(usual) + 1
    and rows_spanned(lung.cells) <= rows_spanned(usual.cells) + 1
    and lung.cells.count(cell => across(lung, cell) == 0) == 1
    and is_half(lung.cells.filter(cell => across(lung, cell) < 0), lung)
    and is_half(lung.cells.filter(cell => across(lung, cell) > 0), lung)
    and is_one_piece(lung)
}

// How far a cell is to the right of the windpipe's, and how far below it.
pub fn across(lung: Lung, cell: Cell) -> Int { column_of(cell) - column_of(lung.windpipe) }
pub fn below(lung: Lung, cell: Cell) -> Int { row_of(cell) - row_of(lung.windpipe) }

// How many columns the lung goes from the windpipe, on its wider side.
pub fn reach(lung: Lung) -> Int {
  lung.cells.map(cell => across(lung, cell).abs()).max() else 0
}

fn rows_spanned(cells: [Cell]) -> Int { span(cells.map(row_of)) }

fn span(places: [Int]) -> Int {
  if places.max() is some(last) and places.min() is some(first) { last - first + 1 } else { 0 }
}

fn is_half(half: [Cell], lung: Lung) -> Bool {
  top = half.map(row_of).min() else return false
  top_width = half.count(cell => row_of(cell) == top)
  half.size * 3 >= lung.cells.size
    and half.all(cell => {
      columns = half.filter(other => row_of(other) == row_of(cell)).map(column_of)
      rows = half.filter(other => column_of(other) == column_of(cell)).map(row_of)
      columns.size == span(columns) and rows.size == span(rows)
    })
    and half.any(cell => half.count(other => row_of(other) == row_of(cell)) > top_width)
}

fn is_one_piece(lung: Lung) -> Bool {
  reached = flood(lung.windpipe, (cell, side) => lung.has(neighbor(cell, side)))
  lung.cells.all(cell => reached.has(cell))
}

// How many of this lung's cells the other lacks, once they're lined up at the windpipe's.
pub fn moved_cells(lung: Lung, other: Lung) -> Int {
  claim if lung == other { result == 0 }

  lung.cells.count(cell => {
    not other.cells.any(twin => {
      across(other, twin) == across(lung, cell) and below(other, twin) == below(lung, cell)
    })
  })
}

// Whether the lung is at least two moved cells away from each of the puzzles with these names.
pub fn is_apart_from(lung: Lung, names: [Text]) -> Bool {
  not names.any(other => Board.parse(other) is some(it) and moved_cells(lung, it.lung) < 2)
}
