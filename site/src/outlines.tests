// README.md's rules of shape, read off a board's text with none of the page's code.
import ./species { Species }

// Each cell as the columns to the right of the windpipe's cell, and the rows below it.
fn offsets(text: Str) -> List<(Int, Int)> {
  rows = text.split('/').list()
  middle = rows[0].size / 2
  windpipe = rows.find_where(row => row[middle] != '-') else return []
  var found = List<(Int, Int)>()
  for y, row in rows {
    for x, symbol in row.bytes {
      if symbol != '-' { found.push((x - middle, y - windpipe)) }
    }
  }

  found
}

// The cells, the furthest column from the windpipe and the most rows.
table limits(species: Species) -> (Int, Int, Int) {
  :mouse => (23, 4, 6)
  :fox   => (34, 4, 8)
  :human => (49, 5, 9)
  :whale => (76, 6, 11)
}

// Which of the rules the board breaks.
pub fn faults(text: Str, species: Species) -> List<Text> {
  cells = offsets(text)
  (size, furthest, tallest) = limits(species)
  halves = [cells.filter(((x, _)) => x < 0), cells.filter(((x, _)) => x > 0)]
  checks = [
    ("size", cells.size == size),
    ("pieces", joined_to_windpipe(cells) == cells.size),
    ("column", cells.all(((x, y)) => x != 0 or y == 0)),
    ("third", halves.all(half => F64(half.size) >= F64(cells.size) / 3.0)),
    ("row gap", halves.all(half => not has_gap(half))),
    ("column gap", halves.all(half => not has_gap(half.map(((x, y)) => (y, x))))),
    ("top", halves.all(half => is_tapered(half))),
    ("reach", cells.all(((x, _)) => -furthest <= x <= furthest)),
    ("height", cells.all(((_, low)) => cells.all(((_, high)) => low - high < tallest))),
  ]

  checks.filter(((_, holds)) => not holds).map(((name, _)) => "{name}")
}

fn joined_to_windpipe(cells: [(Int, Int)]) -> Int {
  var joined: List<(Int, Int)> = [(0, 0)]
  while cells.first_where(((x, y)) => {
    not joined.has((x, y)) and joined.any(((u, v)) => (x - u).abs() + (y - v).abs() == 1)
  }) is some(next) {
    joined.push(next)
  }

  joined.size
}

fn has_gap(half: [(Int, Int)]) -> Bool {
  half.any(((x, y)) => not half.has((x + 1, y)) and half.any(((u, v)) => v == y and u > x))
}

fn is_tapered(half: [(Int, Int)]) -> Bool {
  widths = half.map(((_, y)) => y).sorted().map(row => half.count(((_, y)) => y == row))
  widths.first() != widths.max()
}

// How many cells have to move to make one board's outline into the other's.
pub fn cells_apart(first: Str, second: Str) -> Int {
  others = offsets(second)
  offsets(first).count(offset => not others.has(offset))
}
