import ./helpers { at }

// The top left cell of a board covers 1 to 2 in both directions.
fn borders_of(tool: Tool, path: [(F64, F64)]) -> List<Border> {
  var stroke = Stroke(tool, Point { x: path[0].0, y: path[0].1 })
  var borders = List<Border>()
  for (x, y) in path { borders.append(stroke.move_to(Point { x, y })) }
  borders
}

test "a fast drag crosses every border on its way" {
  expect borders_of(:passage, [(1.5, 1.5), (3.5, 1.6), (3.5, 2.5)]) == [
    Border { cell: at(0, 0), side: :right },
    Border { cell: at(1, 0), side: :right },
    Border { cell: at(2, 0), side: :down },
  ]
}

test "a wobble over a border, or a cut through a corner, draws nothing" {
  expect borders_of(:passage, [(1.5, 1.5), (2.05, 1.5), (1.5, 1.5)]).is_empty()
  expect borders_of(:passage, [(1.5, 1.5), (2.5, 2.5)]).is_empty()
}

test "a wall follows the lines between the cells" {
  expect borders_of(:wall, [(2.0, 2.0), (3.0, 2.0), (3.0, 3.0), (2.0, 3.0), (2.0, 2.0)]) == [
    Border { cell: at(1, 1), side: :up },
    Border { cell: at(2, 1), side: :left },
    Border { cell: at(1, 2), side: :up },
    Border { cell: at(1, 1), side: :left },
  ]
}

test "a tap means the border that it's near, or else the cell" {
  expect Stroke(:wall, Point { x: 1.9, y: 1.6 }).tap()
    == :border(Border { cell: at(0, 0), side: :right })
  expect Stroke(:wall, Point { x: 1.6, y: 1.4 }).tap() == :cell(at(0, 0))
  expect Stroke(:wall, Point { x: -3.0, y: 1.4 }).tap() is none
}

test "a drag that comes back to where it began isn't a tap" {
  var stroke = Stroke(:passage, Point { x: 1.5, y: 1.5 })
  _ = stroke.move_to(Point { x: 1.9, y: 1.5 })
  _ = stroke.move_to(Point { x: 1.5, y: 1.5 })
  expect stroke.tap() is none
}

test "a press that stays near its start means just what a still one would" (
  is_wall: Bool,
  place: (u8, u8),
  slips: List<(i8, i8)>,
) {
  tool = if is_wall { Tool.wall } else { Tool.passage }
  start = Point { x: 3.0 + F64(place.0) / 256.0, y: 3.0 + F64(place.1) / 256.0 }
  var stroke = Stroke(tool, start)
  for (x, y) in slips {
    // That's up to a fifth of a cell each way.
    expect stroke.move_to(start + Point { x: F64(x), y: F64(y) } / 640.0).is_empty()
  }

  expect stroke.tap() is not none and stroke.tap() == Stroke(tool, start).tap()
}

test "a drag marks the same borders however slowly it sets off" {
  pieces = each(1, 2, 7, 40)
  path = List.filled_by(pieces + 1, piece => (1.95 + 1.55 * F64(piece) / F64(pieces), 1.5))
  expect borders_of(:passage, path)
    == [Border { cell: at(0, 0), side: :right }, Border { cell: at(1, 0), side: :right }]
}
