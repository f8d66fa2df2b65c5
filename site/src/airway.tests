import ./clues { Board, solves }
import ./helpers { at, board, sources_from }

expect rank_from(0, 0, 0, 0) == 1
expect rank_from(0, 3, 0, 0) == 3
expect rank_from(2, 0, 0, 2) == 3
expect rank_from(0, 1, 3, 0) == 3

const shape = "...../..-.."

test "ranks rise only where equal branches meet" {
  lung = board(shape).lung
  airway = grow(lung, sources_from(">>^<</^^-^<")) else panic("it's a legal tree")
  expect lung.cells.map(cell => airway.ranks[cell]) == [1, 2, 3, 2, 1, 1, 1, 1, 1]
  expect airway.depths[at(4, 1)] == 4
}

test "a branch of a lower rank leaves the higher one as it is" {
  lung = board(shape).lung
  unequal = grow(lung, sources_from(">>^<</^^->^")) else panic("it's a legal tree")
  expect lung.cells.map(cell => unequal.ranks[cell]) == [1, 2, 2, 1, 1, 1, 1, 1, 1]
}

test "a loop, a way out of the lung and a three-way split are refused" {
  expect grow(board(shape).lung, sources_from("v<^<</>^-^^")) is none
  expect grow(board(shape).lung, sources_from("^>^<</^^-^^")) is none
  expect grow(board(".../-.-").lung, sources_from(">^</-^-")) is none
}

test "an airway solves a board only if it meets every clue" {
  airway = grow(board(shape).lung, sources_from(">>^<</^^->^")) else panic("it's a legal tree")
  expect solves(airway, board(".Y21./..-.1"))
  expect not solves(airway, board(".Y31./..-.1"))
  expect not solves(airway, board("YY21./..-.1"))
}

test "text that isn't a board is refused" {
  expect Board.parse(each("", "---", ".-.", ".x.", ".9.", "...............")) is none
}
