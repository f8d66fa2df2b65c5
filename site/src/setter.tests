import ./helpers { board }
import ./species { Species }

fn board_for(species: Species, seed: Int, effort: Int) -> Board {
  (set(species.lung(), seed, effort) else panic("the setter gave up")).board
}

test "the setter keeps no clue that the solver could do without" {
  full = board_for(:mouse, each(0..8), 20)
  for cell in full.lung.cells {
    if full.clues[cell] == :blank { continue }
    var fewer = copy full
    fewer.clues[cell] = :blank
    expect Puzzle.of(fewer) is none
  }
}

test "every species gets a puzzle in which plenty of cells are blank, and it reads back" {
  set_time_limit(120s)
  species = each(Species.mouse, Species.fox, Species.human, Species.whale)
  made = board_for(species, 1, 300)
  expect made.lung == species.lung() and made.clue_count() * 5 < made.lung.cells.size * 3
  expect Board.parse(made.to_text()) == made
}

test "a seed always gives the same puzzle, and another seed gives another" {
  expect board_for(:fox, 7, 50) == board_for(:fox, 7, 50)
  expect board_for(:fox, 7, 50) != board_for(:fox, 8, 50)
}

test "the setter gives up on an outline that has no forced tree" {
  expect set(board("...../..-..").lung, 1, 10) is none
}
