import ./helpers { expect_no_spare_clue, label_by_hints, puzzle_from, shaped_puzzle }
import ./species { Species }

test "a tuned puzzle keeps its outline, has just the level that was asked for, and no spare clue" {
  set_time_limit(120s)
  species = each(Species.mouse, Species.fox, Species.human)
  level = each(Level.gentle, Level.steady, Level.tough)
  var tuned_count = 0
  for seed in 0..6 {
    first = shaped_puzzle(species, seed)
    tuned = puzzle_from((tune(first, level, seed) else continue).to_text())
    expect tuned.board.lung == first.board.lung and label_by_hints(tuned) == level.label
    expect_no_spare_clue(tuned)
    tuned_count += 1
  }

  expect tuned_count > 0
}

test "a clue that the solver could do without stays if the level needs it" {
  set_time_limit(120s)
  tuned = [0, 1, 2].filter_map(seed => tune(shaped_puzzle(:human, seed), :gentle, seed))
  expect tuned.any(board => board.lung.cells.any(cell => {
    board.clues[cell] != :blank and Puzzle.of(without_clue(board, cell)) is not none
  }))
}

test "it gives up on a lung that's too small to be tough" {
  expect tune(puzzle_from(".2."), :tough, 0) is none
}
