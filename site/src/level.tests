import ./atlas
import ./helpers { fresh_puzzle, label_by_hints, longest_hint, puzzle_from }
import ./species { Species }

expect [1, 4, 5, 7, 8, 30].map(level_for) == [:gentle, :gentle, :steady, :steady, :tough, :tough]

test "the longest hints of Mouse 4, 6 and 7 have 6, 4 and 10 lines" {
  expect [3, 5, 6].map(index => longest_hint(puzzle_from(atlas.names(:mouse)[index]))) == [6, 4, 10]
}

test "a puzzle's level is the one that all of its hints bear out" {
  set_time_limit(120s)
  puzzle = fresh_puzzle(each(Species.mouse, Species.fox, Species.human), each(0..8))
  expect Level.of(puzzle).label == label_by_hints(puzzle)
}
