import ./atlas
import ./helpers { at, fresh_puzzle, mouse_1, part_of_answer, puzzle_from, right_mark }
import ./nursery
import ./species { Species }

const samples: List<Text> = [mouse_1, atlas.names(:fox)[7]]

test "hints lead to the answer from any part of it" (
  kept: [Bool; 34],
  walled: [Bool; 34],
  is_fox: Bool,
) {
  puzzle = puzzle_from(samples[Int(is_fox)])
  lung = puzzle.board.lung
  var sketch = Sketch(lung)
  for index, cell in lung.cells {
    if kept[index] {
      _ = sketch.draw(lung, cell, puzzle.answer.sources[cell], :passage)
    }

    if walled[index] and not puzzle.answer.joins(lung, cell, :right) {
      _ = sketch.draw(lung, cell, :right, :wall)
    }
  }

  // Only the first hint is asked for, since each leads to another part of the answer.
  hint = find(puzzle, sketch) else {
    expect sketch.completes(puzzle)
    return
  }

  before = copy sketch
  follow(hint, puzzle.board, edit sketch)
  expect hint is :argument(_) and sketch != before and mistake_in(puzzle, sketch) is none
}

test "a wrong passage, wall or note comes before anything else, and following the hint rubs it out" {
  puzzle = puzzle_from(samples[0])
  lung = puzzle.board.lung
  var sketch = Sketch(lung)
  _ = sketch.draw(lung, at(2, 2), :right, :wall)
  _ = sketch.draw(lung, at(0, 3), :right, :passage)
  sketch.toggle_note(at(3, 2), 1)
  for _ in 0..3 {
    hint = find(puzzle, sketch) else panic("there's a mistake")
    expect hint is not :argument(_)
    follow(hint, puzzle.board, edit sketch)
  }

  expect sketch == Sketch(lung)
}

test "an argument has no step that it could do without" {
  puzzle = puzzle_from(samples[0])
  var sketch = Sketch(puzzle.board.lung)
  while find(puzzle, sketch) is some(:argument(argument)) {
    for index in 0..argument.steps.size - 1 {
      others = argument.steps[..index] + argument.steps[index + 1..]
      expect replay(puzzle.board, argument.steps[0].known, others) is none
    }

    follow(:argument(argument), puzzle.board, edit sketch)
  }

  expect sketch.completes(puzzle)
}

test "a hint never pencils rank one into a fork" {
  puzzle = puzzle_from(atlas.names(:human)[4])
  var sketch = Sketch(puzzle.board.lung)
  while find(puzzle, sketch) is some(hint) { follow(hint, puzzle.board, edit sketch) }
  forks = puzzle.board.lung.cells.filter(cell => puzzle.board.clues[cell] == :fork)
  expect forks.flat_map(cell => sketch.noted_ranks(cell)).min() == 2
}

// Each hint has to add the right mark at its border, and may take nothing away but a wrong rank.
fn expect_hints_finish(puzzle: Puzzle, take sketch: Sketch) {
  while find(puzzle, sketch) is some(hint) {
    :argument(argument) = hint else panic("there's no mistake to point out")
    goal = argument.steps[argument.steps.size - 1]
    before = copy sketch
    follow(hint, puzzle.board, edit sketch)
    expect before.mark(goal.cell, goal.side) == :blank
    expect sketch.mark(goal.cell, goal.side) == argument.mark
    for cell in puzzle.board.lung.cells {
      for side in Side.all {
        (was, now) = (before.mark(cell, side), sketch.mark(cell, side))
        expect now == was or (was == :blank and now == right_mark(puzzle, cell, side))
      }

      (had, has) = (before.noted_ranks(cell), sketch.noted_ranks(cell))
      expect has == had or has.any(rank => rank == puzzle.answer.ranks[cell])
      expect had.is_empty() or has.all(rank => had.has(rank))
    }
  }

  expect sketch.completes(puzzle)
}

test "hints finish a fresh puzzle, from nothing or from the player's marks and notes" (seed: u32) {
  set_time_limit(120s)
  puzzle = fresh_puzzle(Species.all[Int(seed) % Species.all.size], seed)
  expect_hints_finish(puzzle, Sketch(puzzle.board.lung))
  expect_hints_finish(puzzle, part_of_answer(puzzle, seed))
}

test "hints alone finish a puzzle that's grown just as the page grows it" {
  set_time_limit(120s)
  species = each(Species.mouse, Species.fox, Species.human, Species.whale)
  puzzle = puzzle_from(
    nursery.fresh_puzzle_name(species, :steady, 2027, []) else panic("the setter gave up")
  )
  expect Species.of(puzzle.board.lung) == species
  expect_hints_finish(puzzle, Sketch(puzzle.board.lung))
}

test "hints finish any of the 32 from the player's own marks and notes" (seed: u32) {
  set_time_limit(120s)
  puzzle = puzzle_from(atlas.all_names[Int(seed) % atlas.all_names.size])
  expect_hints_finish(puzzle, part_of_answer(puzzle, seed))
}
