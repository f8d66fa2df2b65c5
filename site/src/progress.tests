import ./helpers { board, fresh_puzzle, part_of_answer, puzzle_from }
import ./survey { Survey }

test "any saved cells make a legal sketch, which is then kept exactly" (
  cells: List<(Int, SavedCell)>,
) {
  small = board("-.-.-/...../...-.")
  moved = cells.map(((place, saved)) => SavedCell {
    ..saved,
    cell: small.lung.cells[place.floor_mod(11)],
  })

  var progress = Progress {}
  progress.sketches[small.to_text()] = moved
  sketch = progress.sketch_of(small)
  expect Survey(small, sketch).aired.has(small.lung.windpipe)

  var again = Progress {}
  again.keep(small, sketch, false)
  expect json.decode<Progress>(json.encode(again)).sketch_of(small) == sketch
}

test "the work on all 32 puzzles is kept side by side, and reads back exactly" {
  puzzles = Species.all.flat_map(species => atlas.boards(species)).map(text => puzzle_from(text))
  var progress = Progress {}
  for seed, puzzle in puzzles {
    progress.keep(puzzle.board, part_of_answer(puzzle, seed), false)
  }

  loaded = json.decode<Progress>(json.encode(progress))
  for seed, puzzle in puzzles {
    expect loaded.sketch_of(puzzle.board) == part_of_answer(puzzle, seed)
  }
}

fn solved(puzzle: Puzzle) -> Sketch {
  lung = puzzle.board.lung
  var sketch = Sketch(lung)
  for cell in lung.cells {
    _ = sketch.draw(lung, cell, puzzle.answer.sources[cell], :passage)
  }

  sketch
}

test "a finished fresh puzzle is forgotten, unless it's one of the 32 or is being drawn again" {
  own = fresh_puzzle(:mouse, 1).board.to_text()
  first = each(own, atlas.boards(:mouse)[0])
  is_drawn_again = each(false, true)
  puzzle = puzzle_from(first)
  var progress = Progress {}
  progress.fresh["mouse"] = first
  progress.keep(puzzle.board, solved(puzzle), true)
  if is_drawn_again {
    progress.keep(puzzle.board, part_of_answer(puzzle, 1), false)
  }

  expect progress.add_fresh(:mouse, fresh_puzzle(:mouse, 3).board.to_text())
  expect progress.sketches.has(first) == (first != own or is_drawn_again)
  expect progress.finished.has(first) == (first != own or is_drawn_again)
  expect progress.earlier_fresh(:mouse) == if first == own and is_drawn_again { [own] } else { [] }
  expect progress.earlier_fresh(:fox).is_empty()
}

test "a finished fresh puzzle keeps its answer from being grown again until it's cleared" {
  puzzle = fresh_puzzle(:mouse, 0)
  name = puzzle.board.to_text()
  var progress = Progress {}
  progress.keep(puzzle.board, solved(puzzle), true)
  expect not progress.add_fresh(:mouse, name)
  progress.keep(puzzle.board, Sketch(puzzle.board.lung), false)
  expect progress.add_fresh(:mouse, name) and progress.finished.is_empty()
  expect not progress.add_fresh(:mouse, name)
}
