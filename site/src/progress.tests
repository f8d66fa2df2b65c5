import ./atlas
import ./helpers { board, part_of_answer, puzzle_from }
import ./survey { Survey }

test "any saved cells make a legal sketch, which is then kept exactly" (
  cells: List<(Int, SavedCell)>,
) {
  small = board("-.-.-/...../...-.")
  moved = cells.map(((place, saved)) => SavedCell {
    ..saved,
    cell: small.lung.cells[place.floor_mod(11)],
  })

  var progress = Progress {}
  progress.sketches[small.to_text()] = moved
  sketch = progress.sketch_of(small)
  expect Survey(small, sketch).aired.has(small.lung.windpipe)

  var again = Progress {}
  again.keep(small, sketch, false)
  expect json.decode<Progress>(json.encode(again)).sketch_of(small) == sketch
}

test "the work on all 32 puzzles is kept side by side, and reads back exactly" {
  puzzles = atlas.all_names.map(text => puzzle_from(text))
  var progress = Progress {}
  for seed, puzzle in puzzles {
    progress.keep(puzzle.board, part_of_answer(puzzle, seed), false)
  }

  loaded = json.decode<Progress>(json.encode(progress))
  for seed, puzzle in puzzles {
    expect loaded.sketch_of(puzzle.board) == part_of_answer(puzzle, seed)
  }
}
