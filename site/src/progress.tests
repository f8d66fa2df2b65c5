import ./helpers {
  board, fresh_puzzle, gentle_mouse, part_of_answer, puzzle_from, solved, steady_fox, tough_mouse,
}
import ./setter
import ./survey { Survey }

test "any saved cells make a legal sketch, which is then kept exactly" (
  cells: List<(Int, SavedCell)>,
) {
  small = board("-.-.-/...../...-.")
  moved = cells.map(((place, saved)) => SavedCell {
    ..saved,
    cell: small.lung.cells[place.floor_mod(11)],
  })

  var progress = Progress {}
  progress.sketches[small.to_text()] = moved
  sketch = progress.sketch_of(small)
  expect Survey(small, sketch).aired.has(small.lung.windpipe)

  var again = Progress {}
  again.keep(small, sketch, false)
  expect json.decode<Progress>(json.encode(again)).sketch_of(small) == sketch
}

test "the work on all 32 puzzles is kept side by side, and reads back exactly" {
  puzzles = Species.all.flat_map(species => atlas.boards(species)).map(text => puzzle_from(text))
  var progress = Progress {}
  for seed, puzzle in puzzles {
    progress.keep(puzzle.board, part_of_answer(puzzle, seed), false)
  }

  loaded = json.decode<Progress>(json.encode(progress))
  for seed, puzzle in puzzles {
    expect loaded.sketch_of(puzzle.board) == part_of_answer(puzzle, seed)
  }
}

test "a finished fresh puzzle is forgotten, unless it's one of the 32 or is being drawn again" {
  own = each(fresh_puzzle(:mouse, 1).board.to_text(), gentle_mouse)
  first = each(own, atlas.boards(:mouse)[0])
  is_drawn_again = each(false, true)
  puzzle = puzzle_from(first)
  var progress = Progress {}
  progress.fresh["mouse"] = first
  progress.keep(puzzle.board, solved(puzzle), true)
  if is_drawn_again {
    progress.keep(puzzle.board, part_of_answer(puzzle, 1), false)
  }

  expect progress.add_fresh(:mouse, tough_mouse)
  expect progress.sketches.has(first) == (first != own or is_drawn_again)
  expect progress.finished.has(first) == (first != own or is_drawn_again)
  expect progress.earlier_fresh(:mouse) == if first == own and is_drawn_again { [own] } else { [] }
  expect progress.earlier_fresh(:fox).is_empty()
}

test "a finished fresh puzzle keeps its outline from being grown again until it's cleared" {
  puzzle = puzzle_from(tough_mouse)
  name = puzzle.board.to_text()
  var progress = Progress {}
  progress.keep(puzzle.board, solved(puzzle), true)
  expect not progress.add_fresh(:mouse, name)
  progress.keep(puzzle.board, Sketch(puzzle.board.lung), false)
  expect not progress.add_fresh(:mouse, name)

  // An older page stopped listing one that was started over, but still counted it as finished.
  progress = Progress { finished: [name] }
  expect progress.add_fresh(:mouse, name) and progress.finished.is_empty()
  expect not progress.add_fresh(:mouse, name)
}

test "an older page's earlier puzzles keep the order that it listed, even when they're started over" {
  var progress = Progress {}
  own = fresh_puzzle(:mouse, 1).board.to_text()
  for puzzle in [own, tough_mouse, gentle_mouse].map(text => puzzle_from(text)) {
    progress.sketches[puzzle.board.to_text()] = [
      SavedCell { cell: puzzle.board.lung.windpipe, right: :passage },
    ]
  }

  (latest, listed) =
    each((own, [tough_mouse, gentle_mouse, own]), (tough_mouse, [own, gentle_mouse, tough_mouse]))

  progress.fresh["mouse"] = latest
  expect progress.listed_fresh(:mouse) == listed
  for name in listed.reversed() {
    progress.keep(board(name), Sketch(board(name).lung), false)
    expect progress.listed_fresh(:mouse) == listed
  }
}

test "a puzzle isn't added if its outline is illegal, or within one cell of a listed one" {
  var progress = Progress {}
  expect progress.add_fresh(:mouse, tough_mouse)
  before = copy progress
  outline = each(
    "--.-.--/-..-..-/......./...-.../..---..",
    "--.-.--/...-..-/......./...-.../..----.",
    "---.--.--/-...-...-/-......../-..--...-/--.---.--",
    "--.-.--/-..-..-/......./...-.../..----.",
    steady_fox,
  )

  refused = setter.set(board(outline).lung, 0, 0) else panic("the setter gave up")
  expect not progress.add_fresh(:mouse, refused.board.to_text()) and progress == before
}
