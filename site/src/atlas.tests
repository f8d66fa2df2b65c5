import ./helpers { label_by_hints, puzzle_from }
import ./hint
import ./sketch { Sketch }

test "every puzzle is forced, fits its species, and leaves most of its cells blank" {
  for species in Species.all {
    puzzles = names(species).map(text => puzzle_from(text))
    expect Set.of(puzzles.map(puzzle => puzzle.answer.sources)).size == 8
    for index, puzzle in puzzles {
      expect puzzle.board.lung == species.lung() and puzzle.board.to_text() == names(species)[index]
      expect puzzle.board.clue_count() * 2 < puzzle.board.lung.cells.size
    }
  }
}

test "the 32 are numbered from 1 to 8 within each size, and listed from the mice to the whales" {
  expect entries.map(entry => entry.name) == all_names and Set.of(all_names).size == 32
  expect entries.map(entry => entry.title()) == ["Mouse", "Fox", "Human", "Whale"].flat_map(
    size => List.filled_by(8, index => "{size} {index + 1}")
  )
}

test "hints alone finish every puzzle, and never make a mistake" {
  set_time_limit(120s)
  puzzle =
    puzzle_from(names(each(Species.mouse, Species.fox, Species.human, Species.whale))[each(0..8)])
  var sketch = Sketch(puzzle.board.lung)
  while hint.find(puzzle, sketch) is some(found) {
    expect found is :argument(_)
    hint.follow(found, puzzle.board, edit sketch)
  }

  expect sketch.completes(puzzle)
}

test "each of the 32 is listed at the level that its hints bear out" {
  set_time_limit(120s)
  (species, initials) = each(
    (Species.mouse, "GGGSGGTT"),
    (Species.fox, "GSSGSSTT"),
    (Species.human, "SSSTTTTS"),
    (Species.whale, "TSTTTTTT"),
  )

  for index, text in names(species) {
    listed = find(text)?.level else panic("it's one of the 32")
    expect listed.label[0] == initials[index]
    expect listed.label == label_by_hints(puzzle_from(text))
      and listed == Level.of(puzzle_from(text))
  }
}
