import ./atlas
import ./helpers { expect_no_spare_clue, label_by_hints, puzzle_from }
import ./outlines { cells_apart, faults }

fn grown(species: Species, seed: Int, earlier: [Text]) -> Text {
  fresh_puzzle_name(species, :steady, seed, earlier, effort: 20) else panic("the setter gave up")
}

test "the same seed gives another outline once the player has the first" {
  first = grown(:mouse, 0, [])
  expect grown(:mouse, 0, []) == first and cells_apart(grown(:mouse, 0, [first]), first) >= 2
}

test "lungs that are grown one after another keep the rules of shape, and all differ" {
  set_time_limit(120s)
  (species, count) =
    each((Species.mouse, 60), (Species.fox, 30), (Species.human, 4), (Species.whale, 2))
  var listed = List<Text>()
  for run in 0..count {
    name = grown(species, run * tries, listed)
    expect faults(name, species).is_empty() and puzzle_from(name).board.to_text() == name
    expect (atlas.names(species) + listed).all(other => cells_apart(name, other) >= 2)
    listed.push(name)
  }
}

test "every size grows at every level, with no clue to spare" {
  set_time_limit(4m)
  species = each(Species.mouse, Species.fox, Species.human, Species.whale)
  level = each(Level.gentle, Level.steady, Level.tough)
  name = fresh_puzzle_name(species, level, 14, [], effort: 100) else panic("the setter gave up")
  expect label_by_hints(puzzle_from(name)) == level.label and level_of(name) == level
  expect faults(name, species).is_empty()
  expect_no_spare_clue(puzzle_from(name))
}
