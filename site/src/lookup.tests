import ./helpers { tough_mouse }

test "each of the 32 can be played, so `species_of` loses nothing by not solving them" {
  for species in Species.all {
    for name in atlas.names(species) {
      expect playable(name)?.species == species and species_of(name) == species
      expect fresh_lung(name, species) is none
    }
  }
}

test "a fresh lung is fresh for its own size alone" {
  expect species_of(tough_mouse) == :mouse and title(tough_mouse, :mouse) == "Fresh mouse"
  expect Species.all.filter(species => fresh_lung(tough_mouse, species) is not none) == [:mouse]
}

test "a text can't be played if it's no board, has no one answer, is no size or is spelled oddly" {
  expect Puzzle.parse(".2.") is not none and Puzzle.parse("{tough_mouse}/") is not none
  text = each("oops", tough_mouse.replace("3", "5"), ".2.", "{tough_mouse}/")
  expect playable(text) is none and species_of(text) is none
}
