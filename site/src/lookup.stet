// Which puzzle a text is. A puzzle's name is its board's text, and there are two ways to read one.
//
// Any text at all, such as a saved one, goes through `playable` or `species_of`. They accept the
// same texts, and run the solver to be sure. A name that has passed one of them needn't be solved
// again, so `fresh_lung` and `title` go by the atlas and the outline alone.
import ./atlas
import ./clues { Board }
import ./lung { Lung }
import ./puzzle { Puzzle }
import ./shape
import ./species { Species }

pub data Playable { puzzle: Puzzle, species: Species }

// It's none unless the clues force a tree, the outline keeps the rules of shape, and the text is
// just as the board writes itself. Work that was saved under another spelling would never be found.
pub fn playable(text: Str) -> Playable? {
  puzzle = try Puzzle.parse(text)
  if puzzle.board.to_text() != text { return none }
  Playable { puzzle, species: try Species.of(puzzle.board.lung) }
}

// This spares solving the 32, which would slow every load.
pub fn species_of(text: Str) -> Species? {
  if atlas.find(text) is some(entry) { entry.species } else { playable(text)?.species }
}

// It's none for one of the 32, or a lung of another size. It gives an optional and not a Bool,
// since a proof can call such a function without showing that it returns.
pub fn fresh_lung(name: Str, species: Species) -> Lung? {
  if atlas.has(name) { return none }
  lung = try Board.parse(name)?.lung
  if shape.fits(lung, species.lung()) { lung } else { none }
}

pub fn title(name: Str, species: Species) -> Text {
  if atlas.find(name) is some(entry) { entry.title() } else { "Fresh {species.name}" }
}
