// The setter, as the page calls it. This module runs as Wasm, in a worker.
import ./atlas
import ./clues { Board }
import ./level { Level }
import ./puzzle { Puzzle }
import ./sculptor
import ./setter
import ./shape
import ./species { Species }
import ./tuner

// Someone is waiting, so the setter doesn't try as hard as it did for the atlas.
const usual_effort = 1000

// Some outlines have no forced tree, or none at the level, so each try takes another.
const tries = 20

// `earlier` is the fresh puzzles that the player still has. It's none if the setter gives up.
export fn fresh_puzzle_name(
  species: Species,
  level: Level,
  seed: Int,
  earlier: [Text],
  effort: Int = usual_effort,
) -> Text? {
  // A fresh puzzle can be played, and has a legal outline that's two cells from any that the player
  // can already choose.
  claim if result is some(name) {
    Puzzle.parse(name) is some(fresh)
      and shape.fits(fresh.board.lung, species.lung())
      and every other: Text {
        if (atlas.names(species).has(other) or earlier.has(other))
            and Board.parse(other) is some(known) {
          shape.moved_cells(fresh.board.lung, known.lung) >= 2
        }
      }
  }

  // It has just the level that was asked for, and no clue to spare.
  claim if result is some(name) {
    Puzzle.parse(name) is some(fresh)
      and Level.of(fresh) == level
      and tuner.needs_every_clue(fresh.board, level)
  }

  known = atlas.names(species).list() + earlier
  for attempt in 0..tries {
    lung = sculptor.carve(species.lung(), seed +% attempt)
    if not shape.fits(lung, species.lung()) or not shape.is_apart_from(lung, known) { continue }
    made = setter.set(lung, seed +% attempt, effort, starts: 1) else continue
    tuned = tuner.tune(made, level, seed +% attempt) else continue
    name = tuned.to_text()
    if tuned.lung == lung and Board.parse(name) == tuned { return name }
  }

  none
}

export fn level_of(name: Str) -> Level? { Level.of(try Puzzle.parse(name)) }
