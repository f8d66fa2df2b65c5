// The setter, as the page calls it. This module runs as Wasm, in a worker.
import ./atlas
import ./puzzle { Puzzle }
import ./setter
import ./species { Species }

// Someone is waiting, so the setter doesn't try as hard as it did for the atlas.
const usual_effort = 4000

// A mouse has so few puzzles that the setter often repeats itself.
const tries = 20

// `earlier` is the fresh puzzles that the player still has.
export fn fresh_board(
  species: Species,
  seed: Int,
  earlier: [Text],
  effort: Int = usual_effort,
) -> Text? {
  // A fresh puzzle can be played, and never has the answer of one that the player can already
  // choose.
  claim if result is some(board) {
    Puzzle.parse(board) is some(fresh) and every other: Text {
      if (atlas.boards(species).has(other) or earlier.has(other))
          and Puzzle.parse(other) is some(known) {
        not fresh.shares_answer_with(known)
      }
    }
  }

  for attempt in 0..tries {
    puzzle = try setter.set(species.lung(), seed +% attempt, effort)
    board = puzzle.board.to_text()
    if not atlas.has(board) and not earlier.has(board) { return board }
  }

  none
}
