// The setter, as the page calls it. This module runs as Wasm, in a worker.
import ./atlas
import ./setter
import ./species { Species }

// Someone is waiting, so the setter doesn't try as hard as it did for the atlas.
const effort = 4000

// A mouse has so few puzzles that the setter often repeats itself.
const tries = 20

// `earlier` is the fresh puzzles that the player still has.
export fn fresh_board(species: Species, seed: Int, earlier: [Text]) -> Text? {
  // A fresh puzzle is never one that the player can already choose.
  claim if result is some(board) { not atlas.has(board) and not earlier.has(board) }

  for attempt in 0..tries {
    puzzle = try setter.set(species.lung(), seed +% attempt, effort)
    board = puzzle.board.to_text()
    if not atlas.has(board) and not earlier.has(board) { return board }
  }

  none
}
