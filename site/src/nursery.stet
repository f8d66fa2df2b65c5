// The setter, as the page calls it. This module runs as Wasm, in a worker.
import ./atlas
import ./level { Level }
import ./puzzle { Puzzle, has_new_answer }
import ./setter
import ./species { Species }

// Someone is waiting, so the setter doesn't try as hard as it did for the atlas.
const usual_effort = 4000

// A mouse has so few answers that the setter often repeats itself.
const tries = 20

// `earlier` is the fresh puzzles that the player still has. It's none if nothing new turns up.
export fn fresh_board(
  species: Species,
  seed: Int,
  earlier: [Text],
  effort: Int = usual_effort,
) -> Text? {
  // A fresh puzzle can be played, and never has the answer of one that the player can already
  // choose.
  claim if result is some(board) {
    Puzzle.parse(board) is some(fresh) and every other: Text {
      if (atlas.boards(species).has(other) or earlier.has(other))
          and Puzzle.parse(other) is some(known) {
        not fresh.shares_answer_with(known)
      }
    }
  }

  known = atlas.boards(species).list() + earlier
  for attempt in 0..tries {
    made = setter.set(species.lung(), seed +% attempt, effort) else continue
    board = made.board.to_text()
    if has_new_answer(board, known) { return board }
  }

  none
}

export fn level_of(board: Str) -> Level? { Level.of(try Puzzle.parse(board)) }
