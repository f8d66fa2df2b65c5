// The setter, as the page calls it. This module runs as Wasm, in a worker.
import ./atlas
import ./setter
import ./species { Species }

// Someone is waiting, so the setter doesn't try as hard as it did for the atlas.
const effort = 4000

export fn fresh_board(species: Species, seed: Int) -> Text? {
  // A fresh puzzle is never one that the player can already choose.
  claim if result is some(board) { not atlas.has(board) }

  setter.set(species.lung(), seed, effort)?.board.to_text()
}
