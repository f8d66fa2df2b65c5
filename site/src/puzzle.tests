import random
import ./model { Showing, all_trees, model_board, model_size, model_solutions }

// Generated boards are seldom forced, so this goes through the trees and shows most of each.
test "a board that's accepted has one answer in the model, and it's the same" {
  var accepted = 0
  for index, tree in all_trees {
    var shown = [Showing.rank; model_size]
    for cell in 0..model_size {
      if tree.forks[cell] { shown[cell] = :fork }
    }

    shown[index % model_size] = :nothing
    text = model_board(tree, shown)
    puzzle = Puzzle.parse(text) else continue
    accepted += 1
    expect model_solutions(text) == [tree]
    cells = puzzle.board.lung.cells
    expect cells.map(cell => cells.find(puzzle.answer.parent(cell)) else -1) == tree.parents
    expect cells.map(cell => Int(puzzle.answer.ranks[cell])) == tree.ranks
  }

  expect accepted > 20
}

test "a board with several answers, or with none, is refused" {
  expect Puzzle.parse("..3../..-..") is none
  expect Puzzle.parse("1.3../..-.1") is none
  expect Puzzle.parse(".4.") is none
  expect Puzzle.parse(".1.") is none
  expect Puzzle.parse(".2.") is not none
}

// A board from the browser's storage may have been changed, so its clues may not fit any tree.
test "a board with wrong clues is accepted only if the model finds one answer too" (seed: u32) {
  var rng = random.new(seed)
  for _ in 0..20 {
    shown = [Showing.rank; model_size]
    var text = model_board(all_trees[rng.below(all_trees.size)], shown).into_bytes()
    for _ in 0..rng.between(1, 4) {
      at = rng.below(text.size)
      if text[at] != '/' { text[at] = ".Y12345"[rng.below(7)] }
    }

    puzzle = Puzzle.parse(text.utf8_lossy()) else continue
    expect model_solutions(text.utf8_lossy()).map(tree => tree.ranks)
      == [puzzle.board.lung.cells.map(cell => Int(puzzle.answer.ranks[cell]))]
  }
}
