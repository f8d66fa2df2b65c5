import ./model { Showing, all_trees, model_board, model_size, model_solutions }

// Generated boards are seldom forced, so this goes through the trees and shows most of each.
test "a board that's accepted has one answer in the model, and it's the same" {
  var accepted = 0
  for index, tree in all_trees {
    var shown = [Showing.rank; model_size]
    for cell in 0..model_size {
      if tree.forks[cell] { shown[cell] = :fork }
    }

    shown[index % model_size] = :nothing
    text = model_board(tree, shown)
    puzzle = Puzzle.parse(text) else continue
    accepted += 1
    expect model_solutions(text) == [tree]
    cells = puzzle.board.lung.cells
    expect cells.map(cell => cells.find(puzzle.answer.parent(cell)) else -1) == tree.parents
    expect cells.map(cell => Int(puzzle.answer.ranks[cell])) == tree.ranks
  }

  expect accepted > 20
}

test "a board with several answers, or with none, is refused" {
  expect Puzzle.parse("..3../..-..") is none
  expect Puzzle.parse("1.3../..-.1") is none
  expect Puzzle.parse(".4.") is none
  expect Puzzle.parse(".1.") is none
  expect Puzzle.parse(".2.") is not none
}
