import ./helpers { at, board }
import ./model { Showing, all_trees, model_board, model_size, model_solutions }

test "nothing that's deduced rules out a real solution" (pick: u16, shown: [Showing; model_size]) {
  text = model_board(all_trees[Int(pick) % all_trees.size], shown)
  cells = board(text).lung.cells
  known = solve(board(text))
  for tree in model_solutions(text) {
    for index, cell in cells {
      expect known.least[cell] <= tree.ranks[index] <= known.most[cell]
      parent = cells.get(tree.parents[index]) else continue
      side = Side.all.first_where(it => neighbor(cell, it) == parent) else panic("they're adjacent")
      expect known.may_draw_from(cell, side)
    }
  }
}

test "a rank takes the only room that there is for it" {
  // The 3 needs two branches of rank two, so each side has to fork as soon as it can.
  known = solve(board("..3../..-.."))
  expect known.feeds(at(1, 0), :left) and known.feeds(at(1, 0), :down)
  expect known.least[at(3, 0)] == 2 and known.most[at(3, 0)] == 2
}

test "a board with two answers is left in doubt" {
  open = board("1.3../..-.1")
  expect doubt(solve(open), open) > 0
}

test "a lone way into a part of the lung is a passage" {
  known = solve(board("...../..-.."))
  expect known.feeds(at(2, 0), :left) and known.feeds(at(2, 0), :right)
  expect known.is_undecided(at(1, 0), :down)
}
