// A slow, plain model of the puzzle, which shares no code with the real rules. It finds every tree
// in a small rectangle by trying each way of giving every cell a parent.

pub const model_width = 4
pub const model_size = 12
const model_windpipe = 2
const every_cell: List<Int> = List.filled_by(model_size, cell => cell)

// Cells are numbered along the rows. The windpipe's parent is -1.
pub data ModelTree { parents: List<Int>, ranks: List<Int>, forks: List<Bool> }

pub const all_trees: List<ModelTree> = trees_after([])

fn trees_after(chosen: [Int]) -> List<ModelTree> {
  cell = chosen.size
  if cell == model_size { return [tree_of(chosen)] }
  var trees = List<ModelTree>()
  for parent in choices_for(cell) {
    parents = chosen + [parent]
    if parents.count(other => other == parent) <= 2 and not loops(parents, cell) {
      trees.append(trees_after(parents))
    }
  }

  trees
}

fn choices_for(cell: Int) -> List<Int> {
  if cell == model_windpipe { return [-1] }
  every_cell.filter(other => {
    across = (cell % model_width - other % model_width).abs()
    across + (cell / model_width - other / model_width).abs() == 1
  })
}

fn loops(parents: [Int], start: Int) -> Bool {
  var cell = parents[start]
  while 0 <= cell < parents.size and cell != start { cell = parents[cell] }
  cell == start
}

fn children(parents: [Int], cell: Int) -> List<Int> {
  every_cell.filter(other => parents[other] == cell)
}

fn rank_of(parents: [Int], cell: Int) -> Int {
  match children(parents, cell).map(child => rank_of(parents, child)) {
    [only] => only
    [a, b] => if a == b { a + 1 } else { max(a, b) }
    else => 1
  }
}

fn tree_of(parents: [Int]) -> ModelTree {
  ModelTree {
    parents,
    ranks: List.filled_by(model_size, cell => rank_of(parents, cell)),
    forks: List.filled_by(model_size, cell => children(parents, cell).size == 2),
  }
}

pub type Showing = nothing | rank | fork

// A board's text, with these clues taken from the tree.
pub fn model_board(tree: ModelTree, shown: [Showing; model_size]) -> Text {
  var text = ""
  for cell, kind in shown {
    if cell > 0 and cell % model_width == 0 { text.add("/") }
    text.add(match kind {
      :rank => "{tree.ranks[cell]}"
      :fork if tree.forks[cell] => "Y"
      else => "."
    })
  }

  text
}

// Every tree that fits a board's text.
pub fn model_solutions(text: Str) -> List<ModelTree> {
  symbols = text.replace("/", "")
  all_trees.filter(tree => {
    every_cell.all(cell => match symbols[cell] {
      '.' => true
      'Y' => tree.forks[cell]
      else => tree.ranks[cell] == Int(symbols[cell] - '0')
    })
  })
}
