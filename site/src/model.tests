// A slow, plain model of the puzzle, which shares no code with the real rules. It finds every tree
// in a small rectangle by trying each way of giving every cell a parent.

pub const model_width = 4
pub const model_size = 12
const model_windpipe = 2
const every_cell: List<Int> = List.filled_by(model_size, cell => cell)

// Cells are numbered along the rows. The windpipe's parent is -1.
pub data ModelTree { parents: List<Int>, ranks: List<Int>, forks: List<Bool> }

pub const all_trees: List<ModelTree> = trees_after([])

fn trees_after(chosen: [Int]) -> List<ModelTree> {
  cell = chosen.size
  if cell == model_size { return [tree_of(chosen)] }
  var trees = List<ModelTree>()
  for parent in choices_for(cell) {
    parents = chosen + [parent]
    if parents.count(other => other == parent) <= 2 and not loops(parents, cell) {
      trees.append(trees_after(parents))
    }
  }

  trees
}

fn choices_for(cell: Int) -> List<Int> {
  if cell == model_windpipe { return [-1] }
  every_cell.filter(other => are_adjacent(cell, other))
}

fn are_adjacent(a: Int, b: Int) -> Bool {
  (a % model_width - b % model_width).abs() + (a / model_width - b / model_width).abs() == 1
}

// Every pair of neighbors, the lower first.
pub const all_borders: List<(Int, Int)> = every_cell.flat_map(a => {
  every_cell.filter(b => a < b and are_adjacent(a, b)).map(b => (a, b))
})

fn loops(parents: [Int], start: Int) -> Bool {
  var cell = parents[start]
  while 0 <= cell < parents.size and cell != start { cell = parents[cell] }
  cell == start
}

fn children(parents: [Int], cell: Int) -> List<Int> {
  every_cell.filter(other => parents[other] == cell)
}

fn rank_of(parents: [Int], cell: Int) -> Int {
  match children(parents, cell).map(child => rank_of(parents, child)) {
    [only] => only
    [a, b] => if a == b { a + 1 } else { max(a, b) }
    else => 1
  }
}

fn tree_of(parents: [Int]) -> ModelTree {
  ModelTree {
    parents,
    ranks: List.filled_by(model_size, cell => rank_of(parents, cell)),
    forks: List.filled_by(model_size, cell => children(parents, cell).size == 2),
  }
}

pub type Showing = nothing | rank | fork

// A board's text, with these clues taken from the tree.
pub fn model_board(tree: ModelTree, shown: [Showing; model_size]) -> Text {
  var text = ""
  for cell, kind in shown {
    if cell > 0 and cell % model_width == 0 { text.add("/") }
    text.add(match kind {
      :rank => "{tree.ranks[cell]}"
      :fork if tree.forks[cell] => "Y"
      else => "."
    })
  }

  text
}

// Every tree that fits a board's text.
pub fn model_solutions(text: Str) -> List<ModelTree> {
  symbols = text.replace("/", "")
  all_trees.filter(tree => {
    every_cell.all(cell => match symbols[cell] {
      '.' => true
      'Y' => tree.forks[cell]
      else => tree.ranks[cell] == Int(symbols[cell] - '0')
    })
  })
}

// What a player has drawn. Each passage or wall is the two cells that it's between, the lower
// first.
pub data ModelSketch { passages: List<(Int, Int)> = [], walls: List<(Int, Int)> = [] }

pub fn ModelTree.joins(self, a: Int, b: Int) -> Bool { @parents[a] == b or @parents[b] == a }

// The trees that the player could still end up with, without rubbing anything out.
pub fn ModelSketch.completions(self) -> List<ModelTree> {
  all_trees.filter(tree => {
    @passages.all(((a, b)) => tree.joins(a, b)) and not @walls.any(((a, b)) => tree.joins(a, b))
  })
}

// The cells that a player gets to from `start`, over borders that pass the test.
fn spread(start: Int, is_open: fn((Int, Int)) -> Bool) -> List<Int> {
  var reached: List<Int> = [start]
  for _ in every_cell {
    reached = every_cell.filter(cell => {
      reached.has(cell) or reached.any(other => {
        are_adjacent(cell, other) and is_open((min(cell, other), max(cell, other)))
      })
    })
  }

  reached
}

pub fn ModelSketch.connects(self, a: Int, b: Int) -> Bool {
  spread(a, border => @passages.has(border)).has(b)
}

pub fn ModelSketch.is_walled_off(self, cell: Int) -> Bool {
  not spread(model_windpipe, border => not @walls.has(border)).has(cell)
}

// The windpipe is a passage too.
pub fn ModelSketch.passage_count(self, cell: Int) -> Int {
  @passages.count(((a, b)) => a == cell or b == cell) + Int(cell == model_windpipe)
}

// Each cell's rank so far, or zero if it has no air.
pub fn ModelSketch.ranks(self) -> List<Int> {
  var parents = List.filled(model_size, -1)
  for _ in every_cell {
    for (a, b) in @passages {
      for (from, to) in [(a, b), (b, a)] {
        has_air = from == model_windpipe or parents[from] >= 0
        if has_air and parents[from] != to { parents[to] = from }
      }
    }
  }

  every_cell.map(cell => if @connects(model_windpipe, cell) { rank_of(parents, cell) } else { 0 })
}
