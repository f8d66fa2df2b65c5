// A lung with its clues, and the one line of text that it's written as.
import ./airway { Airway }
import ./lung { Cell, Lung, cell_at, grid_size }

// The highest rank that a clue or a note can show.
pub const top_rank = 5

pub type ClueRank = Int where 1 <= it <= top_rank
pub const all_ranks: List<ClueRank> = [1, 2, 3, 4, 5]

pub type Clue = blank | rank(ClueRank) | fork

pub data Board { lung: Lung, clues: [Clue; grid_size] = [Clue.blank; grid_size] }

pub fn meets_clue(airway: Airway, board: Board, cell: Cell) -> Bool {
  match board.clues[cell] {
    :blank => true
    :rank(rank) => airway.ranks[cell] == rank
    :fork => airway.branch_count(board.lung, cell) == 2
  }
}

pub fn solves(airway: Airway, board: Board) -> Bool {
  airway.fills(board.lung) and board.lung.cells.all(cell => meets_clue(airway, board, cell))
}

pub fn Board.clue_count(self) -> Int { @lung.cells.count(cell => @clues[cell] != :blank) }

// Reads rows such as "--.-.--/-.Y3..-". A dash is outside the lung, a dot is a cell with no clue,
// and Y is a fork. The windpipe comes down the middle column, to the first cell there.
pub fn Board.parse(text: Str) -> Board? {
  var cells = List<Cell>(), clues = [Clue.blank; grid_size]
  var windpipe: Cell? = none
  for row, line in text.split('/').list() {
    for column, symbol in line.bytes {
      if symbol == '-' { continue }
      cell = try cell_at(column + 1, row + 1)
      cells.push(cell)
      clues[cell] = try clue_for(symbol)
      if windpipe is none and column == line.size / 2 { windpipe = cell }
    }
  }

  Board { lung: try Lung.of(cells, try windpipe), clues }
}

fn clue_for(symbol: u8) -> Clue? {
  match symbol {
    '.' => :blank
    'Y' => :fork
    '1'..='5' => :rank(Int(symbol - '0'))
    else => none
  }
}

pub fn Board.to_text(self) -> Text {
  rows = List.filled_by(@lung.height(), row => {
    List.filled_by(@lung.width(), column => @symbol_at(column + 1, row + 1)).join("")
  })

  rows.join("/")
}

fn Board.symbol_at(self, column: Int, row: Int) -> Text {
  cell = cell_at(column, row) else return "-"
  if not @lung.has(cell) { return "-" }
  match @clues[cell] {
    :blank => "."
    :fork => "Y"
    :rank(rank) => "{rank}"
  }
}
