import ./clues { Board }
import ./lung { Cell, Side, cell_at, grid_size }

pub fn board(text: Str) -> Board { Board.parse(text) else panic("that isn't a board") }

// The cell at this place in a board's text, counting from zero.
pub fn at(column: Int, row: Int) -> Cell {
  cell_at(column + 1, row + 1) else panic("that's off the grid")
}

// Reads rows of arrows, each of which points to where its cell's air comes from.
pub fn sources_from(text: Str) -> [Side; grid_size] {
  var sources = [Side.up; grid_size]
  for row, line in text.split('/').list() {
    for column, arrow in line.bytes {
      sources[at(column, row)] = match arrow {
        '>' => :right
        'v' => :down
        '<' => :left
        else => :up
      }
    }
  }

  sources
}
