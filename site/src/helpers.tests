import ./clues { Board }
import ./lung { Cell, Lung, Side, cell_at, grid_size }
import ./puzzle { Puzzle }
import ./sketch { Sketch }

pub fn board(text: Str) -> Board { Board.parse(text) else panic("that isn't a board") }

// The cell at this place in a board's text, counting from zero.
pub fn at(column: Int, row: Int) -> Cell {
  cell_at(column + 1, row + 1) else panic("that's off the grid")
}

// Reads rows of arrows, each of which points to where its cell's air comes from.
pub fn sources_from(text: Str) -> [Side; grid_size] {
  var sources = [Side.up; grid_size]
  for row, line in text.split('/').list() {
    for column, arrow in line.bytes {
      sources[at(column, row)] = match arrow {
        '>' => :right
        'v' => :down
        '<' => :left
        else => :up
      }
    }
  }

  sources
}

// Draws a passage from each cell towards the neighbor that its arrow points to. A dot draws
// nothing.
pub fn sketch_from(lung: Lung, text: Str) -> Sketch {
  var sketch = Sketch(lung)
  sources = sources_from(text)
  for row, line in text.split('/').list() {
    for column, arrow in line.bytes {
      cell = at(column, row)
      if arrow is '.' | '-' or cell == lung.windpipe { continue }
      if sketch.draw(lung, cell, sources[cell], :passage) is some(refusal) {
        panic("{refusal.name}")
      }
    }
  }

  sketch
}

pub fn puzzle_from(text: Str) -> Puzzle { Puzzle.parse(text) else panic("that isn't a puzzle") }
