import random
import ./atlas
import ./clues { Board, all_ranks }
import ./explanation { Explanation }
import ./hint
import ./lung { Cell, Lung, Side, cell_at, grid_size }
import ./puzzle { Puzzle }
import ./sculptor
import ./setter
import ./sketch { Mark, Sketch }
import ./species { Species }

pub fn board(text: Str) -> Board { Board.parse(text) else panic("that isn't a board") }

pub const mouse_1: Text = atlas.names(:mouse)[0]

// Fresh lungs with the usual outlines, as an older page grew them. The mouse is Gentle and has
// Mouse 1's answer, and the fox is Steady.
pub const older_mouse = "--.-.--/-..-.1-/1.3.11./.1.-..1/..---.."
pub const older_fox = "--.-.--/-.3-Y2-/3....../..1-Y../1..-.../2Y1--YY/..---.."

// Fresh lungs with outlines of their own.
pub const tough_mouse = "--.--.-/...-.../.1...Y./Y2--3../..---.-"
pub const gentle_mouse = "--.-.--/.Y1-.2./.....Y./YY--YY-/..--..-"
pub const steady_fox = "--.--.-/-.2-3.-/-.....2/1..-.../.2.-..Y/.3.-.../.---2.."

// It's as wide and as tall as a whale may be.
pub const largest_whale = "--.----..----/--..---2Y----/--22..-..----/--.1YY..2.---/--Y2Y.-.3.---/--2.1.-311---/...22Y-YY.---/-2.23.-..3---/-..3Y1--32.1./--.3Y.--Y2.12/--------1...."

// Each of these is far enough from the others to be listed beside them.
pub const grown_mice: List<Text> = [
  "--.---..-/-2.1-.YY./-....Y1Y2/-22----../--------.",
  "--.--.-/-.Y-.1-/..3-.1-/11..1.-/.2.-.1-/.------",
  "-----.-/-..-12-/2.Y..2-/212-.2-/...-2.-/-.2----",
  "------.--/---.-2.--/---....--/--..-Y2.-/-..--.Y2-/..2---..-",
  "-.-------/-..------/-2..-.---/-.2Y..2--/..3.-..2-/------...",
  "-.2------/-..2-2.--/-......2-/-Y2--...-/...---.--",
  "--..-----/--2Y-2.--/--.....1-/-.Y2--.../-.21--2.-",
  "--.------/--.2-.1--/-.Y....--/-1Y.-1..-/...2--.--/-.-------",
  "------.--/---.-.2--/--1..2..-/-...---../-12----Y2/-..----..",
]

pub const grown_foxes: List<Text> = [
  "-.Y3--.--/..Y3-2..-/.13..3..-/2..----.-/.2Y----.-/-..----../-------1./-------.-",
  "--.------/-2.1-...-/-..3....-/.Y---.22./2Y---Y3Y./..---.2.-/..-------/.--------",
  "--.2-----/-12.-.2--/.Y.2..22-/.Y2--1YY-/-YY--2..-/-..--...-/------1.-/------.--",
  "---.-.---/--.2-.3--/--2Y-33--/--.Y.3.--/-.Y.-1..-/..2--23../.1---.2.-/-.-------",
  "---.-----/--.2-.---/--1...3--/-.Y.-1.--/-.Y3-..--/.2Y2-1Y.-/YY.---2.-/..----.--",
  "-----2.--/--..-.2--/--YY.2.--/-2Y.-1..-/-Y.--21.2/-..--..../-Y2------/...------",
]

// The cell at this place in a board's text, counting from zero.
pub fn at(column: Int, row: Int) -> Cell {
  cell_at(column + 1, row + 1) else panic("that's off the grid")
}

// Reads rows of arrows, each of which points to where its cell's air comes from.
pub fn sources_from(text: Str) -> [Side; grid_size] {
  var sources = [Side.up; grid_size]
  for row, line in text.split('/').list() {
    for column, arrow in line.bytes {
      sources[at(column, row)] = match arrow {
        '>' => :right
        'v' => :down
        '<' => :left
        else => :up
      }
    }
  }

  sources
}

// Draws a passage from each cell towards the neighbor that its arrow points to. A dot draws
// nothing.
pub fn sketch_from(lung: Lung, text: Str) -> Sketch {
  var sketch = Sketch(lung)
  sources = sources_from(text)
  for row, line in text.split('/').list() {
    for column, arrow in line.bytes {
      cell = at(column, row)
      if arrow is '.' | '-' or cell == lung.windpipe { continue }
      if sketch.draw(lung, cell, sources[cell], :passage) is some(refusal) {
        panic("{refusal.name}")
      }
    }
  }

  sketch
}

pub fn puzzle_from(text: Str) -> Puzzle { Puzzle.parse(text) else panic("that isn't a puzzle") }

// The page's setter tries harder, but it makes its puzzles in the same way. Half of these have the
// usual outline, as those that an older page grew do.
pub fn fresh_puzzle(species: Species, seed: Int) -> Puzzle {
  if (seed / 4) % 2 == 1 { return shaped_puzzle(species, seed) }
  setter.set(species.lung(), seed, 100) else panic("the setter gave up")
}

pub fn shaped_puzzle(species: Species, seed: Int) -> Puzzle {
  setter.set(sculptor.carve(species.lung(), seed), seed, 100, starts: 1)
    else shaped_puzzle(species, seed + 1000)
}

pub fn solved(puzzle: Puzzle) -> Sketch {
  lung = puzzle.board.lung
  var sketch = Sketch(lung)
  for cell in lung.cells {
    _ = sketch.draw(lung, cell, puzzle.answer.sources[cell], :passage)
  }

  sketch
}

// Some of the answer's passages and walls, and notes that have the real rank among others. The seed
// also picks how much there is of each.
pub fn part_of_answer(puzzle: Puzzle, seed: Int) -> Sketch {
  lung = puzzle.board.lung
  var sketch = Sketch(lung), rng = random.new(seed)
  (passages, walls, notes) = (rng.float(), rng.float(), rng.float())
  for cell in lung.cells {
    for side in [Side.right, Side.down] {
      mark = right_mark(puzzle, cell, side)
      if lung.spans(cell, side) and rng.chance(if mark == :wall { walls } else { passages }) {
        expect sketch.draw(lung, cell, side, mark) is none
      }
    }

    if puzzle.board.clues[cell] is :rank(_) or not rng.chance(notes) { continue }
    for rank in all_ranks {
      if rank == puzzle.answer.ranks[cell] or rng.chance(0.3) { sketch.toggle_note(cell, rank) }
    }
  }

  sketch
}

pub fn right_mark(puzzle: Puzzle, cell: Cell, side: Side) -> Mark {
  if puzzle.answer.joins(puzzle.board.lung, cell, side) { :passage } else { :wall }
}

// The most lines in any hint, on the way from a blank lung to a finished one.
pub fn longest_hint(puzzle: Puzzle) -> Int {
  var sketch = Sketch(puzzle.board.lung), longest = 0
  while not sketch.completes(puzzle) {
    found = hint.find(puzzle, sketch) else panic("an unfinished lung has a hint")
    longest = max(longest, Explanation(puzzle.board, sketch, found).lines.size)
    hint.follow(found, puzzle.board, edit sketch)
  }

  longest
}

// The level as README.md defines it, with none of level.stet's code.
pub fn label_by_hints(puzzle: Puzzle) -> Text {
  lines = longest_hint(puzzle)
  if lines <= 4 { "Gentle" } else if lines >= 8 { "Tough" } else { "Steady" }
}

// Without any one clue, it's no puzzle or it has another level.
pub fn expect_no_spare_clue(puzzle: Puzzle) {
  label = label_by_hints(puzzle)
  for cell in puzzle.board.lung.cells {
    if puzzle.board.clues[cell] == :blank { continue }
    var fewer = copy puzzle.board
    fewer.clues[cell] = :blank
    expect Puzzle.of(fewer).map(label_by_hints) != label
  }
}
