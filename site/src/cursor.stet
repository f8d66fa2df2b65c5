// The chosen cell, which takes notes and is where the keyboard draws.
import ./clues { ClueRank }
import ./game
import ./lung { Cell, Lung, Side, cell_at, column_of, neighbor, row_of }
import ./sight
import ./sketch { Mark }
import ./stroke { Border }

var chosen: Cell? = none

// A cell that was chosen in another lung may not be in this one.
pub live cell: Cell? = if @chosen is some(it) and game.lung.has(it) { it } else { none }

// A cell that shows its rank has no need of notes.
pub live takes_notes =
  @cell is some(it) and game.puzzle.board.clues[it] is not :rank(_) and not game.is_complete

pub fn toggle_at(tapped: Cell) {
  @chosen = if @chosen == tapped { none } else { tapped }
}

pub fn clear() { @chosen = none }

// The first move only shows the cursor.
pub fn move(side: Side) {
  @chosen = if @cell is some(from) {
    next_cell(game.lung, from, side) else from
  } else {
    game.lung.windpipe
  }
}

// The nearest cell in this direction, which may be across the gap between the lungs.
pub fn next_cell(lung: Lung, from: Cell, side: Side) -> Cell? {
  next = try cell_at(column_of(from) + side.dx, row_of(from) + side.dy)
  if lung.has(next) { next } else { next_cell(lung, next, side) }
}

// The cursor follows a passage, so that a whole branch can be drawn with the arrows.
pub fn draw(side: Side, mark: Mark) {
  from = @cell else game.lung.windpipe
  @chosen = from
  if not game.lung.spans(from, side) { return }
  refused = game.toggle(Border { cell: from, side }, mark)
  sight.notice(refused)
  if mark == :passage and refused is none { @chosen = neighbor(from, side) }
}

pub fn note(rank: ClueRank) {
  if @takes_notes and @cell is some(it) { game.toggle_note(it, rank) }
}
