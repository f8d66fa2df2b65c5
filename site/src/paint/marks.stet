// What's written over the lung: clues, walls, notes and warnings.
import browser
import ../clues { Board }
import ../geometry { Point, center, doorway, heading }
import ../lung { Cell, Lung, Side }
import ../sketch { Sketch }
import ../survey { Survey }
import ./colors { alarm, bone, gold, ivory, night, rank_color }
import ./shapes { Pen, box, disc, fill, line, outline, ring, write }

const badge_radius = 0.265

pub fn walls(pen: Pen, lung: Lung, sketch: Sketch) {
  for cell in lung.cells {
    for side in [Side.right, Side.down] {
      if sketch.mark(cell, side) != :wall { continue }
      line(pen, border(cell, side), 0.16, bone.mix(night, 0.3).css())
      line(pen, border(cell, side), 0.11, night.css())
    }
  }
}

// The two ends of a line along a cell's border.
pub fn border(cell: Cell, side: Side) -> [Point; 2] {
  along = Point { x: heading(side).y, y: heading(side).x } * 0.4
  [doorway(cell, side) - along, doorway(cell, side) + along]
}

// A clue is hollow until it's true of what's drawn, and red once it can't be.
pub fn clues(pen: Pen, board: Board, sketch: Sketch, survey: Survey) {
  for cell in board.lung.cells {
    at = center(cell)
    is_wrong = survey.problems.has(cell)
    if is_wrong { warning(pen, at) }
    clue = board.clues[cell]
    if clue == :blank { continue }

    color = if clue is :rank(rank) { rank_color(F64(rank)) } else { gold }
    (paper, ink) = if is_wrong {
      (alarm, ivory)
    } else if survey.meets_clue(board, sketch, cell) {
      (color, night)
    } else {
      (night, color)
    }

    disc(pen, at, badge_radius, paper.css())
    ring(pen, at, badge_radius, 0.035, ink.css())
    if clue is :rank(rank) {
      write(pen, "{rank}", at, 0.37, ink.css())
    } else {
      fork(pen, at, ink.css())
    }
  }
}

fn fork(pen: Pen, at: Point, color: Str) {
  line(pen, [at + Point { x: -0.11, y: -0.11 }, at, at + Point { x: 0.11, y: -0.11 }], 0.06, color)
  line(pen, [at, at + Point { y: 0.15 }], 0.06, color)
}

// The dashes are for anyone who can't tell the red from the pink.
fn warning(pen: Pen, at: Point) {
  box(pen, at, 0.84, 0.84, 0.14)
  fill(pen, alarm.css(alpha: 0.3))
  pen.set_line_dash([0.09, 0.1])
  outline(pen, 0.045, alarm.mix(ivory, 0.55).css())
  pen.set_line_dash(List<F64>())
}

// A fork's notes sit below its mark.
pub fn notes(pen: Pen, board: Board, sketch: Sketch) {
  for cell in board.lung.cells {
    ranks = sketch.noted_ranks(cell)
    if ranks.is_empty() { continue }
    at = center(cell) + Point { y: if board.clues[cell] == :blank { 0.0 } else { 0.3 } }
    note_width = min(0.24, 0.8 / F64(ranks.size))
    box(pen, at, F64(ranks.size) * note_width + 0.06, 0.3, 0.07)
    fill(pen, night.css(alpha: 0.88))
    for index, rank in ranks {
      offset = Point { x: (F64(index) - F64(ranks.size - 1) / 2.0) * note_width }
      write(pen, "{rank}", at + offset, 0.25, rank_color(F64(rank)).css(), style: "italic 500")
    }
  }
}

pub fn cursor(pen: Pen, cell: Cell) {
  box(pen, center(cell), 0.9, 0.9, 0.15)
  outline(pen, 0.05, ivory.css())
}
