// What the page says about the sketch.
import ./clues { Board }
import ./lung { Cell, Side, column_of, row_of }
import ./sketch { Mark, Refusal, Sketch }
import ./stroke { Tool }
import ./survey { Problem, Survey }

pub table tool_text(tool: Tool) -> Str {
  :passage => "Drag from cell to cell to draw a passage, or tap the border between two."
  :wall    => "Tap a border, or drag along the lines, to mark where no passage goes."
}

pub table refusal_text(refusal: Refusal) -> Str {
  :outside           => "That's outside the lung."
  :splits_three_ways => "A passage can't split more than two ways."
  :closes_loop       => "That would close a loop, and every cell has just one route to the windpipe."
}

pub fn problem_text(problem: Problem) -> Text {
  match problem {
    :rank_too_high(wanted, drawn) => "The branches beyond a {wanted} already make rank {drawn}."
    :rank_too_low(wanted, drawn) =>
      "A {wanted} has only reached rank {drawn}, and its branches have no room left."
    :cannot_fork => "A fork has no way left to split in two."
    :walled_off => "Walls have cut a cell off from the windpipe."
  }
}

// A cell in words, for someone who can't see the picture.
pub fn cell_text(board: Board, sketch: Sketch, survey: Survey, cell: Cell) -> Text {
  var parts: List<Text> = ["Row {row_of(cell)}, column {column_of(cell)}"]
  match board.clues[cell] {
    :blank => {}
    :fork => parts.push("Marked as a fork")
    :rank(rank) => parts.push("Marked {rank}")
  }

  for mark in [Mark.passage, Mark.wall] {
    sides = Side.all.filter(side => sketch.mark(cell, side) == mark).map(side => "{side.name}")
    if not sides.is_empty() { parts.push("A {mark.name} {sides.join(", ")}") }
  }

  if survey.aired.has(cell) { parts.push("Rank {survey.tree.ranks[cell]} so far") }
  notes = sketch.noted_ranks(cell).map(rank => "{rank}")
  if not notes.is_empty() { parts.push("Noted {notes.join(", ")}") }
  parts.join(". ") + "."
}
