// The hint that's showing, and how much of it has been read.
import ./clues { Board }
import ./explanation { Explanation, Line }
import ./game
import ./hint { Hint }
import ./sketch { Sketch }

pub data Lesson {
  hint: Frozen<Hint>,
  explanation: Explanation,
  // What the hint is about.
  board: Board,
  sketch: Sketch,
  // The lines come one at a time, so that the player can take over at any point.
  lines_shown: Int = 1,
  line_in_focus: Int = 0,
}

pub fn Lesson.is_all_shown(self) -> Bool { @lines_shown == @explanation.lines.size }

pub fn Lesson.line(self) -> Line { @explanation.lines[@line_in_focus] }

var latest: Lesson? = none

// A hint goes once the sketch changes, since it may no longer make sense.
pub live lesson: Lesson? = if @latest is some(it)
    and it.board == game.puzzle.board
    and it.sketch == game.sketch {
  it
} else {
  none
}

task forget_when_stale {
  run while @lesson is none

  @latest = none
}

// Starts a hint, or goes on to its next line, or at its end does what it says.
pub fn advance() {
  var shown = @lesson else return begin()
  if shown.is_all_shown() { return game.follow(shown.hint) }
  shown.line_in_focus = shown.lines_shown
  shown.lines_shown += 1
  @latest = shown
}

fn begin() {
  found = hint.find(game.puzzle, game.sketch) else return
  explanation = Explanation(game.puzzle.board, game.sketch, found)
  @latest = Lesson {
    hint: Frozen.of(found),
    explanation,
    board: game.puzzle.board,
    sketch: game.sketch,
  }
}

pub fn focus_on(line: Int) {
  if edit @latest is some(shown) { shown.line_in_focus = line }
}

pub fn dismiss() { @latest = none }
