// How hard a puzzle is, which goes by the longest of the hints that finish it from blank.
import json { Json }
import ./explanation { Explanation }
import ./hint
import ./puzzle { Puzzle }
import ./sketch { Sketch }

// The lines are those of the longest hint.
pub table Level | label: Str | fewest_lines: Int | most_lines: Int {
  gentle        | "Gentle"   | 0                 | 4
  steady        | "Steady"   | 5                 | 7
  tough         | "Tough"    | 8                 | Int.max_value()
}

pub Level is Json

fn level_for(lines: Int) -> Level {
  claim (result == :gentle) == (lines <= 4) and (result == :tough) == (lines >= 8)

  Level.all.first_where(level => lines <= level.most_lines) else panic("Tough has no limit")
}

// Follows Hint from a blank lung, and shows each hint to `read` for as long as that returns true.
pub fn read_hints(puzzle: Puzzle, read: fn(Explanation) -> Bool) {
  var sketch = Sketch(puzzle.board.lung)
  while hint.find(puzzle, sketch) is some(found) {
    if not read(Explanation(puzzle.board, sketch, found)) { return }
    hint.follow(found, puzzle.board, edit sketch)
  }
}

pub fn Level.of(puzzle: Puzzle) -> Level {
  var longest = 0
  read_hints(puzzle, explanation => {
    longest = max(longest, explanation.lines.size)

    // No later hint could raise it further.
    level_for(longest) != :tough
  })

  level_for(longest)
}
