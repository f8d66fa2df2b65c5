// How hard a puzzle is, which goes by the longest of the hints that finish it from blank.
import ./explanation { Explanation }
import ./hint
import ./puzzle { Puzzle }
import ./sketch { Sketch }

pub table Level | label: Str {
  gentle        | "Gentle"
  steady        | "Steady"
  tough         | "Tough"
}

// The level of a puzzle whose longest hint has this many lines.
pub table level_for(lines: Int) -> Level {
  ..=4  => :gentle
  5..=7 => :steady
  else  => :tough
}

// Follows Hint from a blank lung, and shows each hint to `read` for as long as that returns true.
pub fn read_hints(puzzle: Puzzle, read: fn(Explanation) -> Bool) {
  var sketch = Sketch(puzzle.board.lung)
  while hint.find(puzzle, sketch) is some(found) {
    if not read(Explanation(puzzle.board, sketch, found)) { return }
    hint.follow(found, puzzle.board, edit sketch)
  }
}

pub fn Level.of(puzzle: Puzzle) -> Level {
  var longest = 0
  read_hints(puzzle, explanation => {
    longest = max(longest, explanation.lines.size)

    // No later hint could raise it further.
    level_for(longest) != :tough
  })

  level_for(longest)
}
