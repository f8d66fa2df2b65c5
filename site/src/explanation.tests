import ./helpers { at, puzzle_from, sketch_from }

fn explain(text: Str, arrows: Str) -> Explanation {
  puzzle = puzzle_from(text)
  sketch = sketch_from(puzzle.board.lung, arrows)
  Explanation(puzzle.board, sketch, hint.find(puzzle, sketch) else panic("it isn't complete"))
}

const mouse = "--.-.--/-..-1.-/1.3.11./.1.-..1/..---.."

test "a hint says which rank a branch needs, and shades the room that it has" {
  explanation = explain(mouse, "--v-v--/-.v->v-/..>^<>v/...-^<v/..---^<")
  line = explanation.lines.last() else panic("there's always a line")
  expect line.text.starts_with("To reach rank 3, *F* needs one branch of rank 3 or two of rank 2.")
  expect line.fact == :feeds(at(2, 2), :left)

  // That's the whole of the lung on the left, but for the 3 and the branch above it.
  room = [at(1, 1), at(0, 2), at(1, 2), at(0, 3), at(1, 3), at(2, 3), at(0, 4), at(1, 4)]
  expect line.shaded.sorted() == room
}

test "every line of every hint names just the cells that it points at, and shades what it says" {
  puzzle = puzzle_from(
    each(mouse, "---.-.---/--..-3.--/-..2-...-/..3.....3/....-.Y../..1.-.Y.1/.2..--23./2.3----1.")
  )
  var sketch = Sketch(puzzle.board.lung)
  while hint.find(puzzle, sketch) is some(found) {
    explanation = Explanation(puzzle.board, sketch, found)
    expect not explanation.lines.is_empty()
    for line in explanation.lines {
      for index, cell in explanation.named {
        expect line.text.contains("*{letter(index)}*") == line.cells.has(cell)
      }

      expect line.text.contains("shaded") == not line.shaded.is_empty()
      expect line.fact is some(fact) and fact.is_true_of(puzzle.answer, puzzle.board.lung)
    }

    hint.follow(found, puzzle.board, edit sketch)
  }
}

expect [letter(0), letter(25), letter(26)] == ["A", "Z", "A2"]
