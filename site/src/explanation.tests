import ./atlas
import ./helpers { at, fresh_puzzle, mouse_1, part_of_answer, puzzle_from, sketch_from }
import ./puzzle { Puzzle }
import ./reader { Reading }
import ./species { Species }

fn explain(text: Str, arrows: Str) -> Explanation {
  puzzle = puzzle_from(text)
  sketch = sketch_from(puzzle.board.lung, arrows)
  Explanation(puzzle.board, sketch, hint.find(puzzle, sketch) else panic("it isn't complete"))
}

test "a hint says which rank a branch needs, and shades the room that it has" {
  explanation = explain(mouse_1, "--v-v--/-.v->v-/..>^<>v/...-^<v/..---^<")
  line = explanation.lines.last() else panic("there's always a line")
  expect line.text.starts_with("To reach rank 3, *F* needs one branch of rank 3 or two of rank 2.")
  expect line.fact == :feeds(at(2, 2), :left)

  // That's the whole of the lung on the left, but for the 3 and the branch above it.
  room = [at(1, 1), at(0, 2), at(1, 2), at(0, 3), at(1, 3), at(2, 3), at(0, 4), at(1, 4)]
  expect line.shaded.sorted() == room
}

test "a hint shows that a cell is rank 3 or more before it leans on that" {
  puzzle = puzzle_from(atlas.names(:fox)[5])
  var sketch = Sketch(puzzle.board.lung), uses = 0
  while hint.find(puzzle, sketch) is some(found) {
    lines = Explanation(puzzle.board, sketch, found).lines
    for index, line in lines {
      cell = line.cells[line.cells.size - 1]
      if line.text.ends_with("which is rank 3 or more.") and sketch.noted_ranks(cell).is_empty() {
        uses += 1
        expect lines[..index].any(earlier => earlier.fact == :at_least(cell, 3))
      }
    }

    hint.follow(found, puzzle.board, edit sketch)
  }

  expect uses > 0
}

// The ranks that can be read off the clues and the notes.
fn ranks_in_sight(board: Board, sketch: Sketch) -> Knowledge {
  var shown = Knowledge(board)
  for cell in board.lung.cells {
    noted = sketch.noted_ranks(cell)
    if noted.min() is some(rank) { shown.learn(:at_least(cell, rank)) }
    if noted.max() is some(rank) { shown.learn(:at_most(cell, rank)) }
  }

  shown
}

// Follows hints to the end. Each line has to name just the cells that it points at, shade what it
// says, and be true, in its words as well as in the fact that's drawn on the lung. Any rank that it
// gives has to come from a clue, a note, an earlier line or its own conclusion.
fn read_every_hint(puzzle: Puzzle, take sketch: Sketch) -> Set<Text> {
  lung = puzzle.board.lung
  var shapes = Set<Text>()
  while hint.find(puzzle, sketch) is some(found) {
    explanation = Explanation(puzzle.board, sketch, found)
    expect not explanation.lines.is_empty()
    expect explanation.flows.all(((cell, side)) => puzzle.answer.feeds(lung, cell, side))
    var shown = ranks_in_sight(puzzle.board, sketch)
    for line in explanation.lines {
      for index, cell in explanation.named {
        expect line.text.contains("*{letter(index)}*") == line.cells.has(cell)
      }

      expect line.text.contains("shaded") == not line.shaded.is_empty()
      expect line.fact is some(fact) and fact.is_true_of(puzzle.answer, lung)
      reading = Reading(line, explanation)
      if not reading.is_true_of(puzzle) { panic("in {puzzle.board.to_text()}: {line.text}") }
      shown.learn(line.fact else panic("every line has a fact"))
      if not reading.keeps_to(shown) {
        panic("unexplained in {puzzle.board.to_text()}: {line.text}")
      }

      shapes.add(reading.shape)
    }

    hint.follow(found, puzzle.board, edit sketch)
  }

  shapes
}

const human = "---.-.---/--..-3.--/-..2-...-/..3.....3/....-.Y../..1.-.Y.1/.2..--23./2.3----1."

test "every line of every hint is true in all 32 puzzles" {
  set_time_limit(120s)
  var shapes = Set<Text>()
  for index, text in atlas.all_names + [human] {
    puzzle = puzzle_from(text)
    for start in [Sketch(puzzle.board.lung), part_of_answer(puzzle, index)] {
      for shape in read_every_hint(puzzle, start) { shapes.add(shape) }
    }
  }

  // The reader knows 29 kinds. These puzzles never need the line for a full cell's wall, which goes
  // without saying, or the one for two branches that meet, which reasons.tests sets up by hand.
  expect shapes.size == 27
}

test "every line of every hint is true in a fresh puzzle" {
  set_time_limit(120s)
  seed = each(0..24)
  puzzle = fresh_puzzle(Species.all[seed % Species.all.size], seed)
  _ = read_every_hint(puzzle, part_of_answer(puzzle, seed))
}

test "a line doesn't quote a rank that went unsaid, even one that it could do without" {
  puzzle =
    puzzle_from("---.-.---/--2.-2.--/-...-.3.-/12....2../2Y..-2.../..2Y-..12/23..--2YY/1.1----..")
  expect read_every_hint(puzzle, Sketch(puzzle.board.lung)).size > 0
}

expect [letter(0), letter(25), letter(26)] == ["A", "Z", "A2"]
