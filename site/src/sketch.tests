import random
import ./helpers { at, board, puzzle_from, sketch_from }
import ./model { ModelSketch, all_borders }
import ./survey { Survey }

test "a border has the same mark from both sides" {
  lung = board(".../...").lung
  var sketch = Sketch(lung)
  expect sketch.draw(lung, at(1, 1), :up, :wall) is none
  expect sketch.draw(lung, at(1, 1), :left, :passage) is none
  expect sketch.mark(at(1, 0), :down) == :wall and sketch.mark(at(0, 1), :right) == :passage
}

test "a loop, a three-way split and a way out of the lung are refused" {
  lung = board(".../...").lung
  var sketch = sketch_from(lung, ">^</^<.")
  expect sketch.draw(lung, at(1, 1), :up, :passage) == :splits_three_ways
  expect sketch.draw(lung, at(1, 1), :right, :passage) is none
  expect sketch.draw(lung, at(2, 1), :up, :passage) == :closes_loop
  expect sketch.draw(lung, at(0, 0), :left, :passage) == :outside
  expect sketch.draw(lung, at(1, 0), :up, :blank) == :outside
}

test "the answer completes a puzzle and less than that doesn't" {
  small = puzzle_from(".2.")
  lung = small.board.lung
  expect sketch_from(lung, ">^<").completes(small)
  expect not sketch_from(lung, ">^.").completes(small)
}

test "notes go on and off one at a time" {
  var sketch = Sketch(board("...").lung)
  for rank in [5, 1, 3, 1] { sketch.toggle_note(at(0, 0), rank) }
  expect sketch.noted_ranks(at(0, 0)) == [3, 5] and sketch.noted_ranks(at(1, 0)).is_empty()
}

type Place = Int where 0 <= it < 12

test "no order of strokes leaves a loop" (
  strokes: List<(Place, Side)>,
  erased: List<(Place, Side)>,
) {
  open = board("..../..../....")
  lung = open.lung
  var sketch = Sketch(lung)
  for index, (place, side) in strokes + strokes {
    _ = sketch.draw(lung, lung.cells[place], side, :passage)
    if erased.get(index) is some((other, way)) {
      _ = sketch.draw(lung, lung.cells[other], way, :wall)
    }
  }

  // A group of cells has no loop if it has one passage fewer than it has cells.
  for cell in lung.cells {
    group = sketch.joined_to(lung, cell)
    ends = group.sum(member => sketch.passage_count(member)) - Int(group.has(lung.windpipe))
    expect ends == (group.size - 1) * 2
  }

  expect Survey(open, sketch).aired.has(lung.windpipe)
}

// A player draws more passages than anything else, and it takes several to close a loop.
table mark_for(roll: u8) -> Mark {
  0..=199   => :passage
  200..=227 => :wall
  else      => :blank
}

test "a sketch takes and refuses the same marks as the model" (seed: u32) {
  lung = board("..../..../....").lung
  var sketch = Sketch(lung), model = ModelSketch {}, rng = random.new(seed)
  for _ in 0..40 {
    border = all_borders[rng.below(all_borders.size)]
    (a, b) = border
    mark = mark_for(u8(rng.below(256)))
    expected: Refusal? = if mark != :passage or model.passages.has(border) {
      none
    } else if max(model.passage_count(a), model.passage_count(b)) == 3 {
      :splits_three_ways
    } else if model.connects(a, b) {
      :closes_loop
    } else {
      none
    }

    side = if b == a + 1 { Side.right } else { Side.down }
    (cell, way) = if rng.chance(0.5) {
      (lung.cells[a], side)
    } else {
      (lung.cells[b], side.opposite)
    }

    expect sketch.draw(lung, cell, way, mark) == expected
    if expected is not none { continue }
    model.passages.retain(other => other != border)
    if mark == :passage { model.passages.push(border) }
  }
}
