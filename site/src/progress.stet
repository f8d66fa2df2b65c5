// What's kept in the browser between visits, and the record of which lungs are finished. A puzzle
// goes by its name, which is its board's text.
import json { Json }
import ./clues { Board }
import ./puzzle { Puzzle }
import ./saved_sketch { SavedCell, marked_cells, redraw }
import ./shelf { spec_is_fresh, spec_listed }
import ./sketch { Sketch }
import ./species { Species }

// The fields are saved under these names, in this order. shelf.stet explains `grown` and `fresh`.
pub data Progress {
  current: Text = "",
  sketches: Map<Text, List<SavedCell>> = Map(),
  grown: List<Text> = [],
  // A puzzle stays here even if it's started over.
  finished: List<Text> = [],
  fresh: Map<Text, Text> = Map(),
  // Some saved work couldn't be read, and the player hasn't yet dismissed the notice.
  has_lost_work: Bool = false,
}

pub Progress is Json

pub fn Progress.sketch_of(self, board: Board) -> Sketch {
  claim result.is_for(board.lung)

  redraw(board.lung, @sketches.get(board.to_text()) else [])
}

pub fn Progress.keep(edit self, board: Board, sketch: Sketch, is_complete: Bool) {
  claim identical(@fresh, old @fresh)

  // Saving one lung never touches the work on another, or forgets that one was finished.
  claim every other: Text {
    other == board.to_text() or @sketches.get(other) == (old @sketches).get(other)
  }

  claim every other: Text {
    @finished.has(other)
      == ((old @finished).has(other) or (is_complete and other == board.to_text()))
  }

  // Drawing on a lung that can be chosen, finishing it or clearing it never moves any on the shelf.
  claim every species: Species {
    if spec_listed(old self, species).has(board.to_text())
        or not spec_is_fresh(board.to_text(), species) {
      spec_listed(self, species) == spec_listed(old self, species)
    }
  }

  // A puzzle that's listed only for its marks would otherwise go when they do.
  @grown = shelf.oldest_first(self)

  name = board.to_text()
  marked = marked_cells(board.lung, sketch)
  if marked.is_empty() { _ = @sketches.swap_remove(name) } else { @sketches[name] = marked }
  if is_complete and not @finished.has(name) { @finished.push(name) }
  prove every species: Species {
    if spec_listed(old self, species).has(board.to_text())
        or not spec_is_fresh(board.to_text(), species) {
      spec_listed(self, species) == spec_listed(old self, species)
    }
  } by {
    shelf.keeps_its_order(old self, self, species, board.to_text())
  }
}

// Whether this puzzle would open breathing.
pub fn Progress.has_answer(self, name: Str) -> Bool {
  Puzzle.parse(name) is some(puzzle) and @sketch_of(puzzle.board).completes(puzzle)
}

// Whether something is drawn on this puzzle, and it isn't the answer yet.
pub fn Progress.is_under_way(self, name: Str) -> Bool {
  @sketches.has(name) and not @has_answer(name)
}

// Damage can lose the record that a lung was finished, and spare the drawing that shows it.
pub fn Progress.count_answers(edit self) {
  claim identical(self, Progress { ..old self, finished: @finished })
  claim every name: Text {
    @finished.has(name)
      == ((old @finished).has(name) or (@sketches.has(name) and @has_answer(name)))
  }

  uncounted = @sketches.keys()
    .filter(name => not @finished.has(name) and @may_have_answer(name) and @has_answer(name))
  @finished.extend(uncounted)
}

// This saves solving most unfinished puzzles, since an answer has a passage to every cell.
fn Progress.may_have_answer(self, name: Str) -> Bool {
  claim if @has_answer(name) { result }

  board = Board.parse(name) else return false
  sketch = @sketch_of(board)
  board.lung.cells.all(cell => sketch.passage_count(cell) > 0)
}
