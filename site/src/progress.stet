// What's kept in the browser between visits. Puzzles go by their boards' text.
import json { Json }
import ./atlas
import ./clues { Board }
import ./lookup { fresh_lung }
import ./puzzle { Puzzle }
import ./saved_sketch { SavedCell, marked_cells, redraw }
import ./shape
import ./sketch { Sketch }
import ./species { Species }

part proofs/progress

// How many of its newest fresh puzzles each size keeps, counting the latest.
const shelf_size = 5

pub data Progress {
  current: Text = "",
  sketches: Map<Text, List<SavedCell>> = Map(),
  // The fresh puzzles of every size, in the order in which they were grown.
  grown: List<Text> = [],
  // A puzzle stays here even if it's started over.
  finished: List<Text> = [],
  // The latest puzzle that was grown for each species, by the species' name.
  fresh: Map<Text, Text> = Map(),
  // Some saved work couldn't be read, and the player hasn't yet dismissed the notice.
  has_lost_work: Bool = false,
}

pub Progress is Json

pub fn Progress.keep(edit self, board: Board, sketch: Sketch, is_complete: Bool) {
  claim identical(@fresh, old @fresh)

  // Saving one lung never touches the work on another, or forgets that one was finished.
  claim every other: Text {
    other == board.to_text() or @sketches.get(other) == (old @sketches).get(other)
  }

  claim every other: Text {
    @finished.has(other)
      == ((old @finished).has(other) or (is_complete and other == board.to_text()))
  }

  // Drawing on a lung that can be chosen, finishing it or clearing it never moves any in the list.
  claim every species: Species {
    if (old self).listing(species).has(board.to_text()) or not fresh_of(board.to_text(), species) {
      @listing(species) == (old self).listing(species)
    }
  }

  // A puzzle that's listed only for its marks would otherwise go when they do.
  @grown = @by_age()

  name = board.to_text()
  marked = marked_cells(board.lung, sketch)
  if marked.is_empty() { _ = @sketches.swap_remove(name) } else { @sketches[name] = marked }
  if is_complete and not @finished.has(name) { @finished.push(name) }
  prove every species: Species {
    if (old self).listing(species).has(board.to_text()) or not fresh_of(board.to_text(), species) {
      @earlier(species) == (old self).earlier(species)
    }
  } by {
    keeps_its_order(old self, self, species, board.to_text())
  }
}

// Whether this puzzle would open breathing.
pub fn Progress.has_answer(self, board: Str) -> Bool {
  Puzzle.parse(board) is some(puzzle) and @sketch_of(puzzle.board).completes(puzzle)
}

// Damage can lose the record that a lung was finished, and spare the drawing that shows it.
pub fn Progress.count_answers(edit self) {
  claim identical(self, Progress { ..old self, finished: @finished })
  claim every board: Text {
    @finished.has(board)
      == ((old @finished).has(board) or (@sketches.has(board) and @has_answer(board)))
  }

  uncounted = @sketches.keys()
    .filter(board => not @finished.has(board) and @may_have_answer(board) and @has_answer(board))
  @finished.extend(uncounted)
}

// This saves solving most unfinished puzzles, since an answer has a passage to every cell.
fn Progress.may_have_answer(self, name: Str) -> Bool {
  claim if @has_answer(name) { result }

  board = Board.parse(name) else return false
  sketch = @sketch_of(board)
  board.lung.cells.all(cell => sketch.passage_count(cell) > 0)
}

// Whether something is drawn on this puzzle, and it isn't the answer yet.
fn Progress.is_under_way(self, board: Str) -> Bool {
  @sketches.has(board) and not @has_answer(board)
}

// The fresh puzzles of every size, oldest first. Those that have marks but no recorded place come
// first. Either an older page saved them, and listed them in this order, or they were drawn on in
// one tab after another had cleared them away.
fn Progress.by_age(self) -> List<Text> {
  claim result == @ages()

  @sketches.keys().filter(board => not atlas.has(board) and not @grown.has(board)).sorted() + @grown
}

// The fresh puzzles of this size apart from the latest, oldest first.
pub fn Progress.earlier_fresh(self, species: Species) -> List<Text> {
  claim result == @earlier(species)

  // So all that's saved can be opened again.
  claim every board: Text {
    if @sketches.has(board) and fresh_of(board, species) {
      result.has(board) or @fresh.get(species.name) == board
    }
  }

  latest = @fresh.get(species.name)
  @by_age().filter(board => latest != board and is_fresh(board, species))
}

// All the fresh puzzles of this size that the player can choose.
pub fn Progress.listed_fresh(self, species: Species) -> List<Text> {
  claim result == @listing(species)

  var listed = @earlier_fresh(species)
  if @fresh.get(species.name) is some(latest) { listed.push(latest) }
  listed
}

fn is_fresh(board: Str, species: Species) -> Bool {
  claim result == fresh_of(board, species)

  fresh_lung(board, species) is not none
}

spec fn Progress.lists(self, species: Species, board: Text) -> Bool {
  atlas.names(species).has(board)
    or @fresh.get(species.name) == board
    or @earlier(species).has(board)
}

// A latest that's also one of the 32 takes no place on the shelf.
spec fn Progress.last_four_and_partway(self, species: Species) -> [Text] {
  shelf = @listing(species).filter(board => fresh_of(board, species))
  older = max(shelf.size - 4, 0)
  shelf[..older].filter(board => board.size <= Size.max_items() and @is_under_way(board))
    + shelf[older..]
}

// Returns false if the outline won't do. Otherwise those that are too old for the shelf are
// forgotten, unless they're partway done.
pub fn Progress.add_fresh(edit self, species: Species, board: Str) -> Bool {
  // A puzzle is taken exactly when its outline is legal, and two cells from all that can be chosen.
  claim result
    == (Puzzle.parse(board) is some(added)
      and shape.fits(added.board.lung, species.lung())
      and every other: Text {
        if (old self).lists(species, other) and Board.parse(other) is some(known) {
          shape.moved_cells(added.board.lung, known.lung) >= 2
        }
      })

  // So nobody is given an answer that they already have.
  claim every other: Text {
    if result and (old self).lists(species, other) and Puzzle.parse(other) is some(known) {
      Puzzle.parse(board) is some(added) and not added.shares_answer_with(known)
    }
  }

  claim if result { @fresh.get(species.name) == board } else { identical(self, old self) }
  claim every name: Text {
    name == species.name or @fresh.get(name) == (old @fresh).get(name)
  }

  // The new one is listed last, after the four before it. Of the rest, just those under way stay.
  claim if result {
    @listing(species) == (old self).last_four_and_partway(species) + [board]
  }

  // One that stays opens as it was left, and nothing is saved of one that has gone.
  claim every other: Text {
    if result and other != board and fresh_of(other, species) {
      if @listing(species).has(other) {
        @sketches.get(other) == (old @sketches).get(other)
          and @finished.has(other) == (old @finished).has(other)
      } else {
        not @sketches.has(other) and not @finished.has(other) and not @grown.has(other)
      }
    }
  }

  // The other sizes list the same lungs, in the same order.
  claim every size: Species {
    size == species or @listing(size) == (old self).listing(size)
  }

  // Nobody loses a lung that they're partway through, or anything on one that comes with the page.
  claim every other: Text {
    if (old self).is_under_way(other) or atlas.has(other) or not fresh_of(other, species) {
      @sketches.get(other) == (old @sketches).get(other)
        and @finished.has(other) == (old @finished).has(other)
    }
  }

  lung = Puzzle.parse(board)?.board.lung else return false
  listed = atlas.names(species).list() + @listed_fresh(species)
  prove every other: Text { listed.has(other) == @lists(species, other) }
  if not shape.fits(lung, species.lung()) or not shape.is_apart_from(lung, listed) { return false }

  staying = @staying(species)
  @shelve(species, staying, board)
  true
}

// The fresh puzzles of this size that stay when one more arrives, oldest first.
fn Progress.staying(self, species: Species) -> List<Text> {
  claim result == @last_four_and_partway(species)
  claim every board in result { fresh_of(board, species) and @listing(species).has(board) }
  claim every board: Text {
    if fresh_of(board, species) and @is_under_way(board) { result.has(board) }
  }

  listed = @listed_fresh(species).filter(board => is_fresh(board, species))
  too_old = max(listed.size - (shelf_size - 1), 0)
  prove every board: Text {
    if fresh_of(board, species) and @sketches.has(board) {
      @listing(species).has(board) and listed.has(board)
    }
  }

  prove listed == listed[..too_old] + listed[too_old..]
  prove every board in listed { listed[..too_old].has(board) or listed[too_old..].has(board) }
  listed[..too_old].filter(board => @is_under_way(board)) + listed[too_old..]
}

// Lists these and then the latest, and clears away the other fresh puzzles of this size.
fn Progress.shelve(edit self, species: Species, staying: [Text], latest: Str) {
  proved require not staying.has(latest) and every other in staying { fresh_of(other, species) }
  proved require Board.parse(latest) is some(it) and shape.fits(it.lung, species.lung())
  claim @listing(species) == staying + [latest]
  claim every size: Species {
    size == species or @listing(size) == (old self).listing(size)
  }

  claim @fresh.get(species.name) == latest
  claim every name: Text {
    name == species.name or @fresh.get(name) == (old @fresh).get(name)
  }

  claim every other: Text {
    if staying.has(other) or not fresh_of(other, species) {
      @sketches.get(other) == (old @sketches).get(other)
        and @finished.has(other) == (old @finished).has(other)
    } else {
      not @sketches.has(other)
        and not @finished.has(other)
        and (other == latest or not @grown.has(other))
    }
  }

  others = @by_age().filter(other => not is_fresh(other, species))
  prove others == of_other_sizes(@ages(), species)
  @forget_all_but(species, staying)
  @grown = others + staying
  @grown.push(latest)
  @fresh[species.name] = latest

  prove every other, _ in @sketches { atlas.has(other) or @grown.has(other) }
  proof all_are_placed(self)
  proof lists_its_own(old self, self, species, staying, latest)
  prove every size: Species {
    size == species or @earlier(size) == (old self).earlier(size)
  } by {
    if size != species {
      lists_another(old self, self, species, staying, latest, size)
    }
  }
}

fn Progress.forget_all_but(edit self, species: Species, staying: [Text]) {
  claim identical(@fresh, old @fresh)
  claim every other: Text {
    if staying.has(other) or not fresh_of(other, species) {
      @sketches.get(other) == (old @sketches).get(other)
        and @finished.has(other) == (old @finished).has(other)
    } else {
      not @sketches.has(other) and not @finished.has(other)
    }
  }

  spent = (@sketches.keys() + @finished).filter(
    other => is_fresh(other, species) and not staying.has(other)
  )
  prove every other in spent { fresh_of(other, species) and not staying.has(other) }
  prove every other in @sketches.keys() + @finished {
    spent.has(other) or staying.has(other) or not fresh_of(other, species)
  }

  @sketches.retain((other, _) => not spent.has(other))
  @finished.retain(other => not spent.has(other))
}

pub fn Progress.sketch_of(self, board: Board) -> Sketch {
  claim result.is_for(board.lung)

  redraw(board.lung, @sketches.get(board.to_text()) else [])
}
