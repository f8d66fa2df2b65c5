// What's kept in the browser between visits. Puzzles go by their boards' text.
import json { Json }
import ./atlas
import ./clues { Board, ClueRank }
import ./lung { Cell, Lung }
import ./puzzle { Puzzle }
import ./shape
import ./sketch { Mark, Sketch }
import ./species { Species }

// How many of its newest fresh puzzles each size keeps, counting the latest.
const shelf_size = 5

// One cell's share of a sketch.
pub data SavedCell {
  cell: Cell,
  right: Mark = :blank,
  down: Mark = :blank,
  notes: List<ClueRank> = [],
}

pub data Progress {
  current: Text = "",
  sketches: Map<Text, List<SavedCell>> = Map(),
  // The fresh puzzles of every size, in the order in which they were grown.
  grown: List<Text> = [],
  // A puzzle stays here even if it's started over.
  finished: List<Text> = [],
  // The latest puzzle that was grown for each species, by the species' name.
  fresh: Map<Text, Text> = Map(),
  // Some saved work couldn't be read, and the player hasn't yet dismissed the notice.
  has_lost_work: Bool = false,
}

pub SavedCell is Json
pub Progress is Json

pub fn Progress.keep(edit self, board: Board, sketch: Sketch, is_complete: Bool) {
  claim @fresh == old @fresh

  // Saving one lung never touches the work on another, or forgets that one was finished.
  claim every other: Text {
    other == board.to_text() or @sketches.get(other) == (old @sketches).get(other)
  }

  claim every other: Text {
    @finished.has(other)
      == ((old @finished).has(other) or (is_complete and other == board.to_text()))
  }

  // A puzzle that's listed only for its marks would otherwise go when they do.
  @grown = @by_age()

  name = board.to_text()
  cells = board.lung.cells.map(cell => SavedCell {
    cell,
    right: sketch.mark(cell, :right),
    down: sketch.mark(cell, :down),
    notes: sketch.noted_ranks(cell),
  })

  marked = cells.filter(saved => saved != SavedCell { cell: saved.cell })
  if marked.is_empty() { _ = @sketches.swap_remove(name) } else { @sketches[name] = marked }
  if is_complete and not @finished.has(name) { @finished.push(name) }
}

// Whether something is drawn on this puzzle, and it isn't the answer yet.
fn Progress.is_under_way(self, board: Str) -> Bool {
  @sketches.has(board)
    and not (Puzzle.parse(board) is some(puzzle) and @sketch_of(puzzle.board).completes(puzzle))
}

// The fresh puzzles of every size, oldest first. Those that have marks but no recorded place come
// first. Either an older page saved them, and listed them in this order, or they were drawn on in
// one tab after another had cleared them away.
fn Progress.by_age(self) -> List<Text> {
  @sketches.keys().filter(board => not atlas.has(board) and not @grown.has(board)).sorted() + @grown
}

// The fresh puzzles of this size apart from the latest, oldest first.
pub fn Progress.earlier_fresh(self, species: Species) -> List<Text> {
  // So all that's saved can be opened again.
  claim every board: Text {
    if @sketches.has(board) and is_fresh(board, species) {
      result.has(board) or @fresh.get(species.name) == board
    }
  }

  latest = @fresh.get(species.name)
  @by_age().filter(board => latest != board and is_fresh(board, species))
}

// All the fresh puzzles of this size that the player can choose.
pub fn Progress.listed_fresh(self, species: Species) -> List<Text> {
  var listed = @earlier_fresh(species)
  if @fresh.get(species.name) is some(latest) { listed.push(latest) }
  listed
}

fn is_fresh(board: Str, species: Species) -> Bool {
  not atlas.has(board) and Board.parse(board) is some(it) and shape.fits(it.lung, species.lung())
}

spec fn Progress.lists(self, species: Species, board: Text) -> Bool {
  atlas.boards(species).has(board)
    or @fresh.get(species.name) == board
    or @earlier_fresh(species).has(board)
}

// Returns false if the outline won't do. Otherwise those that are too old for the shelf are
// forgotten, unless they're partway done.
pub fn Progress.add_fresh(edit self, species: Species, board: Str) -> Bool {
  // A puzzle is taken exactly when its outline is legal, and two cells from all that can be chosen.
  claim result
    == (Puzzle.parse(board) is some(added)
      and shape.fits(added.board.lung, species.lung())
      and every other: Text {
        if (old self).lists(species, other) and Board.parse(other) is some(known) {
          shape.moved_cells(added.board.lung, known.lung) >= 2
        }
      })

  // So nobody is given an answer that they already have.
  claim every other: Text {
    if result and (old self).lists(species, other) and Puzzle.parse(other) is some(known) {
      Puzzle.parse(board) is some(added) and not added.shares_answer_with(known)
    }
  }

  claim if result { @fresh.get(species.name) == board } else { identical(self, old self) }
  claim every name: Text {
    name == species.name or @fresh.get(name) == (old @fresh).get(name)
  }

  // Nobody loses a lung that they're partway through, or anything on one that comes with the page.
  claim every other: Text {
    if (old self).is_under_way(other) or atlas.has(other) or not is_fresh(other, species) {
      @sketches.get(other) == (old @sketches).get(other)
        and @finished.has(other) == (old @finished).has(other)
    }
  }

  lung = Puzzle.parse(board)?.board.lung else return false
  listed = atlas.boards(species).list() + @listed_fresh(species)
  if not shape.fits(lung, species.lung()) or not shape.is_apart_from(lung, listed) { return false }

  @make_room(species)
  @grown.push(board)
  @fresh[species.name] = board
  true
}

// Leaves a place on the shelf for one more.
fn Progress.make_room(edit self, species: Species) {
  claim @fresh == old @fresh
  claim every other: Text {
    if (old self).is_under_way(other) or not is_fresh(other, species) {
      @sketches.get(other) == (old @sketches).get(other)
        and @finished.has(other) == (old @finished).has(other)
    }
  }

  listed = @listed_fresh(species).filter(other => is_fresh(other, species))
  too_old = max(listed.size - (shelf_size - 1), 0)
  staying = listed[..too_old].filter(other => @is_under_way(other)) + listed[too_old..]
  @sketches.retain((other, _) => not is_fresh(other, species) or staying.has(other))
  @finished.retain(other => not is_fresh(other, species) or staying.has(other))
  @grown = @grown.filter(other => not is_fresh(other, species)) + staying
}

pub fn Progress.sketch_of(self, board: Board) -> Sketch {
  claim result.is_for(board.lung)

  redraw(board.lung, @sketches.get(board.to_text()) else [])
}

// Each mark is drawn again, so that damaged data can't make a sketch that breaks the rules.
pub fn redraw(lung: Lung, cells: [SavedCell]) -> Sketch {
  claim result.is_for(lung)

  var sketch = Sketch(lung)
  for saved in cells {
    _ = sketch.draw(lung, saved.cell, :right, saved.right)
    _ = sketch.draw(lung, saved.cell, :down, saved.down)
    sketch.set_notes(saved.cell, saved.notes)
  }

  sketch
}
