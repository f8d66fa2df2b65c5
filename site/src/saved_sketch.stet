// The saved form of a drawing, which is a list of the cells that have a mark or a note.
import json { Json }
import ./clues { ClueRank }
import ./lung { Cell, Lung }
import ./sketch { Mark, Sketch }

// One cell's share of a sketch.
pub data SavedCell {
  cell: Cell,
  right: Mark = :blank,
  down: Mark = :blank,
  notes: List<ClueRank> = [],
}

pub SavedCell is Json

pub fn marked_cells(lung: Lung, sketch: Sketch) -> List<SavedCell> {
  cells = lung.cells.map(cell => SavedCell {
    cell,
    right: sketch.mark(cell, :right),
    down: sketch.mark(cell, :down),
    notes: sketch.noted_ranks(cell),
  })

  cells.filter(saved => saved != SavedCell { cell: saved.cell })
}

// Each mark is drawn again, so that damaged data can't make a sketch that breaks the rules.
pub fn redraw(lung: Lung, cells: [SavedCell]) -> Sketch {
  claim result.is_for(lung)

  var sketch = Sketch(lung)
  for saved in cells {
    _ = sketch.draw(lung, saved.cell, :right, saved.right)
    _ = sketch.draw(lung, saved.cell, :down, saved.down)
    sketch.set_notes(saved.cell, saved.notes)
  }

  sketch
}
