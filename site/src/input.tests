import random
import test_tabs
import ./helpers { board, mouse_1 }
import ./lung { Side, column_of, neighbor, row_of }
import ./player { visit }
import ./sketch { Refusal, Sketch }
import ./survey { Survey }
import ./wording { problem_text, refusal_text }

with test_tabs

test "after any drag, the page gives its last refusal, or else the first warning" {
  set_time_limit(120s)
  player = visit()
  player.tab.set_frame_rate(4)
  mouse = board(mouse_1)
  var sketch = Sketch(mouse.lung), rng = random.new(each(0..3)), refused_drags = 0
  for _ in 0..10 {
    var cell = mouse.lung.cells[rng.below(mouse.lung.cells.size)]
    var path = [cell].list(), refusal: Refusal? = none

    // The drag starts over a blank border, so that it draws and doesn't rub out.
    for hop in 0..7 {
      sides = Side.all.filter(side => {
        mouse.lung.spans(cell, side) and (hop > 0 or not sketch.is_passage(cell, side))
      })

      side = rng.choice(sides) else break
      if sketch.draw(mouse.lung, cell, side, :passage) is some(reason) { refusal = reason }
      cell = neighbor(cell, side)
      path.push(cell)
    }

    if path.size == 1 { continue }
    player.drag(path.map(it => (F64(column_of(it) - 1), F64(row_of(it) - 1))))
    survey = Survey(mouse, sketch)
    expect player.aired() == "{survey.aired.cells.size} of 23 cells have air"
    if refusal is some(reason) {
      refused_drags += 1
      expect player.trouble() == refusal_text(reason)
    } else {
      expect player.trouble() == (survey.problems.values().first().map(problem_text) else "")
    }
  }

  expect refused_drags > 0
}
