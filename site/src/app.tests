import test_tabs { css, role, wait }
import ./helpers { at }
import ./player {
  bare_border, canvas, hollow_clue, loose_passage, rank_one, rank_three, rank_two, troubled_cell,
  visit, wall,
}
import ./saved_sketch { SavedCell }

with test_tabs

test "the first game in README.md goes as it says" {
  player = visit()
  expect player.title() == "Mouse 1"
  player.drag([(3.0, 2.0), (2.0, 2.0)])
  expect player.aired() == "2 of 23 cells have air"
  player.drag([(3.0, 2.0), (5.0, 2.0)])
  expect player.aired() == "4 of 23 cells have air"
  player.tap(4.0, 2.5)
  expect player.trouble() == "The branches beyond a 1 already make rank 2."
  player.tab.click("Hint")
  expect player.tab.texts(css(".hint li")) == ["The passage between A and B is a mistake."]
  player.tab.click("Rub it out")
  expect player.trouble() == "" and player.aired() == "4 of 23 cells have air"
}

test "dragging from the windpipe draws a passage, and air follows it" {
  player = visit()
  expect player.aired() == "1 of 23 cells have air" and player.color(1.5, 2.0) == bare_border
  player.drag([(3.0, 2.0), (1.0, 2.0)])
  expect player.aired() == "3 of 23 cells have air" and player.color(1.5, 2.0) == rank_one
}

test "a passage takes the color of its rank, and a loose one has no air" {
  player = visit()
  player.drag([(2.0, 1.0), (2.0, 3.0)])
  expect player.aired() == "1 of 23 cells have air" and player.color(2.0, 1.5) == loose_passage
  player.drag([(3.0, 2.0), (2.0, 2.0)])
  expect player.color(2.5, 2.0) == rank_two and player.color(2.0, 1.5) == rank_one
}

test "a drag that starts along a passage rubs out, and draws nothing" {
  player = visit()
  player.drag([(3.0, 2.0), (1.0, 2.0)])
  player.drag([(2.0, 2.0), (0.0, 2.0)])
  expect player.aired() == "2 of 23 cells have air" and player.color(0.5, 2.0) == bare_border
}

test "a tap on a border makes the tool's mark, and another takes it away" {
  player = visit()
  player.tap(2.5, 2.0)
  expect player.aired() == "2 of 23 cells have air"
  player.tab.click("Wall")
  player.tap(1.5, 2.0)
  expect player.color(1.5, 2.2) == wall
  player.tap(1.5, 2.0)
  expect player.color(1.5, 2.2) == bare_border
}

test "the right button makes a wall without changing the tool" {
  player = visit()
  player.point_at(1.5, 2.0)
  player.tab.right_click(canvas)
  expect player.color(1.5, 2.2) == wall
    and player.tab.attribute("Passage", "aria-pressed") == "true"
}

test "a loop and a three-way split are refused, with the reason" {
  player = visit()
  player.drag([(1.0, 1.0), (2.0, 1.0), (2.0, 2.0), (1.0, 2.0), (1.0, 1.0)])
  expect player.trouble().starts_with("That would close a loop")
  expect player.color(1.0, 1.5) == bare_border
  player.tap(2.5, 2.0)
  expect player.trouble() == ""
  player.tap(2.0, 2.5)
  expect player.trouble() == "A passage can't split more than two ways."
}

test "a clue that's been broken is pointed out until it's mended" {
  player = visit()
  player.drag([(3.0, 2.0), (5.0, 2.0)])
  player.tap(4.0, 2.5)
  expect player.trouble() == "The branches beyond a 1 already make rank 2."
  expect player.color(4.19, 2.0) == (235, 40, 50)
  player.tab.click("Undo")
  expect player.trouble() == "" and player.color(4.19, 2.0) == rank_one
}

test "a whole drag is one step to undo, and so is starting over" {
  player = visit()
  expect player.tab.is_disabled("Undo") and player.tab.is_disabled("Start over")
  player.drag([(3.0, 2.0), (0.0, 2.0)])
  player.start_over()
  expect player.aired() == "1 of 23 cells have air"
  player.tab.click("Undo")
  expect player.aired() == "4 of 23 cells have air"
  player.tab.click("Undo")
  expect player.aired() == "1 of 23 cells have air" and player.tab.is_disabled("Undo")
  player.tab.click("Redo")
  expect player.aired() == "4 of 23 cells have air"
}

test "a touch that's interrupted leaves nothing, and a second finger draws nothing" {
  player = visit()
  (start, left, right) = (player.pixel(3.0, 2.0), player.pixel(1.0, 2.0), player.pixel(6.0, 2.0))
  player.tab.finger_down(canvas, start.x, start.y)
  player.tab.finger_move(canvas, left.x, left.y)
  player.tab.finger_down(canvas, start.x, start.y, finger: 2)
  player.tab.finger_move(canvas, right.x, right.y, finger: 2)
  expect player.aired() == "3 of 23 cells have air"
  player.tab.cancel_touch()
  expect player.aired() == "1 of 23 cells have air" and player.tab.is_disabled("Undo")
}

test "clicking and typing at random breaks nothing" {
  set_time_limit(120s)
  player = visit()
  player.tab.set_frame_rate(4)
  player.tab.run_random_steps(60)
}

test "a clue is hollow until the passages make it true" {
  player = visit()
  player.drag([(3.0, 2.0), (0.0, 2.0)])
  expect player.color(0.19, 2.0) == rank_one and player.color(2.19, 2.0) == hollow_clue
  player.drag([(2.0, 2.0), (2.0, 0.0)])
  player.tap(1.5, 1.0)
  player.tap(1.0, 2.5)
  expect player.color(2.19, 2.0) == rank_three and player.color(2.5, 2.0) == rank_three
}

test "a button that's only an icon says what it does" {
  player = visit()
  player.tap(2.5, 2.0)
  player.tab.hover("Start over")
  wait(1s)
  expect player.tab.texts(role(:tooltip)) == ["Start over"]
}

test "a shaky tap on a cell chooses it, and doesn't wall off its passage" {
  player = visit()
  player.drag([(3.0, 2.0), (1.0, 2.0)])
  player.tab.click("Wall")
  player.drag([(1.1, 1.99), (1.1, 2.1)])
  expect player.aired() == "3 of 23 cells have air" and player.tab.is_enabled("Note rank 2")
}

test "a drag that goes on past a refused passage still says why it left a gap" {
  player = visit()
  player.drag([(1.0, 2.0), (1.0, 3.0), (2.0, 3.0), (2.0, 2.0), (1.0, 2.0), (0.0, 2.0)])
  expect player.color(1.5, 2.0) == bare_border and player.color(0.5, 2.0) == loose_passage
  expect player.trouble().starts_with("That would close a loop")
}

test "a refusal gives way to the standing warning at the next step, even a note" {
  player = visit()
  player.drag([(3.0, 2.0), (5.0, 2.0)])
  player.tap(4.0, 2.5)
  player.tap(4.0, 1.5)
  expect player.trouble() == "A passage can't split more than two ways."
  player.tab.press("left")
  player.tab.press("2")
  expect player.trouble() == "The branches beyond a 1 already make rank 2."
}

test "a drag along the lines makes walls, which mark the cells that they cut off, and is one step" {
  player = visit()
  player.tab.click("Wall")
  player.drag([(-0.5, 3.5), (1.5, 3.5)])
  expect player.saved_work().sketches.values()
    == [[SavedCell { cell: at(0, 3), down: :wall }, SavedCell { cell: at(1, 3), down: :wall }]]
  for column in [0.0, 1.0] {
    expect player.color(column, 3.5) == wall and player.color(column, 4.0) == troubled_cell
  }

  player.tab.click("Undo")
  for column in [0.0, 1.0] {
    expect player.color(column, 3.5) == bare_border and player.color(column, 4.0) != troubled_cell
  }

  expect player.tab.is_disabled("Undo")
}

test "a wall that leaves a fork no way to split is pointed out" {
  player = visit()
  player.switch_to("Mouse 2")
  player.tab.click("Wall")
  player.tap(1.5, 1.0)
  expect player.trouble() == "A fork has no way left to split in two."
}
