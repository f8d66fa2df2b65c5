import json
import test_tabs { css, wait }
import ./helpers { largest_whale, puzzle_from, solved }
import ./player { Player, canvas, visit }
import ./progress { Progress }

with test_tabs

// Whether the lung has swollen over a place just below its resting edge.
fn is_swollen(player: Player) -> Bool {
  pixel = player.pixel(0.5, 4.95)
  player.tab.color_at(canvas, pixel.x, pixel.y).a == 255
}

test "the last passage finishes the lung, which then breathes in and out" {
  player = visit()
  player.draw_all_but_the_last()
  expect player.aired() == "22 of 23 cells have air" and not player.is_finished()
  player.tap(1.5, 3.0)
  expect player.tab.texts(css(".finish p"))
    == ["One tree fills all 23 cells, from 5 tips to a windpipe of rank 3."]
  player.tab.set_frame_rate(20)
  wait(2500ms)
  expect is_swollen(player)
  wait(2500ms)
  expect not is_swollen(player)
}

test "a finished lung takes no more marks, and keeps still if motion is unwelcome" {
  player = visit()
  player.tab.set_reduced_motion(true)
  player.solve_first()
  player.tap(1.5, 3.0)
  wait(2500ms)
  expect player.aired() == "23 of 23 cells have air" and not is_swollen(player)
  player.tab.click("Undo")
  expect player.aired() == "22 of 23 cells have air" and not player.is_finished()
}

test "a tree that reaches every cell but breaks a clue doesn't finish" {
  player = visit()
  player.draw_all_but_the_last()
  player.tap(2.0, 2.5)
  expect player.trouble() == "A passage can't split more than two ways."
  player.tap(1.5, 1.0)
  player.tap(1.0, 1.5)
  expect player.trouble() == "A passage can't split more than two ways."
  player.tap(1.5, 3.0)
  player.tap(1.0, 2.5)
  player.tap(0.5, 3.0)
  player.tap(1.0, 1.5)
  expect player.aired() == "23 of 23 cells have air" and not player.is_finished()
  expect player.trouble() != ""
}

test "a drag that's refused on its way to finishing the lung leaves no complaint" {
  player = visit()
  player.draw_all_but_the_last()
  player.hold_through([(2.0, 2.0), (2.0, 3.0)])
  expect player.trouble() == "A passage can't split more than two ways."
  player.point_at(1.0, 3.0)
  player.tab.pointer_up()
  expect player.is_finished() and player.trouble() == ""
}

test "on a phone, the largest whale stays within the picture at the height of its breath" {
  set_time_limit(120s)
  whale = puzzle_from(largest_whale)
  var work = Progress { current: largest_whale }
  work.keep(whale.board, solved(whale), true)
  player = visit(json.encode(work))

  // The picture's width is the limit on a tall screen, and its height on a short one.
  player.tab.resize(390, each(844, 600))
  player.tab.set_frame_rate(20)
  wait(2500ms)
  box = player.tab.bounding_box(canvas)
  for (column, row) in [(0.0, 6.0), (12.0, 9.0), (11.0, 10.0)] {
    middle = player.pixel(column, row)
    expect player.tab.color_at(canvas, middle.x, middle.y).a == 255
  }

  // The lung has swollen past its resting edge, and yet it meets no edge of the picture.
  swollen = player.pixel(11.0, 10.95)
  expect player.tab.color_at(canvas, swollen.x, swollen.y).a == 255
  for step in 0..60 {
    (x, y) = (box.width * F64(step) / 60.0, box.height * F64(step) / 60.0)
    for (edge_x, edge_y) in [(x, 0.0), (x, box.height - 1.0), (0.0, y), (box.width - 1.0, y)] {
      expect player.tab.color_at(canvas, edge_x, edge_y).a < 255
    }
  }
}
