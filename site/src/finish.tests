import test_tabs { css, wait }
import ./player { Player, canvas, first_visit }

with test_tabs

// Whether the lung has swollen over a place just below its resting edge.
fn is_swollen(player: Player) -> Bool {
  pixel = player.pixel(0.5, 4.95)
  player.tab.color_at(canvas, pixel.x, pixel.y).a == 255
}

test "the last passage finishes the lung, which then breathes in and out" {
  player = first_visit()
  player.draw_all_but_the_last()
  expect player.aired() == "22 of 23 cells have air" and player.tab.count(css(".finish")) == 0
  player.tap(1.5, 3.0)
  expect player.tab.texts(css(".finish p"))
    == ["One tree fills all 23 cells, from 5 tips to a windpipe of rank 3."]
  player.tab.set_frame_rate(20)
  wait(2500ms)
  expect is_swollen(player)
  wait(2500ms)
  expect not is_swollen(player)
}

test "a finished lung takes no more marks, and keeps still if motion is unwelcome" {
  player = first_visit()
  player.tab.set_reduced_motion(true)
  player.solve_first()
  player.tap(1.5, 3.0)
  wait(2500ms)
  expect player.aired() == "23 of 23 cells have air" and not is_swollen(player)
  player.tab.click("Undo")
  expect player.aired() == "22 of 23 cells have air" and player.tab.count(css(".finish")) == 0
}

test "a tree that reaches every cell but breaks a clue doesn't finish" {
  player = first_visit()
  player.draw_all_but_the_last()
  player.tap(2.0, 2.5)
  expect player.trouble() == "A passage can't split more than two ways."
  player.tap(1.5, 1.0)
  player.tap(1.0, 1.5)
  expect player.trouble() == "A passage can't split more than two ways."
  player.tap(1.5, 3.0)
  player.tap(1.0, 2.5)
  player.tap(0.5, 3.0)
  player.tap(1.0, 1.5)
  expect player.aired() == "23 of 23 cells have air" and player.tab.count(css(".finish")) == 0
  expect player.trouble() != ""
}

test "a drag that's refused on its way to finishing the lung leaves no complaint" {
  player = first_visit()
  player.draw_all_but_the_last()
  player.hold_through([(2.0, 2.0), (2.0, 3.0)])
  expect player.trouble() == "A passage can't split more than two ways."
  player.point_at(1.0, 3.0)
  player.tab.pointer_up()
  expect player.tab.count(css(".finish")) == 1 and player.trouble() == ""
}
