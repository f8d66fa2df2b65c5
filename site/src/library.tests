import json
import test_tabs { css }
import ./player { visit }
import ./progress { Progress }

with test_tabs

test "each lung keeps its own sketch, and the one that's open is remembered" {
  player = visit()
  player.drag([(3.0, 2.0), (1.0, 2.0)])
  player.switch_to("Human 3")
  expect player.aired() == "1 of 49 cells have air" and player.tab.is_disabled("Undo")
  player.tab.reload()
  expect player.title() == "Human 3"
  player.switch_to("Mouse 1, started")
  expect player.aired() == "3 of 23 cells have air"
}

test "a hint doesn't follow the player to another lung" {
  player = visit()
  player.tab.click("Hint")
  player.switch_to("Mouse 2")
  expect player.tab.count(css(".hint li")) == 0
}

test "a finished lung is counted, even after starting over, and leads to the next" {
  player = visit()
  player.solve_first()
  player.tab.click("Next lung")
  expect player.title() == "Mouse 2" and player.aired() == "1 of 23 cells have air"
  player.switch_to("Mouse 1, finished")
  player.start_over()
  player.open_list()
  expect player.tallies() == [
    "23 cells, 1 of 8 breathing",
    "34 cells, 0 of 8 breathing",
    "49 cells, 0 of 8 breathing",
    "76 cells, 0 of 8 breathing",
  ]
}

test "Next lung opens the list once all of the 32 are finished" {
  player = visit(json.encode(Progress { finished: atlas.all_names[1..].list() }))
  player.solve_first()
  player.tab.click("Next lung")
  expect player.tab.texts(css("dialog h2")) == ["Choose a lung"]
  expect player.tallies() == [23, 34, 49, 76].map(cells => "{cells} cells, 8 of 8 breathing")
  expect player.title() == "Mouse 1"
}
