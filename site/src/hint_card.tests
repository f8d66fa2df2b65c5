import test_tabs { css }
import ./player { Player, first_visit }

with test_tabs

fn lines(player: Player) -> List<Text> { player.tab.texts(css(".hint li")) }

const gold = (255, 209, 102)

test "a hint points at a border, and draws it when it's asked to" {
  player = first_visit()
  player.tab.click("Hint")
  expect lines(player) == [
    "A needs a route to the windpipe that's rank 3 or more all the way. Its other sides lead only to the shaded cells, so its air comes from B.",
  ]
  expect player.color(2.55, 2.0) == gold
  player.tab.click("Draw the passage")
  expect player.aired() == "2 of 23 cells have air" and lines(player).is_empty()
  player.tab.click("Undo")
  expect player.aired() == "1 of 23 cells have air" and lines(player).is_empty()
}

test "a long hint comes a line at a time, and goes when the player draws" {
  player = first_visit()
  for _ in 0..40 {
    if not player.tab.is_visible("Go on") { player.tab.press("h") }
  }

  expect lines(player).size == 1
  player.tab.click("Go on")
  expect lines(player).size == 2
  player.tap(0.5, 4.0)
  expect lines(player).is_empty() and player.tab.is_visible("Hint")
}

test "a hint finds a mistake first, and offers to rub it out" {
  player = first_visit()
  player.drag([(3.0, 2.0), (2.0, 2.0), (2.0, 3.0)])
  player.tab.click("Hint")
  expect lines(player) == ["The passage between A and B is a mistake."]
  player.tab.click("Close")
  expect lines(player).is_empty() and player.aired() == "3 of 23 cells have air"
  player.tab.click("Hint")
  player.tab.click("Rub it out")
  expect player.aired() == "2 of 23 cells have air"
}

test "the cells that a hint calls shaded are striped, and no others" {
  player = first_visit()
  plain = player.color(5.0, 4.0)
  player.tab.click("Hint")

  // A route of rank 3 can't pass the two 1s, so it can't reach the bottom corner.
  expect player.color(1.0, 1.0) != plain
  expect player.color(0.0, 4.0) == plain and player.color(5.0, 4.0) == plain
}
