import test_tabs { css }
import ./keys
import ./player { visit }

with test_tabs

test "Start over asks first, and Escape or Enter keeps the drawing" {
  player = visit()
  player.draw_all_but_the_last()
  before = player.saved_text()
  player.tab.click("Start over")
  expect player.aired() == "22 of 23 cells have air"
  expect player.tab.texts(css("dialog button")).sorted() == ["Clear this lung", "Keep drawing"]
  expect player.tab.is_focused("Keep drawing")
  player.tab.press("shift+left")
  player.tab.press("escape")
  expect not player.has_dialog() and player.aired() == "22 of 23 cells have air"
  player.tab.reload()
  expect player.aired() == "22 of 23 cells have air" and player.saved_text() == before

  player.tab.click("Start over")
  expect player.has_dialog()
  player.tab.press("enter")
  expect not player.has_dialog() and player.aired() == "22 of 23 cells have air"
  expect player.saved_text() == before
}

test "a finished lung that's cleared stays counted, and one Undo brings it back" {
  player = visit()
  player.solve_first()
  player.start_over()
  expect player.aired() == "1 of 23 cells have air"
  player.open_list()
  expect player.tallies()[0] == "23 cells, 1 of 8 breathing"
  player.pick("Close")
  player.tab.click("Undo")
  expect player.aired() == "23 of 23 cells have air" and player.is_finished()
}

test "no key does anything to the lung while the question is open, wherever the focus is" {
  player = visit()
  for key in ["shift+left", "shift+left", "ctrl+z"] { player.tab.press(key) }
  before = (player.saved_text(), player.tab.screen())
  for command in keys.commands {
    if command.id is :deselect { continue }
    player.tab.click("Start over")
    key = command.keys.replace("mod", "ctrl")
    player.tab.press(key)
    player.tab.click(css("dialog h2"))
    player.tab.press(key)
    player.pick("Keep drawing")
    expect (player.saved_text(), player.tab.screen()) == before
  }
}

test "the keys work again once the lung is cleared" {
  player = visit()
  player.tab.press("shift+left")
  player.start_over()
  player.tab.press("ctrl+z")
  expect player.aired() == "2 of 23 cells have air"
}
