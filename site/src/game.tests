import test_tabs { css, open_tab }
import ./player { Player, first_visit, wall }

with test_tabs

test "passages, walls and notes are still there after a reload" {
  player = first_visit()
  player.drag([(3.0, 2.0), (1.0, 2.0)])
  player.tab.click("Wall")
  player.tap(0.5, 3.0)
  player.tap(1.0, 1.0)
  player.tab.click("Note rank 2")
  player.tab.reload()
  expect player.aired() == "3 of 23 cells have air" and player.color(0.5, 3.2) == wall
  player.tap(1.0, 1.0)
  expect player.tab.texts(css(".note-pad [aria-pressed=true]")) == ["2"]
}

test "an undo is saved too" {
  player = first_visit()
  player.drag([(3.0, 2.0), (1.0, 2.0)])
  player.tab.click("Undo")
  player.tab.reload()
  expect player.aired() == "1 of 23 cells have air"
}

test "two tabs share a lung, and neither can undo the other's work" {
  (first, second) = (first_visit(), first_visit())
  first.drag([(3.0, 2.0), (1.0, 2.0)])
  second.drag([(3.0, 2.0), (4.0, 2.0)])
  expect first.aired() == "4 of 23 cells have air" and second.aired() == "4 of 23 cells have air"
  expect first.tab.is_disabled("Undo") and not second.tab.is_disabled("Undo")
}

test "saved data that makes no sense is a fresh start" {
  player = first_visit()
  player.tab.store(
    :local,
    "airways",
    each("oops", `{"current":"..3../..-.."}`, `{"current":".2."}`),
  )
  player.tab.reload()
  expect player.aired() == "1 of 23 cells have air"
}
