import test_tabs { css }
import ./helpers { gentle_mouse, steady_fox, tough_mouse }
import ./player { loose_passage, opened_at, visit, wall }

with test_tabs

test "passages, walls and notes are still there after a reload" {
  player = visit()
  player.drag([(3.0, 2.0), (1.0, 2.0)])
  player.tab.click("Wall")
  player.tap(0.5, 3.0)
  player.tap(1.0, 1.0)
  player.tab.click("Note rank 2")
  player.tab.reload()
  expect player.aired() == "3 of 23 cells have air" and player.color(0.5, 3.2) == wall
  player.tap(1.0, 1.0)
  expect player.tab.texts(css(".note-pad [aria-pressed=true]")) == ["2"]
}

test "an undo is saved too" {
  player = visit()
  player.drag([(3.0, 2.0), (1.0, 2.0)])
  player.tab.click("Undo")
  player.tab.reload()
  expect player.aired() == "1 of 23 cells have air"
}

test "a passage, a wall and a note are saved as just this text" {
  player = visit()
  player.tap(2.5, 2.0)
  player.tab.click("Wall")
  player.tap(1.5, 2.0)
  player.tap(1.0, 1.0)
  player.tab.click("Note rank 2")
  expect player.saved_text()
    == `{"current":"","sketches":{"--.-.--/-..-1.-/1.3.11./.1.-..1/..---..":[{"cell":34,"right":"blank","down":"blank","notes":[2]},{"cell":50,"right":"wall","down":"blank","notes":[]},{"cell":51,"right":"passage","down":"blank","notes":[]}]},"grown":[],"finished":[],"fresh":{},"has_lost_work":false}`
}

test "two tabs share a lung, and neither can undo the other's work" {
  (first, second) = (visit(), visit())
  first.drag([(3.0, 2.0), (1.0, 2.0)])
  second.drag([(3.0, 2.0), (4.0, 2.0)])
  expect first.aired() == "4 of 23 cells have air" and second.aired() == "4 of 23 cells have air"
  expect first.tab.is_disabled("Undo") and not second.tab.is_disabled("Undo")
}

test "a step that's saved just after a write that the tab hadn't heard of stays on the screen" {
  player = visit()
  player.tab.press("shift+left")
  player.tab.press("shift+left")
  player.tab.press("ctrl+z")
  unheard = each(player.saved_text() + " ", "oops")
  (key, aired) = each(("shift+up", 2), ("ctrl+z", 1), ("ctrl+shift+z", 3))
  player.tab.store(:local, "airways", unheard, is_heard: false)
  player.tab.press(key)
  (shown, above) = (player.aired(), player.color(1.0, 1.5))
  expect shown == "{aired} of 23 cells have air"
  expect (above == loose_passage) == (key == "shift+up")
  player.tab.reload()
  expect player.aired() == shown and player.color(1.0, 1.5) == above
}

test "a saved lung with an outline of its own opens at its level, and can be drawn to the end" {
  set_time_limit(120s)
  (name, size, level, ending) = each(
    (tough_mouse, "mouse", "Tough", "23 cells, from 9 tips to a windpipe of rank 3."),
    (gentle_mouse, "mouse", "Gentle", "23 cells, from 10 tips to a windpipe of rank 3."),
    (steady_fox, "fox", "Steady", "34 cells, from 11 tips to a windpipe of rank 4."),
  )

  text = `{"current":"NAME","fresh":{"SIZE":"NAME"}}`.replace("NAME", name).replace("SIZE", size)
  player = visit(text)
  expect player.title() == "Fresh {size}" and player.level_shown() == level
  player.finish(name)
  player.tab.reload()
  expect player.tab.texts(css(".finish p")) == ["One tree fills all {ending}"]
  expect player.level_shown() == level and not player.is_told_of_damage()
}

test "two tabs share a lung that has cells outside the usual outline" {
  first = visit(opened_at(tough_mouse))
  second = visit()
  first.drag([(3.0, 2.0), (0.0, 2.0), (0.0, 1.0)])
  for key in ["shift+right", "shift+right", "shift+up", "shift+up"] { second.tab.press(key) }
  first.tab.reload()
  expect first.aired() == "9 of 23 cells have air" and second.aired() == first.aired()
  expect not first.is_told_of_damage()
}
