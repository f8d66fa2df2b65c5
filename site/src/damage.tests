// What the player sees when the saved text is damaged. salvage.tests has the reading of it.
import json
import test_tabs
import ./atlas
import ./helpers { at, mouse_1, tough_mouse }
import ./player { visit }
import ./progress { Progress }
import ./puzzle { Puzzle }
import ./saved_sketch { SavedCell }

with test_tabs

test "a first visit has no word of damage" { expect not visit().is_told_of_damage() }

test "saved data that makes no sense is a fresh start" {
  player = visit()
  player.tab.store(
    :local,
    "airways",
    each("oops", `{"current":"..3../..-.."}`, `{"current":".2."}`),
  )
  player.tab.reload()
  expect player.aired() == "1 of 23 cells have air"
}

test "text that can't be read at all is a fresh start, which is told until it's dismissed" {
  player = visit("oops")
  expect player.title() == "Mouse 1" and player.aired() == "1 of 23 cells have air"
  expect player.is_told_of_damage() and player.tab.stored(:local, "airways.unread") == "oops"
  player.tap(2.5, 2.0)
  player.tab.reload()
  expect player.aired() == "2 of 23 cells have air" and player.is_told_of_damage()
  player.tab.click("Dismiss")
  expect not player.is_told_of_damage()
}

test "a damaged mark costs only its own lung's drawing, and the page says so once" {
  player = visit()
  player.solve_first()
  for label in ["Fox 1", "Whale 1"] {
    player.switch_to(label)
    player.tab.press("shift+left")
  }

  text = player.saved_text()
  (others, some(whale)) = text.cut_text("\"{atlas.names(:whale)[0]}\":") else panic("it's saved")
  damaged = text.replace(whale, whale.replace("passage", "pasage"))
  expect damaged.starts_with(others) and damaged.size == text.size - 1
  player.tab.store(:local, "airways", damaged, is_heard: false)
  player.tab.reload()
  expect player.title() == "Whale 1" and player.aired() == "1 of 76 cells have air"
  expect player.is_told_of_damage() and player.tab.stored(:local, "airways.unread") == damaged
  player.switch_to("Mouse 1, finished")
  expect player.aired() == "23 of 23 cells have air"
  player.switch_to("Fox 1, started")
  expect player.aired() == "2 of 34 cells have air"

  player.tab.click("Dismiss")
  player.switch_to("Whale 1")
  player.tab.press("escape")
  player.tab.press("shift+right")
  player.tab.reload()
  expect player.aired() == "2 of 76 cells have air" and not player.is_told_of_damage()
  expect player.tab.stored(:local, "airways.unread") == damaged
}

test "damage that's dismissed in one tab isn't told again, but new damage is, and both are kept" {
  (first, second) = (visit("oops"), visit())
  expect second.is_told_of_damage()
  first.tab.click("Dismiss")
  first.tab.reload()
  expect not first.is_told_of_damage() and not second.is_told_of_damage()
  first.tab.store(:local, "airways", "again")
  expect first.is_told_of_damage() and first.tab.stored(:local, "airways.unread") == "oops"
  expect first.tab.stored(:local, "airways.unread.2") == "again"
  expect first.tab.stored(:local, "airways.unread.3") is none
}

test "a tab that saves over damage that it hasn't heard of keeps the other lungs, and a copy" {
  player = visit()
  player.tap(2.5, 2.0)
  player.switch_to("Mouse 2")
  damaged = player.saved_text().replace(`"finished"`, `finished`)
  player.tab.store(:local, "airways", damaged, is_heard: false)
  player.tap(2.5, 2.0)
  expect player.is_told_of_damage() and player.tab.stored(:local, "airways.unread") == damaged
  player.switch_to("Mouse 1, started")
  expect player.aired() == "2 of 23 cells have air"
}

test "a saved lung that breaks a rule of shape is damage, which costs only its own work" {
  too_small = "--.-.--/-2Y-..-/..Y.3../2Y.-2.1/..----."
  expect Puzzle.parse(too_small) is not none
  var work = Progress {}
  for name in [atlas.names(:fox)[0], tough_mouse, too_small] {
    work.sketches[name] = [SavedCell { cell: at(2, 2), right: :passage }]
  }

  player = visit(json.encode(work))
  expect player.is_told_of_damage()
  player.switch_to("Fox 1, started")
  expect player.aired() == "2 of 34 cells have air"
  player.open_list()
  expect player.choice_count() == 33
  player.pick("Earlier mouse 1, started")
  expect player.aired() == "2 of 23 cells have air" and player.level_shown() == "Tough"
}

test "lungs that breathe still count when the record of them is damaged, even after Start over" {
  set_time_limit(120s)
  player = visit()
  for name in atlas.names(:mouse)[..3] {
    player.finish(name)
    player.tab.click("Next lung")
  }

  damaged = player.saved_text().replace(`"finished"`, `"finishel"`)
  player.tab.store(:local, "airways", damaged, is_heard: false)
  player.tab.reload()
  expect player.is_told_of_damage() and player.tab.stored(:local, "airways.unread") == damaged
  player.open_list()
  expect player.tallies()[0] == "23 cells, 3 of 8 breathing"
  expect [1, 2, 3].all(number => player.tab.is_visible("Mouse {number}, finished"))
  player.pick("Mouse 1, finished")
  player.tab.click("Next lung")
  expect player.title() == "Mouse 4"
  player.switch_to("Mouse 2, finished")
  player.start_over()
  player.tab.reload()
  expect player.aired() == "1 of 23 cells have air"
  player.open_list()
  expect player.tallies()[0] == "23 cells, 3 of 8 breathing"
}

test "when the text is cut short before the record, a whole drawing counts and a part doesn't" {
  set_time_limit(120s)
  player = visit()
  player.finish(mouse_1)
  player.tab.click("Next lung")
  player.tap(2.5, 2.0)
  player.tab.store(:local, "airways", player.saved_text().cut_text(`"finished"`).0, is_heard: false)
  player.tab.reload()
  player.open_list()
  expect player.tallies()[0] == "23 cells, 1 of 8 breathing"
  expect player.tab.is_visible("Mouse 2, started")
  player.pick("Mouse 1, finished")
  player.tab.click("Next lung")
  expect player.title() == "Mouse 2" and player.aired() == "2 of 23 cells have air"
}
