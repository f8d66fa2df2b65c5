// What an older page saved still opens.
import test_tabs { becomes_true, css }
import ./helpers { older_mouse }
import ./player { visit }

with test_tabs

// The page wrote this before it could tell of damage. Its fresh mouse has Mouse 1's answer.
const older_save: [u8] = embed "older_save.json"

test "all that an older page saved carries over, with no word of damage" {
  player = visit(older_save.utf8_lossy())
  expect player.title() == "Fox 1" and not player.is_told_of_damage()
  player.tap(2.0, 2.0)
  expect player.described()
    == "Row 3, column 3. A passage right. A wall left. Rank 1 so far. Noted 2."
  player.open_list()
  expect player.tallies()[0] == "23 cells, 1 of 8 breathing"
  player.pick("Fresh mouse, started")
  expect player.aired() == "2 of 23 cells have air"
}

test "an older page's fresh mouse is listed as Gentle, and keeps its passage when the next is grown" {
  set_time_limit(120s)
  player = visit(
    `{"current":"","sketches":{"NAME":[{"cell":51,"right":"passage","down":"blank","notes":[]}]},"finished":[],"fresh":{"mouse":"NAME"},"has_lost_work":false}`.replace(
      "NAME",
      older_mouse,
    )
  )

  expect player.tab.count(css("[role=alert]")) == 0
  player.open_list()
  expect player.tab.is_visible("Fresh mouse, started")
  expect becomes_true(5s, () => player.tab.texts(css("#level-of-fresh-mouse")) == ["Gentle"])
  player.tab.click("Tough")
  player.pick("Close")
  _ = player.grow("mouse")
  expect player.level_shown() == "Tough"
  player.switch_to("Earlier mouse 1, started")
  expect player.aired() == "2 of 23 cells have air" and player.level_shown() == "Gentle"
}
