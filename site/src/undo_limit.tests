// This has a file to itself, since its 2,000 presses take the browser about three minutes.
import test_tabs
import ./player { visit, wall }

with test_tabs

test "Undo goes back 1,000 steps, and no further" {
  set_time_limit(10m)
  player = visit()
  player.tab.press("w")
  for _ in 0..1001 { player.tab.press("shift+left") }
  for _ in 0..999 { player.tab.press("ctrl+z") }
  expect player.tab.is_enabled("Undo")
  player.tab.click("Undo")
  expect player.tab.is_disabled("Undo") and player.color(2.5, 2.2) == wall
}
