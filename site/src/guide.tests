import test_tabs { css }
import ./airway { rank_from }
import ./player { canvas, visit }

with test_tabs

test "the figures follow the rule that they explain" {
  player = visit()
  expect player.tab.texts(css("figure text")) == ["2", "1", "1", "2", "2", "1"]
  expect rank_from(1, 1, 0, 0) == 2 and rank_from(2, 1, 0, 0) == 2
}

test "on a phone, the lung and a hint's newest line are in sight together" {
  player = visit()
  player.tab.resize(360, 640)
  for _ in 0..23 { player.tab.press("h") }
  player.tab.press("escape")
  expect not player.tab.overflows_horizontally(css("html"))
  expect not player.tab.overflows_horizontally(css("aside"))

  player.tab.click("Hint")
  while player.tab.is_visible("Go on") { player.tab.click("Go on") }
  lung = player.tab.bounding_box(canvas)
  line = player.tab.bounding_box(css(".hint li[aria-current=true]"))
  expect lung.y >= 0.0 and lung.y + lung.height <= line.y and line.y + line.height <= 641.0
}

test "the page fills a square window" {
  player = visit()
  player.tab.resize(800, 800)
  expect player.tab.bounding_box(canvas).width == 800.0
}

test "the lung and the panel span the window without overlapping, on each side of every breakpoint" {
  set_time_limit(120s)
  player = visit()
  for width in [360, 900, 901] {
    for height in [width - 1, width, width + 1] {
      player.tab.resize(width, height)
      (lung, panel) = (player.tab.bounding_box(canvas), player.tab.bounding_box(css("aside")))
      expect lung.x == 0.0 and panel.x + panel.width == F64(width) and not lung.overlaps(panel)
    }
  }
}
