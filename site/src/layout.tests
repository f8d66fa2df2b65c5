// The room that the page gives the lung and the buttons, in windows of every size.
import json
import random
import test_tabs { css }
import ./helpers { board, grown_mice, largest_whale, mouse_1, shaped_puzzle, tough_mouse }
import ./player { Player, canvas, encloses, visit }
import ./progress { Progress }
import ./saved_sketch { SavedCell }
import ./shelf

with test_tabs

test "in a small window, all of Mouse 1 shows, and it can be finished by tapping its borders" {
  set_time_limit(120s)
  (screen, least) = each(((412, 400), 25.0), ((320, 256), 16.0))
  player = visit(screen: screen, has_touch: true)
  expect player.sees_lung() and player.cell_width() >= least
  player.finish(mouse_1)
}

test "with touch, all of Start over can be reached without scrolling sideways" {
  player = visit(screen: each((844, 390), (320, 568), (412, 400), (320, 256)), has_touch: true)
  (panel, button) = (player.tab.bounding_box(css("aside")), player.tab.bounding_box("Start over"))
  expect panel.x <= button.x and button.x + button.width <= panel.x + panel.width
  expect not player.tab.overflows_horizontally(css("html, aside"))
}

// The sizes on each side of README.md's limits and the style sheet's, and others at random.
fn windows() -> List<(Int, Int)> {
  var rng = random.new(1)
  [320, 399, 400, 479, 480, 539, 540, 900, 901].flat_map(width => {
    [256, 339, 340, 399, 400, width - 1, width, 1000].map(height => (width, height))
  }) + List.filled_by(40, _ => (320 + rng.below(700), 256 + rng.below(500)))
}

test "any window from 320 by 256 up shows the whole lung, with cells that are wide enough" {
  set_time_limit(3m)
  player = visit(has_touch: each(false, true))
  for (width, height) in windows() {
    player.tab.resize(width, height)
    least = if width >= 400 and height >= 400 { 25.0 } else { 16.0 }
    expect player.tab.bounding_box(css("main")).height == F64(height)
    expect (width, height, player.sees_lung() and player.cell_width() >= least)
      == (width, height, true)
    expect not player.tab.overflows_horizontally(css("html, main, aside"))
  }
}

// Hovering scrolls to a button, and fails if it's covered even then.
fn expect_in_reach(player: Player, place: Str, buttons: [Text]) {
  expect not player.tab.overflows_horizontally(css("html, main, {place}"))
  for button in buttons {
    player.tab.hover(button)
    expect encloses(player.tab.bounding_box(css(place)), player.tab.bounding_box(button))
  }
}

test "in a small window, the buttons of every screen can be reached without scrolling sideways" {
  set_time_limit(5m)
  player = Player { ..visit(has_touch: each(false, true)), lung: board(largest_whale).lung }
  var work = Progress { current: largest_whale, has_lost_work: true }
  for mouse in grown_mice[..5] { expect shelf.add(edit work, :mouse, mouse) }
  expect shelf.add(edit work, :whale, largest_whale)
  player.tab.store(:local, "airways", json.encode(work))
  player.tab.reload()
  player.tab.set_frame_rate(4)
  player.tab.press("shift+left")
  player.tab.click(css("summary"))
  while not player.tab.is_visible("Draw the passage") { player.tab.press("h") }
  for (width, height) in [(320, 256), (320, 568), (412, 400), (480, 256), (640, 360), (901, 256)] {
    player.tab.resize(width, height)
    expect player.sees_lung()
    expect_in_reach(player, "main > header", [css("#chooser")])
    expect_in_reach(player, "aside", ["Dismiss", "Wall", "Start over", "Draw the passage", "Close"])
    player.open_list()
    expect_in_reach(player, "dialog", [
      css("dialog header button"),
      "Mouse 8",
      "Grow a fresh mouse",
      "Whale 8",
      "Tough",
    ])

    player.pick(css("dialog header button"))
    player.tab.click("Start over")
    expect_in_reach(player, "dialog", ["Clear this lung", "Keep drawing"])
    player.pick("Keep drawing")
  }
}

test "the page fills a square window" {
  player = visit()
  player.tab.resize(800, 800)
  expect player.tab.bounding_box(canvas).width == 800.0
}

test "the lung and the panel span the window without overlapping, on each side of every breakpoint" {
  set_time_limit(120s)
  player = visit()
  for width in [360, 900, 901] {
    for height in [width - 1, width, width + 1] {
      player.tab.resize(width, height)
      (lung, panel) = (player.tab.bounding_box(canvas), player.tab.bounding_box(css("aside")))
      expect lung.x == 0.0 and panel.x + panel.width == F64(width) and not lung.overlaps(panel)
    }
  }
}

test "on a phone, the levels and every listed lung are in reach without scrolling sideways" {
  set_time_limit(120s)
  var work = Progress { current: tough_mouse }
  for mouse in List.filled_by(12, seed => shaped_puzzle(:mouse, seed).board) {
    work.sketches[mouse.to_text()] = [SavedCell { cell: mouse.lung.windpipe, right: :passage }]
  }

  (work.fresh["mouse"], work.fresh["whale"]) = (tough_mouse, largest_whale)
  player = visit(json.encode(work))
  player.tab.resize(390, 700)
  expect player.level_shown() == "Tough" and not player.tab.overflows_horizontally(css("html"))
  player.open_list()
  expect player.choice_count() == 32 + 14 and not player.tab.overflows_horizontally(css("dialog"))
  for label in ["Gentle", "Steady", "Tough"] {
    box = player.tab.bounding_box(label)
    expect box.x >= 0.0 and box.x + box.width <= 390.0 and box.y + box.height <= 700.0
  }

  player.tab.click("Fresh whale")
  expect player.aired() == "1 of 76 cells have air"
}
