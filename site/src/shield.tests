// What becomes of a click that was aimed at a dialog, and arrives after the dialog has gone.
import test_tabs { becomes_true, css, wait }
import ./atlas
import ./geometry { Point }
import ./helpers { board }
import ./lung { column_of, row_of }
import ./player { Player, visit }

with test_tabs

fn press_twice(player: Player, target: Str, by_touch: Bool) {
  if not by_touch { return player.tab.double_click(target) }
  point = player.middle_of(target)
  for _ in 0..2 { player.press_at(point, true) }
}

test "each of the 32 opens blank from a double click or a double tap" {
  set_time_limit(3m)
  by_touch = each(false, true)
  player = if by_touch { visit(screen: (390, 844), has_touch: true) } else { visit() }
  player.tab.set_frame_rate(4)
  for label in atlas.entries.map(entry => entry.title()) {
    player.open_list()
    press_twice(player, css(".choice[aria-label=\"{label}\"]"), by_touch)
    wait(1s)
    expect player.title() == label and player.saved_work().sketches.is_empty()
    expect player.tab.is_disabled("Undo") and player.described() == ""
    expect not player.has_dialog() and not player.is_hinting()
  }

  player.tab.reload()
  player.open_list()
  expect player.choice_count() == 32 and player.tab.count(css(".choice.started")) == 0
}

test "a double click on Keep drawing adds nothing, and a tap a second later draws" {
  player = visit()
  player.tap(2.5, 2.0)
  before = player.saved_work()
  player.tab.click("Start over")
  player.tab.double_click("Keep drawing")
  expect player.saved_work() == before and player.aired() == "2 of 23 cells have air"
  wait(1s)
  player.tap(3.5, 2.0)
  expect player.aired() == "3 of 23 cells have air"
}

type Closing = lung | cross | outside | escape | sprout | keep_drawing | clear

fn close_dialog(player: Player, closing: Closing, by_touch: Bool) {
  if closing is :keep_drawing | :clear {
    player.tab.click("Start over")
  } else {
    player.open_list()
  }

  match closing {
    :lung => player.press_at(player.middle_of("Mouse 1, started"), by_touch)
    :cross => player.press_at(player.middle_of(css("dialog [aria-label=Close]")), by_touch)
    :outside => player.press_at(Point { x: 3.0, y: 3.0 }, by_touch)
    :escape => player.tab.press("escape")
    :sprout => player.press_at(player.middle_of("Grow a fresh mouse"), by_touch)
    :keep_drawing => player.press_at(player.middle_of("Keep drawing"), by_touch)
    :clear => player.press_at(player.middle_of("Clear this lung"), by_touch)
  }

  expect becomes_true(5s, () => not player.has_dialog())
}

// Undo, Redo, the notes and "Draw the passage" can all change the drawing, as the lung can.
test "however a dialog closes, a press anywhere does nothing for half a second, and works after one" {
  set_time_limit(3m)
  (closing, by_touch) = (Closing.all[each(0..7)], each(false, true))
  player = if by_touch { visit(screen: (390, 844), has_touch: true) } else { visit() }
  player.tab.set_frame_rate(60)
  for key in ["shift+left", "shift+left", "shift+left", "ctrl+z", "right", "h"] {
    player.tab.press(key)
  }

  close_dialog(player, closing, by_touch)
  before = (player.saved_text(), player.tab.screen())
  targets = player.tab.bounding_boxes(css("#lung, #chooser, aside button"))
  page = player.tab.bounding_box(css("main"))
  for delay in [0ms, 500ms] {
    wait(delay)
    for box in targets.filter(box => box.y + box.height <= page.height) {
      player.press_at(Point { x: box.x + box.width / 2.0, y: box.y + box.height / 2.0 }, by_touch)
      expect (player.saved_text(), player.tab.screen()) == before
    }
  }

  wait(500ms)
  lung = if closing == :sprout { board(player.saved_work().current).lung } else { player.lung }
  Player { ..player, lung }.tap(F64(column_of(lung.windpipe)) - 0.5, F64(row_of(lung.windpipe) - 1))
  expect player.saved_text() != before.0
}
