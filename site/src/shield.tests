// What becomes of a click that was aimed at a dialog, and arrives after the dialog has gone.
import test_tabs { css, wait }
import ./player { Player, first_visit, saved_work, title_of, visit_by_phone }
import ./species { Species }

with test_tabs

fn press_twice(player: Player, target: Str, by_touch: Bool) {
  if not by_touch { return player.tab.double_click(target) }
  point = player.middle_of(target)
  for _ in 0..2 { player.press_at(point, true) }
}

test "each of the 32 opens blank from a double click or a double tap" {
  set_time_limit(3m)
  by_touch = each(false, true)
  player = if by_touch { visit_by_phone((390, 844)) } else { first_visit() }
  player.tab.set_frame_rate(4)
  for label in Species.all.flat_map(size => List.filled_by(8, at => "{size.label} {at + 1}")) {
    player.tab.click(css("#chooser"))
    press_twice(player, css(".choice[aria-label=\"{label}\"]"), by_touch)
    wait(1s)
    expect title_of(player) == label and saved_work(player).sketches.is_empty()
    expect player.tab.is_disabled("Undo") and player.tab.texts(css("#cursor")).join("") == ""
    expect player.tab.count(css("dialog, .hint.open")) == 0
  }

  player.tab.reload()
  player.tab.click(css("#chooser"))
  expect player.tab.count(css(".choice")) == 32 and player.tab.count(css(".choice.started")) == 0
}

test "a double click on Keep drawing adds nothing, and a tap a second later draws" {
  player = first_visit()
  player.tap(2.5, 2.0)
  before = saved_work(player)
  player.tab.click("Start over")
  player.tab.double_click("Keep drawing")
  expect saved_work(player) == before and player.aired() == "2 of 23 cells have air"
  wait(1s)
  player.tap(3.5, 2.0)
  expect player.aired() == "3 of 23 cells have air"
}
