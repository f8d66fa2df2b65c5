// What's in sight on a phone, where the panel shows only a part of itself at a time.
import test_tabs { css }
import ./atlas
import ./player { Player, visit_by_phone }

with test_tabs

const hint_button = css(".hint .primary")
const newest_line = css(".hint li:last-child")

// The row of buttons stays put while the lines scroll, so it can cover one.
fn can_read_hint(player: Player) -> Bool {
  line = player.tab.bounding_box(newest_line)
  player.sees(newest_line)
    and player.sees(hint_button)
    and not line.overlaps(player.tab.bounding_box(css(".hint > .row")))
}

test "the first line of Mouse 1's eighth hint is in sight, with its button and its count" {
  player = visit_by_phone((390, 844))
  for _ in 0..21 { player.tab.tap(hint_button) }
  expect player.tab.texts(newest_line) == ["A has nowhere to send air, so it's a tip, of rank 1."]
  expect can_read_hint(player) and player.sees("Go on")
  expect player.sees(css(".hint .muted", text: "1 of 3"))
}

fn is_hinting(player: Player) -> Bool { player.tab.count(css(".hint.open")) == 1 }
fn is_finished(player: Player) -> Bool { player.tab.count(css(".finish")) == 1 }

fn scroll_to_end_of_rules(player: Player) {
  player.tab.scroll_by(css("aside"), 0.0, 5000.0)
  expect player.sees(css("summary"))
}

test "at every step of every hint, its newest line, its button and the lung are in sight" {
  set_time_limit(5m)
  (screen, mouse) = each(((390, 844), 1), ((360, 640), 7), ((844, 390), 7), ((640, 360), 8))
  player = visit_by_phone(screen, atlas.boards(:mouse)[mouse - 1])
  while not is_finished(player) {
    player.tab.tap(hint_button)
    if is_hinting(player) { expect can_read_hint(player) and player.sees_lung() }
  }
}

// A whale has the longest lines, and hints that run to two figures.
test "a hint's next line comes into sight from wherever the panel was, on any phone" {
  set_time_limit(5m)
  (width, height) = each((360, 640), (640, 360), (932, 430))
  player = visit_by_phone((width, height), atlas.boards(:whale)[7])
  for step in 0..120 {
    if step % 5 == 0 { scroll_to_end_of_rules(player) }
    player.tab.press("h")
    if is_hinting(player) { expect can_read_hint(player) }
  }
}

test "a hint stays in sight when the phone is turned" {
  player = visit_by_phone((640, 360))
  for _ in 0..19 { player.tab.tap(hint_button) }
  expect player.tab.is_visible("4 of 4")
  for (width, height) in [(360, 640), (640, 360)] {
    player.tab.resize(width, height)
    expect can_read_hint(player)
  }
}

const trouble = css("#trouble")

fn sees_finish(player: Player) -> Bool {
  player.sees(css(".finish h2", text: "It breathes.")) and player.sees("Next lung")
}

// It changes whenever the panel scrolls.
fn panel_offset(player: Player) -> F64 { player.tab.bounding_box(css(".status-area")).y }

test "after Mouse 7's long hints, Hint is in sight, and so are a refusal and the finish" {
  set_time_limit(120s)
  player = visit_by_phone((390, 844), atlas.boards(:mouse)[6])
  for _ in 0..5 { _ = player.follow_hint() }
  expect player.sees(css(".hint .primary", text: "Hint"))
  player.drag([(0.0, 3.0), (1.0, 3.0), (1.0, 4.0), (0.0, 4.0), (0.0, 3.0)])
  expect player.trouble()
    == "That would close a loop, and every cell has just one route to the windpipe."
  expect player.sees(trouble)
  player.tab.press("ctrl+z")
  while not is_finished(player) { _ = player.follow_hint() }
  expect sees_finish(player)
}

test "down in the rules, an ordinary mark leaves the panel where it is, and the last one doesn't" {
  player = visit_by_phone(each((390, 844), (360, 640), (640, 360), (932, 430)))
  player.draw_all_but_the_last()
  player.tap(0.5, 4.0)
  scroll_to_end_of_rules(player)
  before = panel_offset(player)
  player.tap(0.5, 4.0)
  expect player.aired() == "22 of 23 cells have air" and panel_offset(player) == before
  player.tap(1.5, 3.0)
  expect sees_finish(player)
}
