// What's in sight on a phone, where the panel shows only a part of itself at a time.
import test_tabs { css }
import ./player { Player, visit_by_phone }

with test_tabs

const hint_button = css(".hint .primary")
const newest_line = css(".hint li:last-child")

// The row of buttons stays put while the lines scroll, so it can cover one.
fn can_read_hint(player: Player) -> Bool {
  line = player.tab.bounding_box(newest_line)
  player.sees(newest_line)
    and player.sees(hint_button)
    and not line.overlaps(player.tab.bounding_box(css(".hint > .row")))
}

test "the first line of Mouse 1's eighth hint is in sight, with its button and its count" {
  player = visit_by_phone((390, 844))
  for _ in 0..21 { player.tab.tap(hint_button) }
  expect player.tab.texts(newest_line) == ["A has nowhere to send air, so it's a tip, of rank 1."]
  expect can_read_hint(player) and player.sees("Go on")
  expect player.sees(css(".hint .muted", text: "1 of 3"))
}
