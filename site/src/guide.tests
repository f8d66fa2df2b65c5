import test_tabs { css }
import ./airway { rank_from }
import ./player { visit }

with test_tabs

test "the figures follow the rule that they explain" {
  player = visit()
  expect player.tab.texts(css("figure text")) == ["2", "1", "1", "2", "2", "1"]
  expect rank_from(1, 1, 0, 0) == 2 and rank_from(2, 1, 0, 0) == 2
}
