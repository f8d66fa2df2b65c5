import test_tabs { css }
import ./lung { column_of, distance, row_of }
import ./player { Player, rank_one, visit, wall }
import ./sculptor
import ./species { Species }

with test_tabs

fn press_all(player: Player, keys: Str) {
  for key in keys.split(' ') { player.tab.press(key) }
}

test "the arrows draw a branch from the windpipe, and going back rubs it out" {
  player = visit()
  press_all(player, "shift+left shift+left shift+up")
  expect player.aired() == "4 of 23 cells have air" and player.color(1.0, 1.5) == rank_one
  press_all(player, "shift+down")
  expect player.described() == "Row 3, column 2. A passage right. Rank 1 so far."
  press_all(player, "ctrl+z")
  expect player.aired() == "4 of 23 cells have air"
}

test "a wall leaves the cursor where it is" {
  player = visit()
  press_all(player, "left left w shift+left")
  expect player.described() == "Row 3, column 3. Marked 3. A wall left."
  press_all(player, "escape")
  expect player.described() == "" and player.color(1.5, 2.2) == wall
}

test "the cursor hops between the lungs, and stops at their edge" {
  player = visit()
  player.tap(2.0, 0.0)
  press_all(player, "up right right")
  expect player.described() == "Row 1, column 5."
}

test "notes go in the chosen cell, unless it shows its rank" {
  player = visit()
  expect player.tab.is_disabled("Note rank 2")
  player.tap(1.0, 2.0)
  plain = player.color(1.0, 2.13)
  player.tab.click("Note rank 3")
  press_all(player, "1 2 1")
  expect player.described() == "Row 3, column 2. Noted 2, 3." and player.color(1.0, 2.13) != plain
  expect player.tab.texts(css(".note-pad [aria-pressed=true]")) == ["2", "3"]
  press_all(player, "right 2")
  expect player.described() == "Row 3, column 3. Marked 3."
    and player.tab.is_disabled("Note rank 2")
}

test "the cursor hops the widest gap, at the foot of the whale" {
  player = visit()
  player.open_list()
  player.tab.click("Whale 1")
  press_all(player, "left left left left left down down down down down down")
  expect player.described() == "Row 10, column 2."
  press_all(player, "right")
  expect player.described() == "Row 10, column 10. Marked 2."
}

test "an arrow goes to the nearest cell in its direction, from every cell of every lung" {
  usual = Species.all[each(0..4)].lung()
  lung = each(usual, sculptor.carve(usual, 1), sculptor.carve(usual, 2))
  for from in lung.cells {
    for side in Side.all {
      ahead = lung.cells.filter(cell => {
        offset = (column_of(cell) - column_of(from), row_of(cell) - row_of(from))
        cell != from and offset == (side.dx * distance(from, cell), side.dy * distance(from, cell))
      })

      expect cursor.next_cell(lung, from, side) == ahead.min_by(cell => distance(from, cell))
    }
  }
}
