import test_tabs { css }
import ./helpers { at }
import ./lung { Cell, column_of, row_of }
import ./player { Player, visit }

with test_tabs

fn lines(player: Player) -> List<Text> { player.tab.texts(css(".hint li")) }

const gold = (255, 209, 102)

test "a hint points at a border, and draws it when it's asked to" {
  player = visit()
  player.tab.click("Hint")
  expect lines(player) == [
    "A needs a route to the windpipe that's rank 3 or more all the way. Its other sides lead only to the shaded cells, so its air comes from B.",
  ]
  expect player.color(2.55, 2.0) == gold
  player.tab.click("Draw the passage")
  expect player.aired() == "2 of 23 cells have air" and lines(player).is_empty()
  player.tab.click("Undo")
  expect player.aired() == "1 of 23 cells have air" and lines(player).is_empty()
}

test "a long hint comes a line at a time, and goes when the player draws" {
  player = visit()
  for _ in 0..40 {
    if not player.tab.is_visible("Go on") { player.tab.press("h") }
  }

  expect lines(player).size == 1
  player.tab.click("Go on")
  expect lines(player).size == 2
  player.tap(0.5, 4.0)
  expect lines(player).is_empty() and player.tab.is_visible("Hint")
}

test "a hint finds a mistake first, and offers to rub it out" {
  player = visit()
  player.drag([(3.0, 2.0), (2.0, 2.0), (2.0, 3.0)])
  player.tab.click("Hint")
  expect lines(player) == ["The passage between A and B is a mistake."]
  player.tab.click("Close")
  expect lines(player).is_empty() and player.aired() == "3 of 23 cells have air"
  player.tab.click("Hint")
  player.tab.click("Rub it out")
  expect player.aired() == "2 of 23 cells have air"
}

test "the cells that a hint calls shaded are striped, and no others" {
  player = visit()
  plain = player.color(5.0, 4.0)
  player.tab.click("Hint")

  // A route of rank 3 can't pass the two 1s, so it can't reach the bottom corner.
  expect player.color(1.0, 1.0) != plain
  expect player.color(0.0, 4.0) == plain and player.color(5.0, 4.0) == plain
}

test "notes that leave out a cell's real rank are a mistake, and are rubbed out" {
  player = visit()
  player.tap(3.0, 2.0)
  for rank in [1, 2] { player.tab.click("Note rank {rank}") }
  expect player.tab.texts(css(".note-pad [aria-pressed=true]")) == ["1", "2"]
  player.tab.click("Hint")
  expect lines(player) == ["The notes in A leave out its real rank."]
  expect player.tab.is_visible("1 of 1")
  player.tab.click("Rub it out")
  expect player.described() == "Row 3, column 4. A passage up. Rank 1 so far."
  expect player.tab.count(css(".note-pad [aria-pressed=true]")) == 0
}

test "a wall where a passage goes is a mistake, and its warning goes when it's rubbed out" {
  player = visit()
  player.tab.click("Wall")
  expect player.tab.texts(css(".advice"))
    == ["Tap a border, or drag along the lines, to mark where no passage goes."]
  player.tap(2.5, 2.0)
  expect player.trouble() == "Walls have cut a cell off from the windpipe."
  player.tab.click("Hint")
  expect lines(player) == ["The wall between A and B is a mistake."]
  player.tab.click("Rub it out")
  expect player.trouble() == "" and player.tab.is_disabled("Start over")
}

// The color near a cell's bottom left corner, where nothing else is painted over its shading.
fn corner_color(player: Player, cell: Cell) -> (Int, Int, Int) {
  player.color(F64(column_of(cell) - 1) - 0.33, F64(row_of(cell) - 1) + 0.33)
}

fn is_framed(player: Player, cell: Cell) -> Bool {
  player.color(F64(column_of(cell) - 1) - 0.25, F64(row_of(cell) - 1) + 0.46) == gold
}

test "clicking an earlier line shows that line's cells, and the hint still goes on from its end" {
  set_time_limit(120s)
  player = visit()
  cells = player.lung.cells
  for _ in 0..20 { player.tab.press("h") }
  unshaded = cells.map(cell => corner_color(player, cell))
  for _ in 0..3 { player.tab.press("h") }
  expect player.tab.is_visible("3 of 3")
  expect cells.map(cell => corner_color(player, cell)) != unshaded

  player.tab.click(css("#line-0 button"))
  expect player.tab.texts(css(".hint li[aria-current=true]"))
    == ["A has nowhere to send air, so it's a tip, of rank 1."]
  expect cells.map(cell => corner_color(player, cell)) == unshaded
  expect cells.filter(cell => is_framed(player, cell)) == [at(2, 0)]
  expect player.tab.is_visible("3 of 3") and player.aired() == "5 of 23 cells have air"
  player.tab.click("Draw the passage")
  expect player.aired() == "6 of 23 cells have air"
}
