import json
import test_tabs { becomes_true, css, wait }
import ./helpers { board }
import ./lung { column_of, row_of }
import ./outlines { cells_apart, faults }
import ./player { Player, first_visit, saved_text, switch_to, title_of, visit_with }
import ./progress { Progress, SavedCell }

with test_tabs

fn grow_fox(player: Player) {
  switch_to(player, "Grow a fresh fox")
  expect becomes_true(5s, () => player.tab.count(css("dialog")) == 0)
}

test "each lung keeps its own sketch, and the one that's open is remembered" {
  player = first_visit()
  player.drag([(3.0, 2.0), (1.0, 2.0)])
  switch_to(player, "Human 3")
  expect player.aired() == "1 of 49 cells have air" and player.tab.is_disabled("Undo")
  player.tab.reload()
  expect title_of(player) == "Human 3"
  switch_to(player, "Mouse 1, started")
  expect player.aired() == "3 of 23 cells have air"
}

test "a hint doesn't follow the player to another lung" {
  player = first_visit()
  player.tab.click("Hint")
  switch_to(player, "Mouse 2")
  expect player.tab.count(css(".hint li")) == 0
}

test "a finished lung is counted, even after starting over, and leads to the next" {
  player = first_visit()
  player.solve_first()
  player.tab.click("Next lung")
  expect title_of(player) == "Mouse 2" and player.aired() == "1 of 23 cells have air"
  switch_to(player, "Mouse 1, finished")
  player.start_over()
  player.tab.click(css("#chooser"))
  expect player.tab.texts(css(".shelf small")) == [
    "23 cells, 1 of 8 breathing",
    "34 cells, 0 of 8 breathing",
    "49 cells, 0 of 8 breathing",
    "76 cells, 0 of 8 breathing",
  ]
}

test "a fresh lung can be grown, played and found again, and a blank one gives way to the next" {
  set_time_limit(120s)
  player = first_visit()
  switch_to(player, "Grow a fresh fox")
  expect becomes_true(5s, () => title_of(player) == "Fresh fox")
  player.tab.press("shift+left")
  player.tab.reload()
  expect player.aired() == "2 of 34 cells have air"
  switch_to(player, "Mouse 2")
  switch_to(player, "Fresh fox, started")
  expect player.aired() == "2 of 34 cells have air"
  player.start_over()
  grow_fox(player)
  player.tab.click(css("#chooser"))
  expect player.tab.count(css(".choice")) == 33
  expect (player.tab.stored(:local, "airways") else "").contains(`"sketches":{}`)
}

test "closing the dialog calls off a fresh lung" {
  player = first_visit()
  switch_to(player, "Grow a fresh mouse")
  player.tab.click("Close")
  wait(1s)
  expect title_of(player) == "Mouse 1"
}

test "growing a fresh lung leaves a half-drawn one to go back to, even one in another tab" {
  set_time_limit(120s)
  (first, second) = (first_visit(), first_visit())
  grow_fox(first)
  first.tab.press("shift+left")
  grow_fox(second)
  expect first.aired() == "2 of 34 cells have air" and second.aired() == "1 of 34 cells have air"
  switch_to(second, "Earlier fox 1, started")
  expect second.aired() == "2 of 34 cells have air"
}

test "a lung that's begun after another tab has grown the next can be found again" {
  set_time_limit(120s)
  (first, second) = (first_visit(), first_visit())
  grow_fox(first)
  grow_fox(second)
  first.tab.press("shift+left")
  first.tab.reload()
  switch_to(first, "Earlier fox 1, started")
  expect first.aired() == "2 of 34 cells have air"
}

fn choices(player: Player) -> Int { player.tab.count(css(".choice")) }

fn saved_work(player: Player) -> Progress { json.decode<Progress>(saved_text(player)) }

// Returns false if the dialog stays open.
fn try_to_grow(player: Player, size: Str) -> Bool {
  switch_to(player, "Grow a fresh {size}")
  expect becomes_true(60s, () => player.tab.count(css(".grow[aria-busy=true]")) == 0)
  player.tab.count(css("dialog")) == 0
}

// The column and row of each cell in a started lung's picture.
fn pictured(player: Player, label: Str) -> List<Text> {
  cells = `[aria-label="LABEL, started"] .outline rect`.replace("LABEL", label)
  List.filled_by(player.tab.count(css(cells)), index => {
    cell = css("{cells}:nth-of-type({index + 1})")
    "{player.tab.attribute(cell, "x") else ""},{player.tab.attribute(cell, "y") else ""}"
  })
}

fn places(text: Str) -> List<Text> {
  board(text).lung.cells.map(cell => "{column_of(cell)},{row_of(cell)}")
}

test "twelve mice are all listed as started, and each has a legal outline and picture of its own" {
  set_time_limit(5m)
  player = first_visit()
  var grown = List<Text>()
  for _ in 0..12 {
    expect try_to_grow(player, "mouse")
    player.tab.press("escape")
    player.tab.press("shift+left")
    mouse = saved_work(player).current
    expect faults(mouse, :mouse).is_empty() and player.aired() == "2 of 23 cells have air"
    expect (atlas.boards(:mouse) + grown).all(other => cells_apart(mouse, other) >= 2)
    grown.push(mouse)
  }

  player.tab.reload()
  player.tab.click(css("#chooser"))
  expect choices(player) == 32 + 12 and player.tab.count(css(".choice.started")) == 12
  for index, mouse in grown[..11].sorted() {
    expect pictured(player, "Earlier mouse {index + 1}") == places(mouse)
  }

  expect pictured(player, "Fresh mouse") == places(grown[11])
}

// With this, every new tab draws the same random numbers.
data SameSeed {}

SameSeed is Random {
  fn below(self, n: Int) -> Int { 0 }
  fn bytes(self, n: Int) -> List<u8> { List.filled(n, u8(0)) }
}

// The setter tries the same outlines each time, until all that it can use are listed.
test "nothing changes when the setter gives up" with Random = SameSeed {} {
  set_time_limit(5m)
  var player = first_visit(), grown = 0, before = ""
  while try_to_grow(player, "mouse") {
    grown += 1
    expect grown <= 20
    player.tab.close()
    player = first_visit()
    player.tab.press("shift+left")
    before = saved_text(player)
  }

  expect player.tab.texts(css("dialog [role=status]"))
    == ["The setter found no new mouse. Finishing or clearing the earlier ones may make room."]
  expect grown >= 2 and choices(player) == 32 + grown and saved_text(player) == before
  player.tab.click("Close")
  expect title_of(player) == "Fresh mouse" and player.aired() == "2 of 23 cells have air"
  expect player.tab.is_enabled("Undo")
}

test "a mouse keeps clear of one that another tab lists while the setter is at work"
    with Random = SameSeed {} {
  set_time_limit(5m)

  // Left alone, the setter would grow the same mouse in each new tab.
  var player = first_visit(), grown = List<Text>()
  for _ in 0..2 {
    expect try_to_grow(player, "mouse")
    grown.push(saved_work(player).current)
    player.tab.store(:local, "airways", json.encode(Progress {}))
    player.tab.close()
    player = first_visit()
  }

  expect grown[0] == grown[1]
  var theirs = Progress {}
  theirs.sketches[grown[0]] = [SavedCell { cell: board(grown[0]).lung.windpipe, right: :passage }]
  switch_to(player, "Grow a fresh mouse")
  player.tab.store(:local, "airways", json.encode(theirs), is_heard: each(true, false))
  expect becomes_true(60s, () => player.tab.count(css("dialog")) == 0)
  after = saved_work(player)
  expect after.sketches == theirs.sketches and after.fresh.get("mouse") == after.current
  expect cells_apart(after.current, grown[0]) >= 2
}
