import json
import test_tabs { becomes_true, css, wait }
import ./helpers { at, fresh_puzzle, puzzle_from }
import ./player { Player, first_visit, saved_text, switch_to, title_of }
import ./progress { Progress, SavedCell }

with test_tabs

fn grow_fox(player: Player) {
  switch_to(player, "Grow a fresh fox")
  expect becomes_true(5s, () => player.tab.count(css("dialog")) == 0)
}

test "each lung keeps its own sketch, and the one that's open is remembered" {
  player = first_visit()
  player.drag([(3.0, 2.0), (1.0, 2.0)])
  switch_to(player, "Human 3")
  expect player.aired() == "1 of 49 cells have air" and player.tab.is_disabled("Undo")
  player.tab.reload()
  expect title_of(player) == "Human 3"
  switch_to(player, "Mouse 1, started")
  expect player.aired() == "3 of 23 cells have air"
}

test "a hint doesn't follow the player to another lung" {
  player = first_visit()
  player.tab.click("Hint")
  switch_to(player, "Mouse 2")
  expect player.tab.count(css(".hint li")) == 0
}

test "a finished lung is counted, even after starting over, and leads to the next" {
  player = first_visit()
  player.solve_first()
  player.tab.click("Next lung")
  expect title_of(player) == "Mouse 2" and player.aired() == "1 of 23 cells have air"
  switch_to(player, "Mouse 1, finished")
  player.start_over()
  player.tab.click(css("#chooser"))
  expect player.tab.texts(css(".shelf small")) == [
    "23 cells, 1 of 8 breathing",
    "34 cells, 0 of 8 breathing",
    "49 cells, 0 of 8 breathing",
    "76 cells, 0 of 8 breathing",
  ]
}

test "a fresh lung can be grown, played and found again, and a blank one gives way to the next" {
  set_time_limit(120s)
  player = first_visit()
  switch_to(player, "Grow a fresh fox")
  expect becomes_true(5s, () => title_of(player) == "Fresh fox")
  player.tab.press("shift+left")
  player.tab.reload()
  expect player.aired() == "2 of 34 cells have air"
  switch_to(player, "Mouse 2")
  switch_to(player, "Fresh fox, started")
  expect player.aired() == "2 of 34 cells have air"
  player.start_over()
  grow_fox(player)
  player.tab.click(css("#chooser"))
  expect player.tab.count(css(".choice")) == 33
  expect (player.tab.stored(:local, "airways") else "").contains(`"sketches":{}`)
}

test "closing the dialog calls off a fresh lung" {
  player = first_visit()
  switch_to(player, "Grow a fresh mouse")
  player.tab.click("Close")
  wait(1s)
  expect title_of(player) == "Mouse 1"
}

test "growing a fresh lung leaves a half-drawn one to go back to, even one in another tab" {
  set_time_limit(120s)
  (first, second) = (first_visit(), first_visit())
  grow_fox(first)
  first.tab.press("shift+left")
  grow_fox(second)
  expect first.aired() == "2 of 34 cells have air" and second.aired() == "1 of 34 cells have air"
  switch_to(second, "Earlier fox 1, started")
  expect second.aired() == "2 of 34 cells have air"
}

test "a lung that's begun after another tab has grown the next can be found again" {
  set_time_limit(120s)
  (first, second) = (first_visit(), first_visit())
  grow_fox(first)
  grow_fox(second)
  first.tab.press("shift+left")
  first.tab.reload()
  switch_to(first, "Earlier fox 1, started")
  expect first.aired() == "2 of 34 cells have air"
}

fn choices(player: Player) -> Int { player.tab.count(css(".choice")) }

// How many different answers the eight mice and the saved fresh ones have between them.
fn mouse_answers(player: Player) -> Int {
  saved = json.decode<Progress>(saved_text(player))
  boards = atlas.boards(:mouse).list() + saved.sketches.keys() + saved.fresh.values()
  Set.of(boards.map(board => puzzle_from(board).answer.sources)).size
}

// Returns false if the dialog stays open.
fn try_to_grow_mouse(player: Player) -> Bool {
  switch_to(player, "Grow a fresh mouse")
  expect becomes_true(60s, () => player.tab.count(css(".grow[aria-busy=true]")) == 0)
  player.tab.count(css("dialog")) == 0
}

test "no two listed mice have the same answer, and nothing changes when there's no new one" {
  set_time_limit(5m)
  player = first_visit()
  var grown = 0, before = ""
  while try_to_grow_mouse(player) {
    grown += 1
    player.tap(2.5, 2.0)
    expect mouse_answers(player) == 8 + grown
    before = saved_text(player)
  }

  expect player.tab.texts(css("dialog [role=status]"))
    == ["The setter found no new mouse. Finishing or clearing the earlier ones may make room."]
  expect grown >= 2 and choices(player) == 32 + grown and saved_text(player) == before
  player.tab.click("Close")
  expect title_of(player) == "Fresh mouse" and player.aired() == "2 of 23 cells have air"
  expect player.tab.is_enabled("Undo")
}

test "a mouse isn't grown if another tab has listed its answer while the setter was at work" {
  set_time_limit(5m)
  var theirs = Progress {}
  var answers = Set.of(atlas.boards(:mouse).map(board => puzzle_from(board).answer.sources))
  for seed in 0..200 {
    puzzle = fresh_puzzle(:mouse, seed)
    if answers.has(puzzle.answer.sources) { continue }
    answers.add(puzzle.answer.sources)
    board = puzzle.board.to_text()
    theirs.sketches[board] = [SavedCell { cell: at(2, 2), right: :passage }]
  }

  player = first_visit()
  switch_to(player, "Grow a fresh mouse")
  player.tab.store(:local, "airways", json.encode(theirs), is_heard: each(true, false))
  expect becomes_true(60s, () => player.tab.count(css(".grow[aria-busy=true]")) == 0)
  grown = if title_of(player) == "Fresh mouse" { 1 } else { 0 }
  expect mouse_answers(player) == 8 + theirs.sketches.size + grown
}
