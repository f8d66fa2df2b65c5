import json
import test_tabs { becomes_true, css, wait }
import ./helpers { board, largest_whale, longest_hint, puzzle_from, shaped_puzzle, tough_mouse }
import ./outlines { cells_apart, faults }
import ./player {
  Player, first_visit, level_shown, pictured, places, saved_text, saved_work, switch_to, title_of,
  try_to_grow, visit_with,
}
import ./progress { Progress }
import ./saved_sketch { SavedCell }

with test_tabs

fn grow_fox(player: Player) {
  switch_to(player, "Grow a fresh fox")
  expect becomes_true(5s, () => player.wait_out_dialog())
}

test "each lung keeps its own sketch, and the one that's open is remembered" {
  player = first_visit()
  player.drag([(3.0, 2.0), (1.0, 2.0)])
  switch_to(player, "Human 3")
  expect player.aired() == "1 of 49 cells have air" and player.tab.is_disabled("Undo")
  player.tab.reload()
  expect title_of(player) == "Human 3"
  switch_to(player, "Mouse 1, started")
  expect player.aired() == "3 of 23 cells have air"
}

test "a hint doesn't follow the player to another lung" {
  player = first_visit()
  player.tab.click("Hint")
  switch_to(player, "Mouse 2")
  expect player.tab.count(css(".hint li")) == 0
}

test "a finished lung is counted, even after starting over, and leads to the next" {
  player = first_visit()
  player.solve_first()
  player.tab.click("Next lung")
  expect title_of(player) == "Mouse 2" and player.aired() == "1 of 23 cells have air"
  switch_to(player, "Mouse 1, finished")
  player.start_over()
  player.tab.click(css("#chooser"))
  expect player.tab.texts(css(".shelf small")) == [
    "23 cells, 1 of 8 breathing",
    "34 cells, 0 of 8 breathing",
    "49 cells, 0 of 8 breathing",
    "76 cells, 0 of 8 breathing",
  ]
}

test "a fresh lung can be grown, played and found again, and a blank one stays beside the next" {
  set_time_limit(120s)
  player = first_visit()
  switch_to(player, "Grow a fresh fox")
  expect becomes_true(5s, () => title_of(player) == "Fresh fox")
  player.tab.press("shift+left")
  player.tab.reload()
  expect player.aired() == "2 of 34 cells have air"
  switch_to(player, "Mouse 2")
  switch_to(player, "Fresh fox, started")
  expect player.aired() == "2 of 34 cells have air"
  player.start_over()
  grow_fox(player)
  player.tab.click(css("#chooser"))
  expect player.tab.count(css(".choice")) == 34
  expect (player.tab.stored(:local, "airways") else "").contains(`"sketches":{}`)
}

test "closing the dialog calls off a fresh lung" {
  player = first_visit()
  switch_to(player, "Grow a fresh mouse")
  player.tab.click("Close")
  wait(1s)
  expect title_of(player) == "Mouse 1"
}

test "growing a fresh lung leaves a half-drawn one to go back to, even one in another tab" {
  set_time_limit(120s)
  (first, second) = (first_visit(), first_visit())
  grow_fox(first)
  first.tab.press("shift+left")
  grow_fox(second)
  expect first.aired() == "2 of 34 cells have air" and second.aired() == "1 of 34 cells have air"
  switch_to(second, "Earlier fox 1, started")
  expect second.aired() == "2 of 34 cells have air"
}

test "a lung that's begun after another tab has grown the next can be found again" {
  set_time_limit(120s)
  (first, second) = (first_visit(), first_visit())
  grow_fox(first)
  grow_fox(second)
  first.tab.press("shift+left")
  first.tab.reload()
  switch_to(first, "Earlier fox 1, started")
  expect first.aired() == "2 of 34 cells have air"
}

fn choices(player: Player) -> Int { player.tab.count(css(".choice")) }

test "twelve steady mice are all listed as started, and each has a legal outline and picture of its own" {
  set_time_limit(5m)
  player = first_visit()
  var grown = List<Text>()
  for _ in 0..12 {
    expect try_to_grow(player, "mouse")
    player.tab.press("escape")
    player.tab.press("shift+left")
    mouse = saved_work(player).current
    expect 5 <= longest_hint(puzzle_from(mouse)) <= 7 and level_shown(player) == "Steady"
    expect faults(mouse, :mouse).is_empty() and player.aired() == "2 of 23 cells have air"
    expect (atlas.names(:mouse) + grown).all(other => cells_apart(mouse, other) >= 2)
    grown.push(mouse)
  }

  player.tab.reload()
  player.tab.click(css("#chooser"))
  expect choices(player) == 32 + 12 and player.tab.count(css(".choice.started")) == 12
  for index, mouse in grown[..11] {
    expect pictured(player, "Earlier mouse {index + 1}, started") == places(mouse)
  }

  expect pictured(player, "Fresh mouse, started") == places(grown[11])
}

// With this, every new tab draws the same random numbers.
data SameSeed {}

SameSeed is Random {
  fn below(self, n: Int) -> Int { 0 }
  fn bytes(self, n: Int) -> List<u8> { List.filled(n, u8(0)) }
}

// The setter tries the same outlines each time, until all that it can use are listed.
test "nothing changes when the setter gives up" with Random = SameSeed {} {
  set_time_limit(5m)
  var player = first_visit(), grown = 0, before = ""
  while try_to_grow(player, "mouse") {
    grown += 1
    expect grown <= 20
    player.tab.close()
    player = first_visit()
    player.tab.press("shift+left")
    before = saved_text(player)
  }

  expect player.tab.texts(css("dialog [role=status]"))
    == ["The setter found no steady mouse. Try again."]
  expect grown >= 2 and choices(player) == 32 + grown and saved_text(player) == before
  player.pick("Close")
  expect title_of(player) == "Fresh mouse" and player.aired() == "2 of 23 cells have air"
  expect player.tab.is_enabled("Undo")
}

test "a mouse keeps clear of one that another tab lists while the setter is at work"
    with Random = SameSeed {} {
  set_time_limit(5m)

  // Left alone, the setter would grow the same mouse in each new tab.
  var player = first_visit(), grown = List<Text>()
  for _ in 0..2 {
    expect try_to_grow(player, "mouse")
    grown.push(saved_work(player).current)
    player.tab.store(:local, "airways", json.encode(Progress {}))
    player.tab.close()
    player = first_visit()
  }

  expect grown[0] == grown[1]
  var theirs = Progress {}
  theirs.sketches[grown[0]] = [SavedCell { cell: board(grown[0]).lung.windpipe, right: :passage }]
  switch_to(player, "Grow a fresh mouse")
  player.tab.store(:local, "airways", json.encode(theirs), is_heard: each(true, false))
  expect becomes_true(60s, () => player.tab.count(css("dialog")) == 0)
  after = saved_work(player)
  expect after.sketches == theirs.sketches and after.fresh.get("mouse") == after.current
  expect cells_apart(after.current, grown[0]) >= 2
}

fn chosen_level(player: Player) -> List<Text> {
  player.tab.texts(css("dialog [aria-pressed=true]"))
}

// Follows Hint to the end, and gives the most lines that one had.
fn longest_hint_on(player: Player) -> Int {
  player.tab.set_frame_rate(1)
  var longest = 0
  while player.tab.count(css(".finish")) == 0 {
    lines = player.follow_hint().strip_prefix("1 of ")?.to_int() else panic("it has no count")
    longest = max(longest, lines)
  }

  longest
}

test "the level is Steady at first and lasts through a reload, and a sprout gives just that level" {
  set_time_limit(8m)
  player = first_visit()
  player.tab.click(css("#chooser"))
  expect chosen_level(player) == ["Steady"]
  player.tab.click("Gentle")
  player.tab.reload()
  expect try_to_grow(player, "whale")
  expect player.aired() == "1 of 76 cells have air" and level_shown(player) == "Gentle"
  expect longest_hint_on(player) <= 4

  player.choose_level("Tough")
  expect try_to_grow(player, "mouse")
  expect player.aired() == "1 of 23 cells have air" and level_shown(player) == "Tough"
  expect longest_hint_on(player) >= 8
}

test "an older page's fresh mouse is listed as Gentle, and keeps its passage when the next is grown" {
  set_time_limit(120s)
  player = visit_with(
    `{"current":"","sketches":{"NAME":[{"cell":51,"right":"passage","down":"blank","notes":[]}]},"finished":[],"fresh":{"mouse":"NAME"},"has_lost_work":false}`.replace(
      "NAME",
      "--.-.--/-..-.1-/1.3.11./.1.-..1/..---..",
    )
  )

  expect player.tab.count(css("[role=alert]")) == 0
  player.tab.click(css("#chooser"))
  expect player.tab.is_visible("Fresh mouse, started")
  expect becomes_true(5s, () => player.tab.texts(css("#level-of-fresh-mouse")) == ["Gentle"])
  player.tab.click("Tough")
  player.pick("Close")
  expect try_to_grow(player, "mouse") and level_shown(player) == "Tough"
  switch_to(player, "Earlier mouse 1, started")
  expect player.aired() == "2 of 23 cells have air" and level_shown(player) == "Gentle"
}

test "choosing another level calls the setter off, even in another tab" {
  set_time_limit(120s)
  player = first_visit()
  player.tap(2.5, 2.0)
  switch_to(player, "Tough")
  before = saved_text(player)
  player.tab.click("Grow a fresh whale")
  expect player.tab.count(css(".grow[aria-busy=true]")) == 1
  if each(true, false) {
    player.tab.click("Gentle")
  } else {
    player.tab.store(:local, "airways.level", `"gentle"`)
  }

  wait(30s)
  expect chosen_level(player) == ["Gentle"] and player.tab.count(css("[aria-busy=true]")) == 0
  expect choices(player) == 32 and saved_text(player) == before
  expect title_of(player) == "Mouse 1" and player.aired() == "2 of 23 cells have air"
}

test "choosing the same level again lets the setter go on" {
  player = first_visit()
  switch_to(player, "Grow a fresh mouse")
  player.tab.click("Steady")
  expect becomes_true(5s, () => title_of(player) == "Fresh mouse")
}

test "a saved level that can't be read is Steady, and costs no work" {
  player = first_visit()
  player.tap(2.5, 2.0)
  player.tab.store(:local, "airways.level", "oops")
  player.tab.reload()
  player.tab.click(css("#chooser"))
  expect chosen_level(player) == ["Steady"] and player.aired() == "2 of 23 cells have air"
}

test "on a phone, the levels and every listed lung are in reach without scrolling sideways" {
  set_time_limit(120s)
  var work = Progress { current: tough_mouse }
  for mouse in List.filled_by(12, seed => shaped_puzzle(:mouse, seed).board) {
    work.sketches[mouse.to_text()] = [SavedCell { cell: mouse.lung.windpipe, right: :passage }]
  }

  (work.fresh["mouse"], work.fresh["whale"]) = (tough_mouse, largest_whale)
  player = visit_with(json.encode(work))
  player.tab.resize(390, 700)
  expect level_shown(player) == "Tough" and not player.tab.overflows_horizontally(css("html"))
  player.tab.click(css("#chooser"))
  expect choices(player) == 32 + 14 and not player.tab.overflows_horizontally(css("dialog"))
  for label in ["Gentle", "Steady", "Tough"] {
    box = player.tab.bounding_box(label)
    expect box.x >= 0.0 and box.x + box.width <= 390.0 and box.y + box.height <= 700.0
  }

  player.tab.click("Fresh whale")
  expect player.aired() == "1 of 76 cells have air"
}

test "Next lung opens the list once all of the 32 are finished" {
  player = visit_with(json.encode(Progress { finished: atlas.all_names[1..].list() }))
  player.solve_first()
  player.tab.click("Next lung")
  expect player.tab.texts(css("dialog h2")) == ["Choose a lung"]
  expect player.tab.texts(css(".shelf small"))
    == [23, 34, 49, 76].map(cells => "{cells} cells, 8 of 8 breathing")
  expect title_of(player) == "Mouse 1"
}
