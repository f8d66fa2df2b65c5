import json
import test_tabs { becomes_true, css, wait }
import ./helpers {
  board, largest_whale, longest_hint, older_mouse, puzzle_from, shaped_puzzle, tough_mouse,
}
import ./outlines { cells_apart, faults }
import ./player { NothingGrew, Player, picture_of, visit }
import ./progress { Progress }
import ./saved_sketch { SavedCell }

with test_tabs

test "each lung keeps its own sketch, and the one that's open is remembered" {
  player = visit()
  player.drag([(3.0, 2.0), (1.0, 2.0)])
  player.switch_to("Human 3")
  expect player.aired() == "1 of 49 cells have air" and player.tab.is_disabled("Undo")
  player.tab.reload()
  expect player.title() == "Human 3"
  player.switch_to("Mouse 1, started")
  expect player.aired() == "3 of 23 cells have air"
}

test "a hint doesn't follow the player to another lung" {
  player = visit()
  player.tab.click("Hint")
  player.switch_to("Mouse 2")
  expect player.tab.count(css(".hint li")) == 0
}

test "a finished lung is counted, even after starting over, and leads to the next" {
  player = visit()
  player.solve_first()
  player.tab.click("Next lung")
  expect player.title() == "Mouse 2" and player.aired() == "1 of 23 cells have air"
  player.switch_to("Mouse 1, finished")
  player.start_over()
  player.open_list()
  expect player.tallies() == [
    "23 cells, 1 of 8 breathing",
    "34 cells, 0 of 8 breathing",
    "49 cells, 0 of 8 breathing",
    "76 cells, 0 of 8 breathing",
  ]
}

test "a fresh lung can be grown, played and found again, and a blank one stays beside the next" {
  set_time_limit(120s)
  player = visit()
  player.switch_to("Grow a fresh fox")
  expect becomes_true(5s, () => player.title() == "Fresh fox")
  player.tab.press("shift+left")
  player.tab.reload()
  expect player.aired() == "2 of 34 cells have air"
  player.switch_to("Mouse 2")
  player.switch_to("Fresh fox, started")
  expect player.aired() == "2 of 34 cells have air"
  player.start_over()
  _ = player.grow("fox")
  player.open_list()
  expect player.choice_count() == 34
  expect (player.tab.stored(:local, "airways") else "").contains(`"sketches":{}`)
}

test "closing the dialog calls off a fresh lung" {
  player = visit()
  player.switch_to("Grow a fresh mouse")
  player.tab.click("Close")
  wait(1s)
  expect player.title() == "Mouse 1"
}

test "growing a fresh lung leaves a half-drawn one to go back to, even one in another tab" {
  set_time_limit(120s)
  (first, second) = (visit(), visit())
  _ = first.grow("fox")
  first.tab.press("shift+left")
  _ = second.grow("fox")
  expect first.aired() == "2 of 34 cells have air" and second.aired() == "1 of 34 cells have air"
  second.switch_to("Earlier fox 1, started")
  expect second.aired() == "2 of 34 cells have air"
}

test "a lung that's begun after another tab has grown the next can be found again" {
  set_time_limit(120s)
  (first, second) = (visit(), visit())
  _ = first.grow("fox")
  _ = second.grow("fox")
  first.tab.press("shift+left")
  first.tab.reload()
  first.switch_to("Earlier fox 1, started")
  expect first.aired() == "2 of 34 cells have air"
}

test "twelve steady mice are all listed as started, and each has a legal outline and picture of its own" {
  set_time_limit(5m)
  player = visit()
  var grown = List<Text>()
  for _ in 0..12 {
    mouse = player.grow("mouse")
    player.tab.press("escape")
    player.tab.press("shift+left")
    expect 5 <= longest_hint(puzzle_from(mouse)) <= 7 and player.level_shown() == "Steady"
    expect faults(mouse, :mouse).is_empty() and player.aired() == "2 of 23 cells have air"
    expect (atlas.names(:mouse) + grown).all(other => cells_apart(mouse, other) >= 2)
    grown.push(mouse)
  }

  player.tab.reload()
  player.open_list()
  expect player.choice_count() == 32 + 12 and player.tab.count(css(".choice.started")) == 12
  for index, mouse in grown[..11] {
    expect player.pictured("Earlier mouse {index + 1}, started") == picture_of(mouse)
  }

  expect player.pictured("Fresh mouse, started") == picture_of(grown[11])
}

// With this, every new tab draws the same random numbers.
data SameSeed {}

SameSeed is Random {
  fn below(self, n: Int) -> Int { 0 }
  fn bytes(self, n: Int) -> List<u8> { List.filled(n, u8(0)) }
}

// The setter tries the same outlines each time, until all that it can use are listed.
test "nothing changes when the setter gives up" with Random = SameSeed {} {
  set_time_limit(5m)
  var player = visit(), grown = 0, before = ""
  loop {
    _ = player.grow("mouse") catch NothingGrew(_) { break }
    grown += 1
    expect grown <= 20
    player.tab.close()
    player = visit()
    player.tab.press("shift+left")
    before = player.saved_text()
  }

  expect player.tab.texts(css("dialog [role=status]"))
    == ["The setter found no steady mouse. Try again."]
  expect grown >= 2 and player.choice_count() == 32 + grown and player.saved_text() == before
  player.pick("Close")
  expect player.title() == "Fresh mouse" and player.aired() == "2 of 23 cells have air"
  expect player.tab.is_enabled("Undo")
}

test "a mouse keeps clear of one that another tab lists while the setter is at work"
    with Random = SameSeed {} {
  set_time_limit(5m)

  // Left alone, the setter would grow the same mouse in each new tab.
  var player = visit(), grown = List<Text>()
  for _ in 0..2 {
    grown.push(player.grow("mouse"))
    player.tab.store(:local, "airways", json.encode(Progress {}))
    player.tab.close()
    player = visit()
  }

  expect grown[0] == grown[1]
  var theirs = Progress {}
  theirs.sketches[grown[0]] = [SavedCell { cell: board(grown[0]).lung.windpipe, right: :passage }]
  player.switch_to("Grow a fresh mouse")
  player.tab.store(:local, "airways", json.encode(theirs), is_heard: each(true, false))
  expect becomes_true(60s, () => not player.has_dialog())
  after = player.saved_work()
  expect after.sketches == theirs.sketches and after.fresh.get("mouse") == after.current
  expect cells_apart(after.current, grown[0]) >= 2
}

fn chosen_level(player: Player) -> List<Text> {
  player.tab.texts(css("dialog [aria-pressed=true]"))
}

// Follows Hint to the end, and gives the most lines that one had.
fn longest_hint_on(player: Player) -> Int {
  player.tab.set_frame_rate(1)
  var longest = 0
  while not player.is_finished() {
    lines = player.follow_hint().strip_prefix("1 of ")?.to_int() else panic("it has no count")
    longest = max(longest, lines)
  }

  longest
}

test "the level is Steady at first and lasts through a reload, and a sprout gives just that level" {
  set_time_limit(8m)
  player = visit()
  player.open_list()
  expect chosen_level(player) == ["Steady"]
  player.tab.click("Gentle")
  player.tab.reload()
  _ = player.grow("whale")
  expect player.aired() == "1 of 76 cells have air" and player.level_shown() == "Gentle"
  expect longest_hint_on(player) <= 4

  player.choose_level("Tough")
  _ = player.grow("mouse")
  expect player.aired() == "1 of 23 cells have air" and player.level_shown() == "Tough"
  expect longest_hint_on(player) >= 8
}

test "an older page's fresh mouse is listed as Gentle, and keeps its passage when the next is grown" {
  set_time_limit(120s)
  player = visit(
    `{"current":"","sketches":{"NAME":[{"cell":51,"right":"passage","down":"blank","notes":[]}]},"finished":[],"fresh":{"mouse":"NAME"},"has_lost_work":false}`.replace(
      "NAME",
      older_mouse,
    )
  )

  expect player.tab.count(css("[role=alert]")) == 0
  player.open_list()
  expect player.tab.is_visible("Fresh mouse, started")
  expect becomes_true(5s, () => player.tab.texts(css("#level-of-fresh-mouse")) == ["Gentle"])
  player.tab.click("Tough")
  player.pick("Close")
  _ = player.grow("mouse")
  expect player.level_shown() == "Tough"
  player.switch_to("Earlier mouse 1, started")
  expect player.aired() == "2 of 23 cells have air" and player.level_shown() == "Gentle"
}

test "choosing another level calls the setter off, even in another tab" {
  set_time_limit(120s)
  player = visit()
  player.tap(2.5, 2.0)
  player.switch_to("Tough")
  before = player.saved_text()
  player.tab.click("Grow a fresh whale")
  expect player.is_growing()
  if each(true, false) {
    player.tab.click("Gentle")
  } else {
    player.tab.store(:local, "airways.level", `"gentle"`)
  }

  wait(30s)
  expect chosen_level(player) == ["Gentle"] and player.tab.count(css("[aria-busy=true]")) == 0
  expect player.choice_count() == 32 and player.saved_text() == before
  expect player.title() == "Mouse 1" and player.aired() == "2 of 23 cells have air"
}

test "choosing the same level again lets the setter go on" {
  player = visit()
  player.switch_to("Grow a fresh mouse")
  player.tab.click("Steady")
  expect becomes_true(5s, () => player.title() == "Fresh mouse")
}

test "a saved level that can't be read is Steady, and costs no work" {
  player = visit()
  player.tap(2.5, 2.0)
  player.tab.store(:local, "airways.level", "oops")
  player.tab.reload()
  player.open_list()
  expect chosen_level(player) == ["Steady"] and player.aired() == "2 of 23 cells have air"
}

test "on a phone, the levels and every listed lung are in reach without scrolling sideways" {
  set_time_limit(120s)
  var work = Progress { current: tough_mouse }
  for mouse in List.filled_by(12, seed => shaped_puzzle(:mouse, seed).board) {
    work.sketches[mouse.to_text()] = [SavedCell { cell: mouse.lung.windpipe, right: :passage }]
  }

  (work.fresh["mouse"], work.fresh["whale"]) = (tough_mouse, largest_whale)
  player = visit(json.encode(work))
  player.tab.resize(390, 700)
  expect player.level_shown() == "Tough" and not player.tab.overflows_horizontally(css("html"))
  player.open_list()
  expect player.choice_count() == 32 + 14 and not player.tab.overflows_horizontally(css("dialog"))
  for label in ["Gentle", "Steady", "Tough"] {
    box = player.tab.bounding_box(label)
    expect box.x >= 0.0 and box.x + box.width <= 390.0 and box.y + box.height <= 700.0
  }

  player.tab.click("Fresh whale")
  expect player.aired() == "1 of 76 cells have air"
}

test "Next lung opens the list once all of the 32 are finished" {
  player = visit(json.encode(Progress { finished: atlas.all_names[1..].list() }))
  player.solve_first()
  player.tab.click("Next lung")
  expect player.tab.texts(css("dialog h2")) == ["Choose a lung"]
  expect player.tallies() == [23, 34, 49, 76].map(cells => "{cells} cells, 8 of 8 breathing")
  expect player.title() == "Mouse 1"
}
