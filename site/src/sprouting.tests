// Growing a lung in the page: its level, and the setter giving up or being called off.
import json
import test_tabs { becomes_true, css, wait }
import ./helpers { board }
import ./outlines { cells_apart }
import ./player { NothingGrew, Player, visit }
import ./progress { Progress }
import ./saved_sketch { SavedCell }

with test_tabs

fn chosen_level(player: Player) -> List<Text> {
  player.tab.texts(css("dialog [aria-pressed=true]"))
}

// Follows Hint to the end, and gives the most lines that one had.
fn longest_hint_on(player: Player) -> Int {
  player.tab.set_frame_rate(1)
  var longest = 0
  while not player.is_finished() {
    lines = player.follow_hint().strip_prefix("1 of ")?.to_int() else panic("it has no count")
    longest = max(longest, lines)
  }

  longest
}

test "the level is Steady at first and lasts through a reload, and a sprout gives just that level" {
  set_time_limit(8m)
  player = visit()
  player.open_list()
  expect chosen_level(player) == ["Steady"]
  player.tab.click("Gentle")
  player.tab.reload()
  _ = player.grow("whale")
  expect player.aired() == "1 of 76 cells have air" and player.level_shown() == "Gentle"
  expect longest_hint_on(player) <= 4

  player.choose_level("Tough")
  _ = player.grow("mouse")
  expect player.aired() == "1 of 23 cells have air" and player.level_shown() == "Tough"
  expect longest_hint_on(player) >= 8
}

test "a saved level that can't be read is Steady, and costs no work" {
  player = visit()
  player.tap(2.5, 2.0)
  player.tab.store(:local, "airways.level", "oops")
  player.tab.reload()
  player.open_list()
  expect chosen_level(player) == ["Steady"] and player.aired() == "2 of 23 cells have air"
}

test "closing the dialog calls off a fresh lung" {
  player = visit()
  player.switch_to("Grow a fresh mouse")
  player.tab.click("Close")
  wait(1s)
  expect player.title() == "Mouse 1"
}

test "choosing another level calls the setter off, even in another tab" {
  set_time_limit(120s)
  player = visit()
  player.tap(2.5, 2.0)
  player.switch_to("Tough")
  before = player.saved_text()
  player.tab.click("Grow a fresh whale")
  expect player.is_growing()
  if each(true, false) {
    player.tab.click("Gentle")
  } else {
    player.tab.store(:local, "airways.level", `"gentle"`)
  }

  wait(30s)
  expect chosen_level(player) == ["Gentle"] and player.tab.count(css("[aria-busy=true]")) == 0
  expect player.choice_count() == 32 and player.saved_text() == before
  expect player.title() == "Mouse 1" and player.aired() == "2 of 23 cells have air"
}

test "choosing the same level again lets the setter go on" {
  player = visit()
  player.switch_to("Grow a fresh mouse")
  player.tab.click("Steady")
  expect becomes_true(5s, () => player.title() == "Fresh mouse")
}

// With this, every new tab draws the same random numbers.
data SameSeed {}

SameSeed is Random {
  fn below(self, n: Int) -> Int { 0 }
  fn bytes(self, n: Int) -> List<u8> { List.filled(n, u8(0)) }
}

// The setter tries the same outlines each time, until all that it can use are listed.
test "nothing changes when the setter gives up" with Random = SameSeed {} {
  set_time_limit(5m)
  var player = visit(), grown = 0, before = ""
  loop {
    _ = player.grow("mouse") catch NothingGrew(_) { break }
    grown += 1
    expect grown <= 20
    player.tab.close()
    player = visit()
    player.tab.press("shift+left")
    before = player.saved_text()
  }

  expect player.tab.texts(css("dialog [role=status]"))
    == ["The setter found no steady mouse. Try again."]
  expect grown >= 2 and player.choice_count() == 32 + grown and player.saved_text() == before
  player.pick("Close")
  expect player.title() == "Fresh mouse" and player.aired() == "2 of 23 cells have air"
  expect player.tab.is_enabled("Undo")
}

test "a mouse keeps clear of one that another tab lists while the setter is at work"
    with Random = SameSeed {} {
  set_time_limit(5m)

  // Left alone, the setter would grow the same mouse in each new tab.
  var player = visit(), grown = List<Text>()
  for _ in 0..2 {
    grown.push(player.grow("mouse"))
    player.tab.store(:local, "airways", json.encode(Progress {}))
    player.tab.close()
    player = visit()
  }

  expect grown[0] == grown[1]
  var theirs = Progress {}
  theirs.sketches[grown[0]] = [SavedCell { cell: board(grown[0]).lung.windpipe, right: :passage }]
  player.switch_to("Grow a fresh mouse")
  player.tab.store(:local, "airways", json.encode(theirs), is_heard: each(true, false))
  expect becomes_true(60s, () => not player.has_dialog())
  after = player.saved_work()
  expect after.sketches == theirs.sketches and after.fresh.get("mouse") == after.current
  expect cells_apart(after.current, grown[0]) >= 2
}
