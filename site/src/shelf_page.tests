// The row of fresh lungs that each size keeps, as the player sees it.
import json
import test_tabs { becomes_true, css, wait }
import ./atlas
import ./helpers {
  board, grown_mice, longest_hint, puzzle_from, shaped_puzzle, solved, tough_mouse,
}
import ./outlines { cells_apart, faults }
import ./player { Player, picture_of, visit }
import ./progress { Progress }
import ./shelf

with test_tabs

// The label of each fresh lung in the open dialog, from the top.
fn labels(player: Player) -> List<Text> {
  var found = List<Text>()
  for shelf in 1..=4 {
    tiles = ".shelf:nth-of-type({shelf}) .fresh .tile"
    for place in 1..=player.tab.count(css(tiles)) {
      found.push(
        player.tab.attribute(css("{tiles}:nth-child({place}) .choice"), "aria-label") else ""
      )
    }
  }

  found
}

// The list has just these fresh lungs, each with its own picture.
fn expect_listed(player: Player, wanted: [Text], names: [Text]) {
  player.open_list()
  expect labels(player) == wanted
  expect wanted.map(label => player.pictured(label)) == names.map(name => picture_of(name))
  player.pick("Close")
}

fn five(size: Str) -> List<Text> {
  List.filled_by(4, index => "Earlier {size} {index + 1}") + ["Fresh {size}"]
}

fn levels(player: Player) -> List<Text> {
  player.open_list()
  expect becomes_true(5s, () => player.tab.count(css(".level.unknown")) == 0)
  words = player.tab.texts(css(".tile:has(.outline) .level"))
  player.pick("Close")
  words
}

test "a finished mouse stays when the next is grown, and isn't counted among the eight" {
  set_time_limit(120s)
  player = visit()
  first = player.grow("mouse")
  player.finish(first)
  second = player.grow("mouse")
  expect_listed(player, ["Earlier mouse 1, finished", "Fresh mouse"], [first, second])
  player.tab.reload()
  player.open_list()
  expect player.tallies()[0] == "23 cells, 0 of 8 breathing"
  player.pick("Earlier mouse 1, finished")
  expect player.aired() == "23 of 23 cells have air" and player.tab.is_visible("It breathes.")
  player.tab.click("Next lung")
  expect player.title() == "Mouse 1"
}

test "five blank mice are listed in the order in which they were grown, and a sixth ends the first" {
  set_time_limit(3m)
  player = visit()
  var mice = List<Text>()
  for _ in 0..5 { mice.push(player.grow("mouse")) }
  expect_listed(player, five("mouse"), mice)
  expect levels(player).join(" ") == "Steady Steady Steady Steady Steady"
  mice.push(player.grow("mouse"))
  expect_listed(player, five("mouse"), mice[1..])
  player.tab.reload()
  expect_listed(player, five("mouse"), mice[1..])
}

test "the oldest goes whatever its level, even if it was just opened, and nothing of it is saved" {
  set_time_limit(5m)
  player = visit()
  player.choose_level("Gentle")
  gentle = player.grow("mouse")
  player.finish(gentle)
  player.choose_level("Steady")
  var mice = List<Text>()
  for _ in 0..4 { mice.push(player.grow("mouse")) }
  player.switch_to("Earlier mouse 1, finished")
  expect player.level_shown() == "Gentle" and player.saved_text().contains(gentle)
  player.choose_level("Tough")
  mice.push(player.grow("mouse"))
  expect_listed(player, five("mouse"), mice)
  expect levels(player).join(" ") == "Steady Steady Steady Steady Tough"
  expect not player.saved_text().contains(gentle)
  expect player.tab.stored_keys(:local).sorted() == ["airways", "airways.level"]
}

test "growing six mice leaves five foxes as they were" {
  set_time_limit(5m)
  player = visit()
  var foxes = List<Text>(), mice = List<Text>()
  for _ in 0..5 { foxes.push(player.grow("fox")) }
  for _ in 0..6 { mice.push(player.grow("mouse")) }
  expect_listed(player, five("mouse") + five("fox"), mice[1..].list() + foxes)
}

test "a finished mouse that's started over keeps its place, and opens blank" {
  set_time_limit(120s)
  player = visit()
  var mice = [player.grow("mouse")].list()
  player.finish(mice[0])
  for _ in 0..2 { mice.push(player.grow("mouse")) }
  player.switch_to("Earlier mouse 1, finished")
  player.start_over()
  for _ in 0..2 {
    expect_listed(player, ["Earlier mouse 1, finished", "Earlier mouse 2", "Fresh mouse"], mice)
    player.switch_to("Fresh mouse")
    player.switch_to("Earlier mouse 1, finished")
    expect player.aired() == "1 of 23 cells have air"
    player.tab.reload()
  }
}

test "a finished mouse that an older page saved stays when the next is grown" {
  set_time_limit(120s)
  var work = Progress {}
  work.keep(board(tough_mouse), solved(puzzle_from(tough_mouse)), true)
  player = visit(
    `{"current":"NAME","sketches":DRAWN,"finished":["NAME"],"fresh":{"mouse":"NAME"},"has_lost_work":false}`
      .replace("NAME", tough_mouse)
      .replace("DRAWN", json.encode(work.sketches))
  )

  next = player.grow("mouse")
  expect_listed(player, ["Earlier mouse 1, finished", "Fresh mouse"], [tough_mouse, next])
  player.switch_to("Earlier mouse 1, finished")
  expect player.level_shown() == "Tough" and player.tab.count(css("[role=alert]")) == 0
  expect player.tab.texts(css(".finish p"))
    == ["One tree fills all 23 cells, from 9 tips to a windpipe of rank 3."]
}

test "closing the dialog while the setter is at work leaves five whales as they were" {
  set_time_limit(120s)
  whales = List.filled_by(5, seed => shaped_puzzle(:whale, seed).board.to_text())
  var work = Progress {}
  for whale in whales { expect shelf.add(edit work, :whale, whale) }
  player = visit(json.encode(work))
  player.switch_to("Grow a fresh whale")
  expect player.is_growing()
  player.pick("Close")
  wait(30s)
  expect_listed(player, five("whale"), whales)
  expect player.saved_work() == work
}

test "a lung that's begun after another tab has cleared it away is listed again, as the oldest" {
  set_time_limit(120s)
  var work = Progress { current: grown_mice[0] }
  for mouse in grown_mice[..5] { expect shelf.add(edit work, :mouse, mouse) }
  (first, second) = (visit(json.encode(work)), visit())
  mice = grown_mice[..5].list() + [second.grow("mouse")]
  expect_listed(first, five("mouse"), mice[1..])
  first.tab.press("escape")
  first.tab.press("shift+left")
  second.open_list()
  expect labels(second).size == 6
  expect second.pictured("Earlier mouse 1, started") == picture_of(mice[0])
}

test "two tabs list foxes in the order in which either grew them, on a row below Fox 8" {
  set_time_limit(3m)
  (first, second) = (visit(), visit())
  foxes = [first.grow("fox"), second.grow("fox"), first.grow("fox")]
  wanted: List<Text> = ["Earlier fox 1", "Earlier fox 2", "Fresh fox"]
  second.tab.resize(390, 700)
  for (player, width) in [(first, 1200.0), (second, 390.0)] {
    expect_listed(player, wanted, foxes)
    player.open_list()
    expect_row(player, wanted, "Fox", width)
  }

  second.tab.click("Earlier fox 1")
  expect second.saved_work().current == foxes[0]
}

// The lungs and then the sprout go from left to right, under the eight and within the screen.
fn expect_row(player: Player, wanted: [Text], size: Str, width: F64) {
  wait(1s)
  expect not player.tab.overflows_horizontally(css("dialog"))
  eighth = player.tab.bounding_box(css("#level-of-{size.lower_ascii()}-8"))
  start = player.tab.bounding_box(wanted[0])
  expect start.y >= eighth.y + eighth.height
  var edge = 0.0
  for label in wanted.list() + ["Grow a fresh {size.lower_ascii()}"] {
    box = player.tab.bounding_box(css("dialog [aria-label=\"{label}\"]"))
    expect box.x >= edge and start.y <= box.y and box.y + box.height <= start.y + start.height
    edge = box.x + box.width
  }

  expect edge <= width
}

test "five lungs and the sprout fit on one row, even on a phone" {
  var work = Progress {}
  for mouse in grown_mice[..5] { expect shelf.add(edit work, :mouse, mouse) }
  player = visit(json.encode(work))
  width = each(390, 1200)
  player.tab.resize(width, 700)
  player.open_list()
  expect_row(player, five("mouse"), "Mouse", F64(width))
}

test "the dialog says which fresh lungs are kept" {
  player = visit()
  player.open_list()
  expect player.tab.texts(css("dialog [role=status]")) == [
    "The sprout grows a fresh puzzle. Each size keeps its last five, and any that you're partway through.",
  ]
}

test "a fresh lung can be grown, played and found again, and a blank one stays beside the next" {
  set_time_limit(120s)
  player = visit()
  player.switch_to("Grow a fresh fox")
  expect becomes_true(5s, () => player.title() == "Fresh fox")
  player.tab.press("shift+left")
  player.tab.reload()
  expect player.aired() == "2 of 34 cells have air"
  player.switch_to("Mouse 2")
  player.switch_to("Fresh fox, started")
  expect player.aired() == "2 of 34 cells have air"
  player.start_over()
  _ = player.grow("fox")
  player.open_list()
  expect player.choice_count() == 34
  expect (player.tab.stored(:local, "airways") else "").contains(`"sketches":{}`)
}

test "growing a fresh lung leaves a half-drawn one to go back to, even one in another tab" {
  set_time_limit(120s)
  (first, second) = (visit(), visit())
  _ = first.grow("fox")
  first.tab.press("shift+left")
  _ = second.grow("fox")
  expect first.aired() == "2 of 34 cells have air" and second.aired() == "1 of 34 cells have air"
  second.switch_to("Earlier fox 1, started")
  expect second.aired() == "2 of 34 cells have air"
}

test "a lung that's begun after another tab has grown the next can be found again" {
  set_time_limit(120s)
  (first, second) = (visit(), visit())
  _ = first.grow("fox")
  _ = second.grow("fox")
  first.tab.press("shift+left")
  first.tab.reload()
  first.switch_to("Earlier fox 1, started")
  expect first.aired() == "2 of 34 cells have air"
}

test "twelve steady mice are all listed as started, and each has a legal outline and picture of its own" {
  set_time_limit(5m)
  player = visit()
  var grown = List<Text>()
  for _ in 0..12 {
    mouse = player.grow("mouse")
    player.tab.press("escape")
    player.tab.press("shift+left")
    expect 5 <= longest_hint(puzzle_from(mouse)) <= 7 and player.level_shown() == "Steady"
    expect faults(mouse, :mouse).is_empty() and player.aired() == "2 of 23 cells have air"
    expect (atlas.names(:mouse) + grown).all(other => cells_apart(mouse, other) >= 2)
    grown.push(mouse)
  }

  player.tab.reload()
  player.open_list()
  expect player.choice_count() == 32 + 12 and player.tab.count(css(".choice.started")) == 12
  for index, mouse in grown[..11] {
    expect player.pictured("Earlier mouse {index + 1}, started") == picture_of(mouse)
  }

  expect player.pictured("Fresh mouse, started") == picture_of(grown[11])
}
