import json
import test_tabs { becomes_true, css }
import ./helpers { label_by_hints, older_fox, older_mouse, puzzle_from }
import ./player { visit }
import ./progress { Progress }

with test_tabs

test "the list gives the level of each of the 32 in a word, which describes its button" {
  player = visit()
  player.open_list()
  words = player.tab.texts(css(".shelf .level"))
  expect words.map(word => word.first_bytes(1)).join("") == "GGGSGGTTGSSGSSTTSSSTTTTSTSTTTTTT"
  expect words[2..4] == ["Gentle", "Steady"] and words[6] == "Tough"
  expect player.tab.attribute("Mouse 7", "aria-describedby") == "level-of-mouse-7"
  expect player.tab.texts(css("#level-of-mouse-7")) == ["Tough"]
}

test "Mouse 4 is Steady when it's blank, half drawn and finished, and its longest hint has 6 lines" {
  set_time_limit(120s)
  player = visit()
  expect player.level_shown() == "Gentle"
  player.switch_to("Mouse 4")
  var beginnings = List<Text>()
  while not player.is_finished() {
    expect player.level_shown() == "Steady"
    beginnings.push(player.follow_hint())
  }

  expect beginnings.max() == "1 of 6" and player.level_shown() == "Steady"
  player.tab.reload()
  expect player.level_shown() == "Steady"
}

test "each saved fresh lung shows its own level, in the list and when it's opened" {
  expect [older_mouse, older_fox].map(it => label_by_hints(puzzle_from(it))) == ["Gentle", "Steady"]
  var saved = Progress { current: older_fox }
  (saved.fresh["mouse"], saved.fresh["fox"]) = (older_mouse, older_fox)
  player = visit(json.encode(saved))
  expect player.title() == "Fresh fox" and player.level_shown() == "Steady"
  player.open_list()
  expect becomes_true(5s, () => player.tab.texts(css("#level-of-fresh-mouse")) == ["Gentle"])
  expect player.tab.texts(css("#level-of-fresh-fox")) == ["Steady"]
  player.tab.click("Fresh mouse")
  expect player.level_shown() == "Gentle"
}
