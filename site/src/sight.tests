// What's in sight on a phone, where the panel shows only a part of itself at a time.
import random
import test_tabs { css }
import ./atlas
import ./helpers { mouse_1 }
import ./player { Player, canvas, opened_at, visit }
import ./sketch { Refusal }
import ./wording { refusal_text }

with test_tabs

const hint_button = css(".hint .primary")
const newest_line = css(".hint li:last-child")

// The row of buttons stays put while the lines scroll, so it can cover one.
fn can_read_hint(player: Player) -> Bool {
  line = player.tab.bounding_box(newest_line)
  player.sees(newest_line)
    and player.sees(hint_button)
    and not line.overlaps(player.tab.bounding_box(css(".hint > .row")))
}

test "the first line of Mouse 1's eighth hint is in sight, with its button and its count" {
  player = visit(screen: (390, 844), has_touch: true)
  for _ in 0..21 { player.tab.tap(hint_button) }
  expect player.tab.texts(newest_line) == ["A has nowhere to send air, so it's a tip, of rank 1."]
  expect can_read_hint(player) and player.sees("Go on")
  expect player.sees(css(".hint .muted", text: "1 of 3"))
}

fn scroll_to_end_of_rules(player: Player) {
  player.tab.scroll_by(css("aside"), 0.0, 5000.0)
  expect player.sees(css("summary"))
}

test "at every step of every hint, its newest line, its button and the lung are in sight" {
  set_time_limit(5m)
  (screen, mouse, has_touch) = each(
    ((390, 844), 1, true),
    ((360, 640), 7, true),
    ((844, 390), 7, true),
    ((640, 360), 8, true),
    ((360, 640), 1, false),
  )

  (width, height) = screen
  player = visit(opened_at(atlas.names(:mouse)[mouse - 1]), screen: screen, has_touch: has_touch)
  player.tab.set_frame_rate(4)
  while not player.is_finished() {
    if has_touch { player.tab.tap(hint_button) } else { player.tab.click(hint_button) }
    expect not player.tab.overflows_horizontally(css("html, aside"))
    if not player.is_hinting() { continue }
    expect can_read_hint(player) and player.sees_lung()

    // The newest line is the current one, and on an upright phone it's below all of the picture.
    line = player.tab.bounding_box(css(".hint li:last-child[aria-current=true]"))
    lung = player.tab.bounding_box(canvas)
    expect lung.y >= 0.0 and line.y + line.height <= F64(height)
    expect width > height or lung.y + lung.height <= line.y
  }
}

// A whale has the longest lines, and hints that run to two figures.
test "a hint's next line comes into sight from wherever the panel was, on any phone" {
  set_time_limit(5m)
  (width, height) = each((360, 640), (640, 360), (932, 430))
  player = visit(opened_at(atlas.names(:whale)[7]), screen: (width, height), has_touch: true)
  for step in 0..120 {
    if step % 5 == 0 { scroll_to_end_of_rules(player) }
    player.tab.press("h")
    if player.is_hinting() { expect can_read_hint(player) }
  }
}

test "a hint stays in sight when the phone is turned" {
  player = visit(screen: (640, 360), has_touch: true)
  for _ in 0..19 { player.tab.tap(hint_button) }
  expect player.tab.is_visible("4 of 4")
  for (width, height) in [(360, 640), (640, 360)] {
    player.tab.resize(width, height)
    expect can_read_hint(player)
  }
}

const trouble = css("#trouble")

fn sees_finish(player: Player) -> Bool {
  player.sees(css(".finish h2", text: "It breathes.")) and player.sees("Next lung")
}

// It changes whenever the panel scrolls.
fn panel_offset(player: Player) -> F64 { player.tab.bounding_box(css(".status-area")).y }

test "after Mouse 7's long hints, Hint is in sight, and so are a refusal and the finish" {
  set_time_limit(120s)
  player = visit(opened_at(atlas.names(:mouse)[6]), screen: (390, 844), has_touch: true)
  for _ in 0..5 { _ = player.follow_hint() }
  expect player.sees(css(".hint .primary", text: "Hint"))
  player.drag([(0.0, 3.0), (1.0, 3.0), (1.0, 4.0), (0.0, 4.0), (0.0, 3.0)])
  expect player.trouble()
    == "That would close a loop, and every cell has just one route to the windpipe."
  expect player.sees(trouble)
  player.tab.press("ctrl+z")
  while not player.is_finished() { _ = player.follow_hint() }
  expect sees_finish(player)
}

test "down in the rules, an ordinary mark leaves the panel where it is, and the last one doesn't" {
  player = visit(screen: each((390, 844), (360, 640), (640, 360), (932, 430)), has_touch: true)
  player.draw_all_but_the_last()
  player.tap(0.5, 4.0)
  scroll_to_end_of_rules(player)
  before = panel_offset(player)
  player.tap(0.5, 4.0)
  expect player.aired() == "22 of 23 cells have air" and panel_offset(player) == before
  player.tap(1.5, 3.0)
  expect sees_finish(player)
}

type Move = tap | key | hint | escape | undo

fn make(player: Player, move: Move, edit rng: random.Rng) {
  (column, row) = (F64(rng.below(6)), F64(1 + rng.below(3)))
  match move {
    :tap if rng.chance(0.5) => player.tap(column + 0.5, row)
    :tap => player.tap(column, row + 0.5)
    :key => player.tab.press("shift+{["left", "right", "up", "down"][rng.below(4)]}")
    :hint => player.tab.press("h")
    :escape => player.tab.press("escape")
    :undo => player.tab.press("ctrl+z")
  }
}

test "wherever the panel is, it shows whatever a move brings up, and otherwise stays where it is" {
  set_time_limit(5m)
  (screen, seed) = each(((360, 640), 1), ((640, 360), 2), ((932, 430), 3))
  player = visit(screen: screen, has_touch: true)
  var rng = random.new(seed), warning = "", met = Set<Text>()
  for count in 0..300 {
    if count >= 100 and met.size == 5 { break }
    player.tab.scroll_by(css("aside"), 0.0, F64(rng.below(900) - 300))
    (offset, was_hinting, said) = (panel_offset(player), player.is_hinting(), player.trouble())
    move = if rng.chance(0.5) { Move.tap } else { Move.all[rng.below(5)] }
    make(player, move, edit rng)

    words = player.trouble()
    is_refusal = Refusal.all.any(it => refusal_text(it) == words)
    var news = List<(Text, Bool)>()
    if is_refusal and words != said { news.push(("refusal", player.sees(trouble))) }
    if not is_refusal and words != "" and words != warning {
      news.push(("warning", player.sees(trouble)))
    }

    if was_hinting and not player.is_hinting() { news.push(("Hint", player.sees(hint_button))) }
    if move == :hint and player.is_hinting() { news.push(("line", can_read_hint(player))) }

    // A refusal that was already showing may be the old one, or another like it.
    if news.is_empty() and not is_refusal { news.push(("nothing", panel_offset(player) == offset)) }
    for (kind, is_right) in news {
      expect (kind, is_right) == (kind, true)
      met.add(kind)
    }

    if not is_refusal { warning = words }
  }

  expect met.size == 5
}

test "a refusal comes into sight each time, and the warning that it hid isn't new" {
  player = visit(screen: (360, 640), has_touch: true)
  player.drag([(3.0, 2.0), (5.0, 2.0)])
  player.tap(4.0, 2.5)
  player.tap(4.0, 2.0)
  is_by_key = each(true, false)
  for _ in 0..2 {
    scroll_to_end_of_rules(player)
    if is_by_key { player.tab.press("shift+up") } else { player.tap(4.0, 1.5) }
    expect player.trouble() == "A passage can't split more than two ways." and player.sees(trouble)
  }

  scroll_to_end_of_rules(player)
  before = panel_offset(player)
  player.tap(0.5, 4.0)
  expect player.trouble() == "The branches beyond a 1 already make rank 2."
  expect panel_offset(player) == before
}

test "a warning that a refusal has hidden from the start comes into sight at the next mark" {
  player = visit(screen: (360, 640), has_touch: true)
  player.drag([(3.0, 2.0), (5.0, 2.0)])
  player.drag([(4.0, 1.0), (5.0, 1.0), (5.0, 2.0)])
  player.drag([(4.0, 1.0), (4.0, 2.0), (4.0, 3.0)])
  expect player.trouble().starts_with("That would close a loop")
  scroll_to_end_of_rules(player)
  player.tap(0.5, 4.0)
  expect player.trouble() == "The branches beyond a 1 already make rank 2." and player.sees(trouble)
}

test "when one mark ends a hint and brings a warning, both show if they can, and otherwise Hint" {
  (screen, has_room) = each(((360, 640), true), ((412, 400), false))
  player = visit(screen: screen, has_touch: true)
  for key in ["w", "h"] { player.tab.press(key) }
  scroll_to_end_of_rules(player)
  player.tab.press("shift+left")
  expect player.trouble() == "Walls have cut a cell off from the windpipe."
  expect player.sees(hint_button) and player.sees(trouble) == has_room
}

test "a lung that's opened shows its finish or its warning, even if the last had the same" {
  set_time_limit(120s)
  player = visit(screen: (360, 640), has_touch: true)
  is_solved = each(true, false)
  for (name, next) in [(mouse_1, "Mouse 2"), (atlas.names(:mouse)[1], "Mouse 1")] {
    if is_solved {
      player.finish(name)
    } else {
      for key in ["escape", "w", "shift+left", "shift+right"] { player.tab.press(key) }
    }

    scroll_to_end_of_rules(player)
    player.switch_to(css(".choice[aria-label^=\"{next}\"]"))
  }

  expect if is_solved {
    sees_finish(player)
  } else {
    player.trouble() != "" and player.sees(trouble)
  }
}

test "the notice of damage and the finish can both be read on the smallest phone" {
  player = visit(screen: (360, 640), has_touch: true)
  player.solve_first()
  player.tab.store(:local, "airways", player.saved_text().replace("finished", "finishel"))
  player.tab.reload()
  expect sees_finish(player) and player.sees(css(".lost-work span")) and player.sees("Dismiss")
}
