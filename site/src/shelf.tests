// The rules of the shelf. shelf_page.tests has it as the player sees it.
import json
import random
import ./helpers {
  board, fresh_puzzle, gentle_mouse, grown_foxes, grown_mice, mouse_1, part_of_answer, puzzle_from,
  solved, steady_fox, tough_mouse,
}
import ./salvage
import ./saved_sketch { SavedCell }
import ./setter
import ./sketch { Sketch }

test "a finished puzzle goes with the fifth after it, unless it's one of the 32 or is being drawn again" {
  own = each(fresh_puzzle(:mouse, 1).board.to_text(), gentle_mouse)
  first = each(own, mouse_1)
  is_drawn_again = each(false, true)
  puzzle = puzzle_from(first)
  var progress = Progress {}
  progress.fresh["mouse"] = first
  progress.keep(puzzle.board, solved(puzzle), true)
  if is_drawn_again {
    progress.keep(puzzle.board, part_of_answer(puzzle, 1), false)
  }

  for mouse in grown_mice[..4] { expect add(edit progress, :mouse, mouse) }
  expect progress.sketches.has(first) and progress.finished.has(first)
  expect add(edit progress, :mouse, grown_mice[4])
  expect progress.sketches.has(first) == (first != own or is_drawn_again)
  expect progress.finished.has(first) == (first != own or is_drawn_again)
  older: List<Text> = if first == own and is_drawn_again { [own] } else { [] }
  expect listed(progress, :mouse) == older + grown_mice[..5]
  expect listed(progress, :fox).is_empty()
}

test "a finished fresh puzzle keeps its outline from being grown again until it's cleared" {
  puzzle = puzzle_from(tough_mouse)
  name = puzzle.board.to_text()
  var progress = Progress {}
  progress.keep(puzzle.board, solved(puzzle), true)
  expect not add(edit progress, :mouse, name)
  progress.keep(puzzle.board, Sketch(puzzle.board.lung), false)
  expect not add(edit progress, :mouse, name)

  // An older page stopped listing one that was started over, but still counted it as finished.
  progress = Progress { finished: [name] }
  expect add(edit progress, :mouse, name) and progress.finished.is_empty()
  expect not add(edit progress, :mouse, name)
}

test "an older page's earlier puzzles keep the order that it listed, even when they're started over" {
  var progress = Progress {}
  own = fresh_puzzle(:mouse, 1).board.to_text()
  for puzzle in [own, tough_mouse, gentle_mouse].map(text => puzzle_from(text)) {
    progress.sketches[puzzle.board.to_text()] = [
      SavedCell { cell: puzzle.board.lung.windpipe, right: :passage },
    ]
  }

  (newest, wanted) =
    each((own, [tough_mouse, gentle_mouse, own]), (tough_mouse, [own, gentle_mouse, tough_mouse]))

  progress.fresh["mouse"] = newest
  expect listed(progress, :mouse) == wanted
  for name in wanted.reversed() {
    progress.keep(board(name), Sketch(board(name).lung), false)
    expect listed(progress, :mouse) == wanted
  }
}

test "a puzzle isn't added if its outline is illegal, or within one cell of a listed one" {
  var progress = Progress {}
  expect add(edit progress, :mouse, tough_mouse)
  before = copy progress
  outline = each(
    "--.-.--/-..-..-/......./...-.../..---..",
    "--.-.--/...-..-/......./...-.../..----.",
    "---.--.--/-...-...-/-......../-..--...-/--.---.--",
    "--.-.--/-..-..-/......./...-.../..----.",
    steady_fox,
  )

  refused = setter.set(board(outline).lung, 0, 0) else panic("the setter gave up")
  expect not add(edit progress, :mouse, refused.board.to_text()) and progress == before
}

type Drawing = blank | partway | whole

fn drawn(name: Str, drawing: Drawing) -> Sketch {
  puzzle = puzzle_from(name)
  lung = puzzle.board.lung
  if drawing == :whole { return solved(puzzle) }
  var sketch = Sketch(lung)
  if drawing == :partway { sketch.toggle_note(lung.windpipe, 3) }
  sketch
}

fn draw(edit progress: Progress, name: Str, drawing: Drawing) {
  progress.keep(board(name), drawn(name, drawing), drawing == :whole)
}

test "a partway puzzle stays past the five, and once it's finished or blank goes with the next" {
  var progress = Progress {}
  for mouse in grown_mice[..2] { expect add(edit progress, :mouse, mouse) }
  draw(edit progress, grown_mice[1], :partway)
  for mouse in grown_mice[2..8] { expect add(edit progress, :mouse, mouse) }
  draw(edit progress, grown_mice[1], each(Drawing.blank, Drawing.whole))
  expect listed(progress, :mouse) == grown_mice[1..2].list() + grown_mice[3..8]
  expect add(edit progress, :mouse, grown_mice[8])
  expect listed(progress, :mouse) == grown_mice[4..]
  expect not json.encode(progress).contains(grown_mice[1])
}

test "all of an older page's earlier puzzles stay until the next arrives, however many there are" {
  var progress = Progress {}
  for mouse in grown_mice[..7] { draw(edit progress, mouse, :whole) }
  progress.grown.clear()
  progress.fresh["mouse"] = grown_mice[7]
  wanted = grown_mice[..7].sorted() + grown_mice[7..8]
  expect add(edit progress, :fox, steady_fox) and listed(progress, :mouse) == wanted
  expect add(edit progress, :mouse, grown_mice[8])
  expect listed(progress, :mouse) == wanted[4..].list() + grown_mice[8..]
}

// The model of the shelf has one of these for every lung that was ever grown. Its age is a number.
data Grown {
  name: Text,
  species: Species,
  grown_at: Int,
  drawing: Drawing = :blank,
  was_finished: Bool = false,
  is_listed: Bool = true,
}

// Any lung may be drawn on, since a tab could still be showing one that has left.
test "the shelf matches a model, whatever is drawn between one growing and the next" (seed: u8) {
  set_time_limit(120s)
  var progress = Progress {}, lungs = List<Grown>(), rng = random.new(seed)
  draw(edit progress, mouse_1, :whole)
  for now in 1..=30 {
    species = if rng.chance(0.6) { Species.mouse } else { Species.fox }
    supply = if species == :mouse { grown_mice } else { grown_foxes }
    unused = supply.get(lungs.count(it => it.species == species))
    if unused is some(name) and (lungs.is_empty() or rng.chance(0.6)) {
      expect add(edit progress, species, name)
      lungs.push(Grown { name, species, grown_at: now })
      times = lungs.filter(it => it.species == species).map(it => it.grown_at)
      for edit lung in lungs {
        is_old = lung.species == species and times.count(time => time > lung.grown_at) >= 5
        if is_old and lung.drawing != :partway {
          (lung.is_listed, lung.was_finished, lung.drawing) = (false, false, :blank)
        }
      }
    } else {
      edit lung = lungs[rng.below(lungs.size)]
      drawing = Drawing.all[rng.below(3)]
      draw(edit progress, lung.name, drawing)
      if not lung.is_listed and drawing != :blank { (lung.is_listed, lung.grown_at) = (true, -now) }
      lung.drawing = drawing
      if drawing == :whole { lung.was_finished = true }
    }

    row = lungs.filter(it => it.species == species and it.is_listed).sorted_by(it => it.grown_at)
    expect listed(progress, species) == row.map(it => it.name)
  }

  text = json.encode(progress)
  expect salvage.read(text) == progress
  expect progress.sketch_of(board(mouse_1)) == drawn(mouse_1, :whole)
  for lung in lungs {
    expect progress.sketch_of(board(lung.name)) == drawn(lung.name, lung.drawing)
    expect progress.finished.has(lung.name) == lung.was_finished
    expect text.contains(lung.name) == lung.is_listed
  }
}
