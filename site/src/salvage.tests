import ./atlas
import ./helpers {
  fresh_puzzle, mouse_1, older_fox, older_mouse, part_of_answer, puzzle_from, solved, steady_fox,
  tough_mouse,
}
import ./puzzle { Puzzle }
import ./shelf
import ./species { Species }

const lungs: List<Text> = [mouse_1, older_mouse, older_fox, atlas.names(:whale)[0]]

// Each lung has a passage, a wall and notes. All but one have been finished before. There's also a
// blank mouse, which only its place in the list keeps.
fn sample() -> Progress {
  var saved = Progress { current: lungs[3], finished: [lungs[0], older_fox, lungs[3]] }
  saved.grown = [tough_mouse, older_fox, older_mouse]
  saved.fresh["fox"] = older_fox
  for name in lungs {
    windpipe = puzzle_from(name).board.lung.windpipe
    saved.sketches[name] = [
      SavedCell { cell: windpipe - 1, right: :passage, notes: [2, 3] },
      SavedCell { cell: windpipe, right: :wall },
    ]
  }

  saved
}

// A stretch of the sample's text that's about one lung.
data Part { lung: Text, start: Int, end: Int }

fn parts() -> List<Part> {
  saved = sample()
  text = json.encode(saved)
  var pieces = [(saved.current, json.quote(saved.current))].list()
  for name, cells in saved.sketches { pieces.push((name, "\"{name}\":{json.encode(cells)}")) }
  for name in saved.grown + saved.finished { pieces.push((name, json.quote(name))) }
  pieces.push((older_fox, "\"fox\":\"{older_fox}\""))

  var found = List<Part>(), end = 0
  for (lung, piece) in pieces {
    start = end + (text.bytes[end..].find_bytes(piece) else panic("it's in the text"))
    end = start + piece.size
    found.push(Part { lung, start, end })
  }

  found
}

fn work_on(saved: Progress, name: Str) -> (List<SavedCell>, Bool, Bool, Bool) {
  (
    saved.sketches.get(name) else [],
    saved.finished.has(name),
    saved.fresh.values().has(name),
    saved.current == name,
  )
}

fn opened(text: Str) -> Progress { read(text) else Progress {} }

fn expect_only_loss(saved: Progress, lung: Str, damaged: Str) {
  var found = opened(damaged)
  for other in lungs {
    if other != lung { expect work_on(found, other) == work_on(saved, other) }
  }

  others = saved.grown.filter(other => other != lung)
  expect found.grown.filter(name => others.has(name)) == others

  // Damage that leaves well-formed work can't be noticed. Whatever is dropped has to be told.
  is_as_written = { json.decode_strict<Progress>(damaged) == found } catch _ { false }
  expect found.has_lost_work != is_as_written

  found.has_lost_work = false
  expect opened(json.encode(found)) == found
}

test "whichever character of a lung's work is lost or changed, the others keep theirs" {
  set_time_limit(120s)
  stray = each("", "x", "7", `"`, "[", "]", "\{", "}", ":", ",", `\`)
  saved = sample()
  text = json.encode(saved)
  for part in parts() {
    for at in part.start..part.end {
      expect_only_loss(saved, part.lung, text[..at] + stray + text[at + 1..])
    }
  }
}

test "whatever takes the place of a stretch of a lung's work, the others keep theirs" (
  which: u8,
  from: u8,
  length: u8,
  stray: Text,
) {
  (saved, all) = (sample(), parts())
  text = json.encode(saved)
  part = all[Int(which) % all.size]
  start = part.start + Int(from) % (part.end - part.start)
  expect_only_loss(saved, part.lung, text[..start] + stray + text[min(start + length, part.end)..])
}

test "a word that strays among the finished lungs isn't taken for a heading" {
  saved = sample()
  (text, part) = (json.encode(saved), parts()[8])
  stray = each(`"fox`, `"fox":`, `"fresh`)
  expect_only_loss(saved, part.lung, text[..part.start] + stray + text[part.start..])
}

test "whatever the page saves is read back whole, with no word of damage" (seed: u8) {
  species = Species.all[seed % 4]
  var saved = Progress { current: atlas.names(species)[seed % 8] }
  grown = fresh_puzzle(:mouse, seed)
  saved.fresh["mouse"] = grown.board.to_text()
  if seed % 5 > 0 { expect shelf.add(edit saved, :fox, steady_fox) }
  for puzzle in [grown, puzzle_from(saved.current)] {
    sketch = part_of_answer(puzzle, seed)
    saved.keep(puzzle.board, sketch, seed % 3 == 0 or sketch.completes(puzzle))
  }

  expect opened(json.encode(saved)) == saved
}

test "work that's well formed but makes no sense is dropped and told, and the rest stays" {
  saved = sample()
  text = json.encode(saved)
  (lung, damaged) = each(
    // A cell that's outside the whale, a passage through its outline, and a clue that spoils a
    // puzzle.
    (lungs[3], text.replace(`"cell":69`, `"cell":1`)),
    (
      lungs[3],
      text.replace(`"cell":70,"right":"wall","down":"blank"`, `"cell":70,"down":"passage"`),
    ),
    (older_fox, text.replace("3......", "5......")),
  )

  expect damaged != text and opened(damaged).has_lost_work
  expect shelf.listed(opened(damaged), :fox).all(name => Puzzle.parse(name) is not none)
  expect_only_loss(saved, lung, damaged)
}

test "text that's cut short keeps the drawings before the cut" {
  saved = sample()
  found = opened(json.encode(saved)[..parts()[4].end - 1])
  expect found.has_lost_work and found.sketches.keys() == lungs[..3]
}

test "a damaged heading never makes a lung count as finished" {
  saved = Progress { ..sample(), finished: [] }
  heading = each("current", "sketches", "grown", "finished", "fresh")
  found = opened(json.encode(saved).replace(heading, "x"))
  expect found.has_lost_work and found.finished.is_empty()
  expect found.sketches == saved.sketches and found.fresh == saved.fresh
  expect found.grown == saved.grown
}

// An older page could save over the damage, which left a sound text with the record missing.
test "a whole drawing counts without its record, fresh or not, and that alone isn't damage" {
  var saved = sample()
  for puzzle in [atlas.names(:fox)[1], tough_mouse].map(name => puzzle_from(name)) {
    saved.keep(puzzle.board, solved(puzzle), true)
  }

  text = json.encode(Progress { ..saved, finished: sample().finished })
  expect opened(text) == saved and not is_damaged(text)
}

test "a name that couldn't have been grown is dropped and told, and the rest keep their order" {
  var damaged = sample()
  damaged.grown.push(each(tough_mouse, atlas.names(:fox)[0], "oops"))
  expect opened(json.encode(damaged)) == Progress { ..sample(), has_lost_work: true }
}

test "work on an outline of its own is read back whole, in cells that the usual one lacks too" (
  seed: u8,
) {
  var saved = Progress { current: tough_mouse }
  saved.fresh["fox"] = steady_fox
  for puzzle in [puzzle_from(tough_mouse), puzzle_from(steady_fox)] {
    sketch = part_of_answer(puzzle, seed)
    saved.keep(puzzle.board, sketch, seed % 3 == 0 or sketch.completes(puzzle))
  }

  expect opened(json.encode(saved)) == saved
}
