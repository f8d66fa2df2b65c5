import ./airway { Airway }
import ./atlas
import ./helpers { puzzle_from }

test "a fresh mouse isn't one of the eight, even where the setter comes up with one first" {
  set_time_limit(120s)
  expect setter.set(Species.mouse.lung(), 2, usual_effort)?.board.to_text()
    == atlas.boards(:mouse)[0]
  expect fresh_board(:mouse, 2, []) is some(board) and not atlas.has(board)
}

test "the same seed gives another puzzle once the player has the first" {
  set_time_limit(120s)
  first = fresh_board(:mouse, 0, []) else panic("the setter gave up")
  expect fresh_board(:mouse, 0, [first]) is some(second) and second != first
}

fn answer_of(board: Str) -> Airway { puzzle_from(board).answer }

test "new clues on the tree of one of the 32 aren't a fresh puzzle" {
  set_time_limit(8m)
  (species, seed, repeat, original) = each(
    (Species.mouse, 23757, "--.-.--/-..-.1-/1.3.11./.1.-..1/..---..", 0),
    (Species.fox, 31676, "--.-.--/-.3-Y2-/3....../..1-Y../1..-.../2Y1--YY/..---..", 7),
  )

  expect setter.set(species.lung(), seed, usual_effort)?.board.to_text() == repeat
  expect answer_of(repeat) == answer_of(atlas.boards(species)[original])
  expect fresh_board(species, seed, []) is some(board) and answer_of(board) != answer_of(repeat)
}

// With less effort the setter is quicker, and a quarter of its mice are still among the eight.
test "none of 60 mice and 30 foxes has the answer of one of the 32" {
  set_time_limit(120s)
  (species, count) = each((Species.mouse, 60), (Species.fox, 30))
  known = Species.all.flat_map(it => atlas.boards(it)).map(answer_of)
  for run in 0..count {
    expect fresh_board(species, run * tries, [], effort: 20) is some(board)
      and not known.has(answer_of(board))
  }
}

test "mice that are grown one after another all differ, until the setter finds no more" {
  set_time_limit(120s)
  seed = each(0..3)
  var grown = List<Text>(), known = atlas.boards(:mouse).map(answer_of)
  while fresh_board(:mouse, seed * 5000 + grown.size * tries, grown, effort: 0) is some(board) {
    expect not known.has(answer_of(board))
    known.push(answer_of(board))
    grown.push(board)
  }

  expect grown.size >= 8
}
