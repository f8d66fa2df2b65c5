import ./atlas

test "a fresh mouse isn't one of the eight, even where the setter comes up with one first" {
  set_time_limit(120s)
  expect setter.set(Species.mouse.lung(), 2, effort)?.board.to_text() == atlas.boards(:mouse)[0]
  expect fresh_board(:mouse, 2, []) is some(board) and not atlas.has(board)
}

test "the same seed gives another puzzle once the player has the first" {
  set_time_limit(120s)
  first = fresh_board(:mouse, 0, []) else panic("the setter gave up")
  expect fresh_board(:mouse, 0, [first]) is some(second) and second != first
}
