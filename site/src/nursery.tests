import ./atlas

test "a fresh mouse isn't one of the eight, even where the setter comes up with one first" {
  set_time_limit(120s)
  expect setter.set(Species.mouse.lung(), 2, effort)?.board.to_text() == atlas.boards(:mouse)[0]
  expect fresh_board(:mouse, 2) is some(board) and not atlas.has(board)
}
