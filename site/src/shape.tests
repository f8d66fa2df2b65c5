import random
import ./atlas
import ./clues { Board }
import ./helpers { board, gentle_mouse, mouse_1, steady_fox, tough_mouse }
import ./outlines { cells_apart, faults }
import ./species { Species }

test "the usual outlines and three fresh ones are each of their own size" {
  for species in Species.all { expect Species.of(species.lung()) == species }
  expect [tough_mouse, gentle_mouse, steady_fox].map(text => Species.of(board(text).lung))
    == [some(Species.mouse), some(Species.mouse), some(Species.fox)]
}

test "breaking any one rule makes an outline illegal" {
  (text, fault) = each(
    ("--.-.--/-..-..-/......./...-.../..----.", "size"),
    ("--.-.--/-..-..-/......./...-.../...--..", "size"),
    ("--.-.--/-..-..-/-....../-..-.../.---.../.---.--", "pieces"),
    ("--.-.--/-..-..-/......./......./..----.", "column"),
    ("-----.---/---.-...-/--......./--..-..../--..-...-", "third"),
    ("--.-.--/-..-..-/......./...-.../.-.--..", "row gap"),
    ("--.-.--/...-..-/-....../...-.../-..--..", "column gap"),
    ("--.----/-..-.../......./...-.../..---..", "top"),
    ("----.-.----/---..-..---/.........--/---..-...--/----.--..--", "reach"),
    ("--.-.--/-..-..-/......./-..-.../-.---../-.-----/-.-----", "height"),
  )

  expect faults(text, :mouse) == [fault]
  expect Species.of(board(text).lung) is none
}

test "an outline may be right at each limit, and have empty rows and columns round it" {
  text = each(
    "---.-.---/--..-..--/........-/--..-...-/--..--..-",
    "--.-.--/-..-..-/......./...-.../-.---../-.-----",
    "---.-.---/--..-...-/--......./--..-..../---.--..-",
    "-----------/-----------/----.-.----/---..-..---/--.......--/--...-...--/--..---..--",
  )

  expect faults(text, :mouse).is_empty() and Species.of(board(text).lung) == :mouse
}

test "a walk of moved cells is legal just where the model of the rules says so" {
  set_time_limit(120s)
  species = Species.all[each(0..4)]
  rows = atlas.names(species)[0].split('/').list().map(row => "-{row}-")
  margin = "-".repeat(rows[0].size)
  var text = ([margin] + rows + [margin, margin]).join("/").into_bytes()
  var rng = random.new(each(0..2)), legal = 0
  for _ in 0..4000 {
    var next = copy text
    (from, to) = (rng.below(text.size), rng.below(text.size))
    if text[from] is '-' | '/' or text[to] != '-' { continue }
    next.swap(from, to)
    moved = Board.parse(next.utf8_lossy()) else continue
    is_legal = faults(next.utf8_lossy(), species).is_empty()
    expect Species.of(moved.lung) == if is_legal { some(species) } else { none }
    if is_legal { (text, legal) = (next, legal + 1) }
  }

  expect legal >= 10
}

test "moved cells are counted with the windpipes lined up, wherever those are in the grid" {
  usual = mouse_1
  (text, moved) = each(
    ("---------/---.-.---/--..-..--/-.......-/-...-...-/-..---..-", 0),
    ("---.-.---/--..-..--/........-/-...-...-/--.---..-", 1),
    ("--.----/--.-.--/-..-..-/......./...-.../-.---..", 1),
    ("--.-.--/...-.../......./...-.../-.---.-", 2),
    (gentle_mouse, 3),
    (tough_mouse, 3),
  )

  expect moved_cells(board(text).lung, board(usual).lung) == moved
  expect moved_cells(board(usual).lung, board(text).lung) == moved
  expect cells_apart(text, usual) == moved
  expect is_apart_from(board(text).lung, [usual]) == (moved >= 2)
}
