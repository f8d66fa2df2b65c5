// The puzzle that's being played.
import ./puzzle { Puzzle }
import ./sketch { Sketch }
import ./survey { Survey }

pub var puzzle = Puzzle.parse(
  "---.-.---/--2.-..--/-...-2..-/........./.2..-Y232/2.1.-3.../.2..--.2Y/3..----.."
) else panic("it's a puzzle")

pub var sketch = Sketch(@puzzle.board.lung)

pub live survey = Survey(@puzzle.board, @sketch)
