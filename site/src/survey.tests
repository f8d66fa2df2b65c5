import ./helpers { at, board, sketch_from }

fn survey_of(clues: Str, arrows: Str) -> Survey {
  Survey(board(clues), sketch_from(board(clues).lung, arrows))
}

test "air and ranks follow only the passages that reach the windpipe" {
  survey = survey_of("...../..-..", ">>^../.^->.")
  expect survey.aired.cells == [at(2, 0), at(1, 0), at(1, 1), at(0, 0)]
  expect survey.aired.cells.map(cell => survey.tree.ranks[cell]) == [2, 2, 1, 1]
}

test "a rank that's been overshot is a problem at once" {
  expect survey_of(".1.../..-..", ">>^../..-..").problems.is_empty()
  problems = survey_of(".1.../..-..", ">>^../.^-..").problems
  expect problems.keys() == [at(1, 0)] and problems.get(at(1, 0)) == :rank_too_high(1, 2)
}

test "a rank that's short is a problem only once its branch can't grow" {
  expect survey_of(".2.../..-..", ">>^../^.-..").problems.is_empty()
  expect survey_of(".2.../..-..", ">>^../^<-..").problems.get(at(1, 0)) == :rank_too_low(2, 1)
}

test "a fork is a problem once it can't have three passages" {
  expect survey_of(".Y.../..-..", ">>^../^.-..").problems.is_empty()
  expect survey_of(".Y.../..-..", ">>^../^<-..").problems.get(at(1, 0)) == :cannot_fork
}

test "cells that walls cut off are problems" {
  clues = board("...../..-..")
  var sketch = Sketch(clues.lung)
  _ = sketch.draw(clues.lung, at(4, 1), :up, :wall)
  expect Survey(clues, sketch).problems.is_empty()
  _ = sketch.draw(clues.lung, at(4, 1), :left, :wall)
  expect Survey(clues, sketch).problems.values() == [:walled_off]
}
