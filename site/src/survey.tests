import ./helpers { at, board, sketch_from }
import ./model { Showing, all_trees, model_board, model_size, model_solutions }

fn survey_of(clues: Str, arrows: Str) -> Survey {
  Survey(board(clues), sketch_from(board(clues).lung, arrows))
}

test "air and ranks follow only the passages that reach the windpipe" {
  survey = survey_of("...../..-..", ">>^../.^->.")
  expect survey.aired.cells == [at(2, 0), at(1, 0), at(1, 1), at(0, 0)]
  expect survey.aired.cells.map(cell => survey.tree.ranks[cell]) == [2, 2, 1, 1]
}

test "a rank that's been overshot is a problem at once" {
  expect survey_of(".1.../..-..", ">>^../..-..").problems.is_empty()
  problems = survey_of(".1.../..-..", ">>^../.^-..").problems
  expect problems.keys() == [at(1, 0)] and problems.get(at(1, 0)) == :rank_too_high(1, 2)
}

test "a rank that's short is a problem only once its branch can't grow" {
  expect survey_of(".2.../..-..", ">>^../^.-..").problems.is_empty()
  expect survey_of(".2.../..-..", ">>^../^<-..").problems.get(at(1, 0)) == :rank_too_low(2, 1)
}

test "a fork is a problem once it can't have three passages" {
  expect survey_of(".Y.../..-..", ">>^../^.-..").problems.is_empty()
  expect survey_of(".Y.../..-..", ">>^../^<-..").problems.get(at(1, 0)) == :cannot_fork
}

test "cells that walls cut off are problems" {
  clues = board("...../..-..")
  var sketch = Sketch(clues.lung)
  _ = sketch.draw(clues.lung, at(4, 1), :up, :wall)
  expect Survey(clues, sketch).problems.is_empty()
  _ = sketch.draw(clues.lung, at(4, 1), :left, :wall)
  expect Survey(clues, sketch).problems.values() == [:walled_off]
}

// Otherwise a player could fill the lung, and be told neither that it's right nor what's wrong.
test "a tree that fills the lung has a problem exactly if the model says that it breaks a clue" (
  clued: u16,
  drawn: u16,
  shown: [Showing; model_size],
) {
  text = model_board(all_trees[Int(clued) % all_trees.size], shown)
  tree = all_trees[Int(drawn) % all_trees.size]
  clues = board(text)
  var sketch = Sketch(clues.lung)
  for index, cell in clues.lung.cells {
    parent = clues.lung.cells.get(tree.parents[index]) else continue
    side = Side.all.first_where(it => neighbor(cell, it) == parent) else panic("they're adjacent")
    expect sketch.draw(clues.lung, cell, side, :passage) is none
  }

  survey = Survey(clues, sketch)
  expect clues.lung.cells.map(cell => Int(survey.tree.ranks[cell])) == tree.ranks
  expect survey.problems.is_empty() == model_solutions(text).has(tree)
}
