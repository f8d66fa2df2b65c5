import random
import ./atlas
import ./helpers { at, board, part_of_answer, puzzle_from, sketch_from }
import ./model {
  ModelSketch, Showing, all_borders, all_trees, model_board, model_size, model_solutions,
}
import ./species { Species }

fn survey_of(clues: Str, arrows: Str) -> Survey {
  Survey(board(clues), sketch_from(board(clues).lung, arrows))
}

test "air and ranks follow only the passages that reach the windpipe" {
  survey = survey_of("...../..-..", ">>^../.^->.")
  expect survey.aired.cells == [at(2, 0), at(1, 0), at(1, 1), at(0, 0)]
  expect survey.aired.cells.map(cell => survey.tree.ranks[cell]) == [2, 2, 1, 1]
}

test "a rank that's been overshot is a problem at once" {
  expect survey_of(".1.../..-..", ">>^../..-..").problems.is_empty()
  problems = survey_of(".1.../..-..", ">>^../.^-..").problems
  expect problems.keys() == [at(1, 0)] and problems.get(at(1, 0)) == :rank_too_high(1, 2)
}

test "a rank that's short is a problem only once its branch can't grow" {
  expect survey_of(".2.../..-..", ">>^../^.-..").problems.is_empty()
  expect survey_of(".2.../..-..", ">>^../^<-..").problems.get(at(1, 0)) == :rank_too_low(2, 1)
}

test "a fork is a problem once it can't have three passages" {
  expect survey_of(".Y.../..-..", ">>^../^.-..").problems.is_empty()
  expect survey_of(".Y.../..-..", ">>^../^<-..").problems.get(at(1, 0)) == :cannot_fork
}

test "cells that walls cut off are problems" {
  clues = board("...../..-..")
  var sketch = Sketch(clues.lung)
  _ = sketch.draw(clues.lung, at(4, 1), :up, :wall)
  expect Survey(clues, sketch).problems.is_empty()
  _ = sketch.draw(clues.lung, at(4, 1), :left, :wall)
  expect Survey(clues, sketch).problems.values() == [:walled_off]
}

// Otherwise a player could fill the lung, and be told neither that it's right nor what's wrong.
test "a tree that fills the lung has a problem exactly if the model says that it breaks a clue" (
  clued: u16,
  drawn: u16,
  shown: [Showing; model_size],
) {
  text = model_board(all_trees[Int(clued) % all_trees.size], shown)
  tree = all_trees[Int(drawn) % all_trees.size]
  clues = board(text)
  var sketch = Sketch(clues.lung)
  for index, cell in clues.lung.cells {
    parent = clues.lung.cells.get(tree.parents[index]) else continue
    side = Side.all.first_where(it => neighbor(cell, it) == parent) else panic("they're adjacent")
    expect sketch.draw(clues.lung, cell, side, :passage) is none
  }

  survey = Survey(clues, sketch)
  expect clues.lung.cells.map(cell => Int(survey.tree.ranks[cell])) == tree.ranks
  expect survey.problems.is_empty() == model_solutions(text).has(tree)
}

test "a sketch with only right passages and walls has no problem, in any of the 32" {
  puzzle = puzzle_from(atlas.names(Species.all[each(0..4)])[each(0..8)])
  for seed in 0..20 {
    expect Survey(puzzle.board, part_of_answer(puzzle, seed)).problems.is_empty()
  }
}

// Marks each border at random, right or wrong, and tells the model of the marks that are taken.
fn scribble(lung: Lung, seed: Int) -> (Sketch, ModelSketch) {
  var sketch = Sketch(lung), model = ModelSketch {}, rng = random.new(seed)
  (passages, walls) = (rng.float(), rng.float() * 0.6)
  for (a, b) in rng.sample(all_borders, all_borders.size) {
    (cell, side) = (lung.cells[a], if b == a + 1 { Side.right } else { Side.down })
    if rng.chance(passages) {
      if sketch.draw(lung, cell, side, :passage) is none { model.passages.push((a, b)) }
    } else if rng.chance(walls) {
      expect sketch.draw(lung, cell, side, :wall) is none
      model.walls.push((a, b))
    }
  }

  (sketch, model)
}

test "a half-drawn lung has the model's ranks, and a warning only where a clue can't be met" (
  clued: u16,
  shown: [Showing; model_size],
  seed: u32,
) {
  text = model_board(all_trees[Int(clued) % all_trees.size], shown)
  clues = board(text)
  (sketch, model) = scribble(clues.lung, seed)
  (ranks, completions) = (model.ranks(), model.completions())
  survey = Survey(clues, sketch)
  for index, cell in clues.lung.cells {
    expect survey.aired.has(cell) == (ranks[index] > 0)
    expect survey.tree.ranks[cell] == ranks[index]
    clue = clues.clues[cell]
    expect survey.meets_clue(clues, sketch, cell) == match clue {
      :blank => true
      :fork => model.passage_count(index) == 3
      :rank(wanted) => ranks[index] == wanted
    }

    problem = survey.problems.get(cell)
    expect (problem == :walled_off) == model.is_walled_off(index)
    match problem {
      none => expect not (clue is :rank(wanted) and ranks[index] > wanted)
      some(:walled_off) => expect completions.is_empty()
      some(:cannot_fork) => expect clue == :fork and completions.all(tree => not tree.forks[index])
      some(:rank_too_high(wanted, drawn)) => {
        expect clue == :rank(wanted) and drawn == ranks[index] and drawn > wanted
        expect completions.all(tree => tree.ranks[index] > wanted)
      }
      some(:rank_too_low(wanted, drawn)) => {
        expect clue == :rank(wanted) and drawn == ranks[index] and drawn < wanted
        expect completions.all(tree => tree.ranks[index] < wanted)
      }
    }
  }
}
