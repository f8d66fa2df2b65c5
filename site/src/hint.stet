// Finds a hint: a mistake to rub out, or else a short argument for one more border.
import ./airway { Airway }
import ./clues { Board, ClueRank, all_ranks, solves, top_rank }
import ./knowledge { Fact, Knowledge }
import ./lung { Cell, Lung, Side, distance, neighbor }
import ./puzzle { Puzzle }
import ./sketch { Mark, Sketch }
import ./solver { Rule, deduce }
import ./soundness
import ./subtrees

// A hint pencils in a cell's possible ranks only if there are this few.
const most_notes = 2

// One use of a rule, with what was known just before it.
pub data Step { rule: Rule, cell: Cell, side: Side, fact: Fact, known: Frozen<Knowledge> }

pub fn Step.other(self) -> Cell { neighbor(@cell, @side) }

pub spec fn Step.is_true_of(self, answer: Airway, lung: Lung) -> Bool {
  @known.allows(answer, lung) and @fact.is_true_of(answer, lung)
}

// Steps that end by deciding the border that the last of them is at.
pub data Argument {
  steps: List<Step>,
  mark: Mark,
  // All that the sketch shows at a glance, whether or not the steps need it.
  ground: Frozen<Knowledge>,
}

pub spec fn Argument.is_true_of(self, answer: Airway, lung: Lung) -> Bool {
  goal = @steps.last() else return false
  @mark == mark_in(answer, lung, goal.cell, goal.side)
    and (if goal.fact is :never_feeds(_, _) { @mark == :wall })
    and every step in @steps { step.is_true_of(answer, lung) }
}

spec fn mark_in(answer: Airway, lung: Lung, cell: Cell, side: Side) -> Mark {
  if answer.joins(lung, cell, side) { :passage } else { :wall }
}

// A cell's notes are right if there are none, or if its real rank is among them.
spec fn has_right_notes(sketch: Sketch, answer: Airway, cell: Cell) -> Bool {
  (every rank: ClueRank { not sketch.has_note(cell, rank) })
    or (any rank: ClueRank { rank == answer.ranks[cell] and sketch.has_note(cell, rank) })
}

spec fn has_no_mistake(sketch: Sketch, answer: Airway, lung: Lung) -> Bool {
  sketch.is_part_of(answer, lung)
    and every cell in lung.cells { has_right_notes(sketch, answer, cell) }
}

pub type Hint = wrong_mark(Cell, Side) | wrong_notes(Cell) | argument(Argument)

// It's none once the lung is complete.
pub fn find(puzzle: Puzzle, sketch: Sketch) -> Hint? {
  require sketch.is_for(puzzle.board.lung)

  // What it calls a mistake is one, and it only argues when there's none. An argument is true.
  spec answer = puzzle.answer
  spec lung = puzzle.board.lung
  claim match result {
    some(:wrong_mark(cell, side)) => sketch.mark(cell, side) != :blank
      and sketch.mark(cell, side) != mark_in(answer, lung, cell, side)
    some(:wrong_notes(cell)) => not has_right_notes(sketch, answer, cell)
    some(:argument(argument)) =>
      has_no_mistake(sketch, answer, lung) and argument.is_true_of(answer, lung)
    none => sketch.completes(puzzle)
  }

  if sketch.completes(puzzle) { return none }
  if mistake_in(puzzle, sketch) is some(mistake) { return mistake }
  best = best_argument(puzzle.board, knowledge_from(puzzle.board, sketch))
  :argument(best else panic("the rules that solved the puzzle can go on from any part of it"))
}

fn mistake_in(puzzle: Puzzle, sketch: Sketch) -> Hint? {
  claim if result is none and sketch.is_for(puzzle.board.lung) {
    has_no_mistake(sketch, puzzle.answer, puzzle.board.lung)
  }

  lung = puzzle.board.lung
  for cell in lung.cells {
    for side in Side.all {
      wrong = if puzzle.answer.joins(lung, cell, side) { Mark.wall } else { Mark.passage }
      if sketch.mark(cell, side) == wrong { return :wrong_mark(cell, side) }
    }
  }

  misnoted = lung.cells.first_where(cell => {
    noted = sketch.noted_ranks(cell)
    not noted.is_empty() and not noted.any(rank => rank == puzzle.answer.ranks[cell])
  })

  :wrong_notes(try misnoted)
}

fn knowledge_from(board: Board, sketch: Sketch) -> Knowledge {
  claim every answer: Airway {
    if solves(answer, board) and has_no_mistake(sketch, answer, board.lung) {
      result.allows(answer, board.lung)
    }
  }

  var known = Knowledge(board)
  for cell in board.lung.cells {
    for side in Side.all {
      if sketch.mark(cell, side) == :passage { known.learn(:passage(cell, side)) }
      if sketch.mark(cell, side) == :wall { known.learn(:wall(cell, side)) }
    }

    noted = sketch.noted_ranks(cell)
    if noted.min() is some(rank) { known.learn(:at_least(cell, rank)) }
    if noted.max() is some(rank) { known.learn(:at_most(cell, rank)) }
  }

  known
}

// Reasons outward in rounds, each of which uses only what the rounds before it found. So the first
// borders to be decided are those with the shallowest arguments.
fn best_argument(board: Board, take start: Knowledge) -> Argument? {
  claim every answer: Airway {
    if solves(answer, board)
        and (old start).allows(answer, board.lung)
        and result is some(argument) {
      argument.is_true_of(answer, board.lung)
    }
  }

  var search = Search { known: start }
  search.run_routine(board)
  ground = Frozen.of(copy search.known)
  var arguments = List<Argument>()
  var spare_rounds = 1
  loop {
    invariant every answer: Airway {
      if solves(answer, board) and (old start).allows(answer, board.lung) {
        search.is_true_of(answer, board.lung)
          and every argument in arguments { argument.is_true_of(answer, board.lung) }
      }
    }

    search.run_routine(board)
    first = search.steps.size
    if not search.run_round(board, Rule.all, _ => true) { break }
    for index in first..search.steps.size {
      if decision_of(search.steps[index]) is some(mark) {
        arguments.push(Argument { steps: trim(board, search.steps[..=index]), mark, ground })
      }
    }

    // A deeper argument can still be a shorter one.
    if arguments.is_empty() { continue }
    if spare_rounds == 0 or arguments.any(argument => length_of(argument) <= 2) { break }
    spare_rounds -= 1
  }

  arguments.min_by(argument => {
    goal = argument.steps[argument.steps.size - 1]
    (length_of(argument), argument.mark != :passage, distance(goal.cell, board.lung.windpipe))
  })
}

fn length_of(argument: Argument) -> Int { argument.steps.count(step => not is_routine(step)) }

// Nobody needs a hint for the walls round a full cell, or to follow the air along a passage.
const routine_rules: List<Rule> = [
  :is_full, :has_source, :only_source, :has_two_branches, :closes_loop,
]

fn is_routine(step: Step) -> Bool {
  if step.rule == :only_source { return step.known.is_passage(step.cell, step.side) }
  routine_rules.has(step.rule)
}

data Search { known: Knowledge, steps: List<Step> = [] }

// Whether the search has stayed true of any answer that it was true of before.
spec fn Search.follows_from(self, before: Search, board: Board) -> Bool {
  every answer: Airway {
    if solves(answer, board) and before.is_true_of(answer, board.lung) {
      @is_true_of(answer, board.lung)
    }
  }
}

spec fn Search.is_true_of(self, answer: Airway, lung: Lung) -> Bool {
  @known.allows(answer, lung) and every step in @steps { step.is_true_of(answer, lung) }
}

fn Search.run_routine(edit self, board: Board) {
  claim @follows_from(old self, board)

  while @run_round(board, routine_rules, is_routine) {}
}

// Takes every wanted step that's possible now. Returns false if there are none.
fn Search.run_round(edit self, board: Board, rules: [Rule], is_wanted: fn(Step) -> Bool) -> Bool {
  claim @follows_from(old self, board)

  before = Frozen.of(copy @known)
  first = @steps.size
  for rule in rules {
    for cell in board.lung.cells {
      for side in rule.sides() {
        if not is_wanted(step_at(before, board, rule, cell, side) else continue) { continue }

        // An earlier step of this round may have found the same thing.
        step = step_at(Frozen.of(copy @known), board, rule, cell, side) else continue
        @known.learn(step.fact)
        @steps.push(step)
      }
    }
  }

  @steps.size > first
}

fn step_at(known: Frozen<Knowledge>, board: Board, rule: Rule, cell: Cell, side: Side) -> Step? {
  claim if result is some(step) { step.known == known }
  claim every answer: Airway {
    if solves(answer, board) and known.allows(answer, board.lung) and result is some(step) {
      step.is_true_of(answer, board.lung)
    }
  }

  fact = try deduce(known, board, rule, cell, side)
  prove every answer: Airway {
    if solves(answer, board) and known.allows(answer, board.lung) {
      fact.is_true_of(answer, board.lung)
    }
  } by {
    soundness.rule_is_sound(known, board, rule, cell, side, answer)
  }

  Step { rule, cell, side, fact, known }
}

fn Step.known_after(self) -> Knowledge {
  var known: Knowledge = copy @known
  known.learn(@fact)
  known
}

// The mark that the step's border gets, if this is the step that decides it.
pub fn decision_of(step: Step) -> Mark? {
  claim if step.fact is :never_feeds(_, _) { result != :passage }
  claim every lung: Lung {
    every answer: Airway {
      if answer.fills(lung) and step.is_true_of(answer, lung) and result is some(mark) {
        mark == mark_in(answer, lung, step.cell, step.side)
      }
    }
  }

  if not step.known.is_undecided(step.cell, step.side) { return none }
  after = step.known_after()
  if after.is_passage(step.cell, step.side) { return :passage }
  if after.is_wall(step.cell, step.side) { :wall } else { none }
}

// Whether the steps are true of any answer that `start` allows.
spec fn follow_from(steps: [Step], start: Knowledge, board: Board) -> Bool {
  every answer: Airway {
    if solves(answer, board) and start.allows(answer, board.lung) {
      every step in steps { step.is_true_of(answer, board.lung) }
    }
  }
}

spec fn ends_alike(steps: [Step], others: [Step]) -> Bool {
  steps.last() is some(a)
    and others.last() is some(b)
    and (a.cell, a.side, a.fact) == (b.cell, b.side, b.fact)
}

// Leaves out each step that the last one can do without, starting from the end.
fn trim(board: Board, steps: [Step]) -> List<Step> {
  claim ends_alike(result, steps) and follow_from(result, steps[0].known, board)

  var kept: List<Step> = [steps[steps.size - 1]]
  for step in reverse steps[..steps.size - 1] {
    if replay(board, step.known, kept) is none { kept.insert(0, step) }
  }

  replay(board, steps[0].known, kept) else panic("nothing that's needed was left out")
}

// Takes the steps again from another start. It's none unless they all follow, and decide the
// border.
fn replay(board: Board, start: Knowledge, steps: [Step]) -> List<Step>? {
  claim if result is some(retaken) {
    ends_alike(retaken, steps) and follow_from(retaken, start, board)
  }

  var known = copy start, retaken = List<Step>()
  for step in steps {
    invariant every answer: Airway {
      if solves(answer, board) and start.allows(answer, board.lung) {
        known.allows(answer, board.lung)
      }
    }

    if deduce(known, board, step.rule, step.cell, step.side) != step.fact { return none }
    prove every answer: Airway {
      if solves(answer, board) and known.allows(answer, board.lung) {
        step.fact.is_true_of(answer, board.lung)
      }
    } by {
      soundness.rule_is_sound(known, board, step.rule, step.cell, step.side, answer)
    }

    retaken.push(Step { ..step, known: Frozen.of(copy known) })
    known.learn(step.fact)
  }

  goal = try steps.last()
  if known.is_undecided(goal.cell, goal.side) { none } else { retaken }
}

// Whether every passage and wall in the lung from before is still there.
spec fn keeps_marks(sketch: Sketch, before: Sketch, lung: Lung) -> Bool {
  every cell in lung.cells {
    every side: Side {
      before.mark(cell, side) == :blank or sketch.mark(cell, side) == before.mark(cell, side)
    }
  }
}

// Does what the hint says, and keeps whatever else an argument found on its way.
pub fn follow(hint: Hint, board: Board, edit sketch: Sketch) {
  claim if (old sketch).is_for(board.lung) { sketch.is_for(board.lung) }

  // A true argument never leads the player into a mistake, or takes away a passage or a wall.
  claim every answer: Airway {
    spec is_true = hint is :argument(argument) and argument.is_true_of(answer, board.lung)
    if solves(answer, board) and is_true and has_no_mistake(old sketch, answer, board.lung) {
      has_no_mistake(sketch, answer, board.lung) and keeps_marks(sketch, old sketch, board.lung)
    }
  }

  // Rubbing out a mistake changes no other border.
  claim if hint is :wrong_mark(cell, side) {
    if board.lung.spans(cell, side) {
      sketch.borders.is_marked(old sketch.borders, cell, side, :blank)
    } else {
      sketch.borders == old sketch.borders
    }
  }

  claim if hint is :wrong_notes(_) { sketch.borders == old sketch.borders }

  match hint {
    :wrong_mark(cell, side) => _ = sketch.draw(board.lung, cell, side, :blank)
    :wrong_notes(cell) => sketch.set_notes(cell, [])
    :argument(argument) => for step in argument.steps { write_down(step, board, edit sketch) }
  }
}

fn write_down(step: Step, board: Board, edit sketch: Sketch) {
  claim if (old sketch).is_for(board.lung) { sketch.is_for(board.lung) }
  claim every answer: Airway {
    if is_safe(step, board, old sketch, answer) {
      has_no_mistake(sketch, answer, board.lung) and keeps_marks(sketch, old sketch, board.lung)
    }
  }

  draw_decision(step, board, edit sketch)
  narrow_notes(step, board, edit sketch)
}

spec fn is_safe(step: Step, board: Board, sketch: Sketch, answer: Airway) -> Bool {
  solves(answer, board)
    and step.is_true_of(answer, board.lung)
    and has_no_mistake(sketch, answer, board.lung)
}

fn draw_decision(step: Step, board: Board, edit sketch: Sketch) {
  claim if (old sketch).is_for(board.lung) { sketch.is_for(board.lung) }
  claim every answer: Airway {
    if is_safe(step, board, old sketch, answer) {
      has_no_mistake(sketch, answer, board.lung) and keeps_marks(sketch, old sketch, board.lung)
    }
  }

  if decision_of(step) is some(mark) { _ = sketch.draw(board.lung, step.cell, step.side, mark) }
}

fn narrow_notes(step: Step, board: Board, edit sketch: Sketch) {
  claim sketch.borders == old sketch.borders
  claim every answer: Airway {
    if is_safe(step, board, old sketch, answer) { has_no_mistake(sketch, answer, board.lung) }
  }

  if step.fact is :at_least(cell, _) | :at_most(cell, _) and board.clues[cell] is not :rank(_) {
    known = step.known_after()
    least = max(known.least[cell], if board.clues[cell] == :fork { 2 } else { 1 })
    most = known.most[cell]
    is_plain_tip = Side.all.all(side => not known.may_feed(cell, side))
    if is_plain_tip or most > top_rank or most - least >= most_notes { return }
    prove every answer: Airway {
      if is_safe(step, board, sketch, answer) and board.lung.has(cell) {
        least <= answer.ranks[cell] <= most
      }
    } by {
      prove known.allows(answer, board.lung)
      subtrees.fork_is_above_one(answer, board.lung, cell)
    }

    // The player may already have ruled out a rank in between.
    noted = sketch.noted_ranks(cell)
    possible = if noted.is_empty() { all_ranks } else { noted }
    sketch.set_notes(cell, possible.filter(rank => least <= rank <= most))
  }
}
