// Finds a hint: a mistake to rub out, or else a short argument for one more border.
import ./clues { Board, all_ranks, top_rank }
import ./knowledge { Fact, Knowledge }
import ./lung { Cell, Side, distance, neighbor }
import ./puzzle { Puzzle }
import ./sketch { Mark, Sketch }
import ./solver { Rule, deduce }

// A hint pencils in a cell's possible ranks only if there are this few.
const most_notes = 2

// One use of a rule, with what was known just before it.
pub data Step { rule: Rule, cell: Cell, side: Side, fact: Fact, known: Frozen<Knowledge> }

pub fn Step.other(self) -> Cell { neighbor(@cell, @side) }

// Steps that end by deciding the border that the last of them is at.
pub data Argument {
  steps: List<Step>,
  mark: Mark,
  // All that the sketch shows at a glance, whether or not the steps need it.
  ground: Frozen<Knowledge>,
}

pub type Hint = wrong_mark(Cell, Side) | wrong_notes(Cell) | argument(Argument)

// It's none once the lung is complete.
pub fn find(puzzle: Puzzle, sketch: Sketch) -> Hint? {
  if sketch.completes(puzzle) { return none }
  if mistake_in(puzzle, sketch) is some(mistake) { return mistake }
  :argument(try best_argument(puzzle.board, knowledge_from(puzzle.board, sketch)))
}

fn mistake_in(puzzle: Puzzle, sketch: Sketch) -> Hint? {
  lung = puzzle.board.lung
  for cell in lung.cells {
    for side in Side.all {
      wrong = if puzzle.answer.joins(lung, cell, side) { Mark.wall } else { Mark.passage }
      if sketch.mark(cell, side) == wrong { return :wrong_mark(cell, side) }
    }
  }

  misnoted = lung.cells.first_where(cell => {
    noted = sketch.noted_ranks(cell)
    not noted.is_empty() and not noted.any(rank => rank == puzzle.answer.ranks[cell])
  })

  :wrong_notes(try misnoted)
}

fn knowledge_from(board: Board, sketch: Sketch) -> Knowledge {
  var known = Knowledge(board)
  for cell in board.lung.cells {
    for side in Side.all {
      if sketch.mark(cell, side) == :passage { known.learn(:passage(cell, side)) }
      if sketch.mark(cell, side) == :wall { known.learn(:wall(cell, side)) }
    }

    noted = sketch.noted_ranks(cell)
    if noted.min() is some(rank) { known.learn(:at_least(cell, rank)) }
    if noted.max() is some(rank) { known.learn(:at_most(cell, rank)) }
  }

  known
}

// Reasons outward in rounds, each of which uses only what the rounds before it found. So the first
// borders to be decided are those with the shallowest arguments.
fn best_argument(board: Board, take start: Knowledge) -> Argument? {
  var search = Search { known: start }
  search.run_routine(board)
  ground = Frozen.of(copy search.known)
  var arguments = List<Argument>()
  var spare_rounds = 1
  loop {
    search.run_routine(board)
    first = search.steps.size
    if not search.run_round(board, Rule.all, _ => true) { break }
    for index in first..search.steps.size {
      if decision_of(search.steps[index]) is some(mark) {
        arguments.push(Argument { steps: trim(board, search.steps[..=index]), mark, ground })
      }
    }

    // A deeper argument can still be a shorter one.
    if arguments.is_empty() { continue }
    if spare_rounds == 0 or arguments.any(argument => length_of(argument) <= 2) { break }
    spare_rounds -= 1
  }

  arguments.min_by(argument => {
    goal = argument.steps[argument.steps.size - 1]
    (length_of(argument), argument.mark != :passage, distance(goal.cell, board.lung.windpipe))
  })
}

fn length_of(argument: Argument) -> Int { argument.steps.count(step => not is_routine(step)) }

// Nobody needs a hint for the walls round a full cell, or to follow the air along a passage.
const routine_rules: List<Rule> = [
  :is_full, :has_source, :only_source, :has_two_branches, :closes_loop,
]

fn is_routine(step: Step) -> Bool {
  if step.rule == :only_source { return step.known.is_passage(step.cell, step.side) }
  routine_rules.has(step.rule)
}

data Search { known: Knowledge, steps: List<Step> = [] }

fn Search.run_routine(edit self, board: Board) {
  while @run_round(board, routine_rules, is_routine) {}
}

// Takes every wanted step that's possible now. Returns false if there are none.
fn Search.run_round(edit self, board: Board, rules: [Rule], is_wanted: fn(Step) -> Bool) -> Bool {
  before = Frozen.of(copy @known)
  first = @steps.size
  for rule in rules {
    for cell in board.lung.cells {
      for side in rule.sides() {
        if not is_wanted(step_at(before, board, rule, cell, side) else continue) { continue }

        // An earlier step of this round may have found the same thing.
        step = step_at(Frozen.of(copy @known), board, rule, cell, side) else continue
        @known.learn(step.fact)
        @steps.push(step)
      }
    }
  }

  @steps.size > first
}

fn step_at(known: Frozen<Knowledge>, board: Board, rule: Rule, cell: Cell, side: Side) -> Step? {
  Step { rule, cell, side, fact: try deduce(known, board, rule, cell, side), known }
}

fn Step.known_after(self) -> Knowledge {
  var known: Knowledge = copy @known
  known.learn(@fact)
  known
}

// The mark that the step's border gets, if this is the step that decides it.
pub fn decision_of(step: Step) -> Mark? {
  if not step.known.is_undecided(step.cell, step.side) { return none }
  after = step.known_after()
  if after.is_passage(step.cell, step.side) { return :passage }
  if after.is_wall(step.cell, step.side) { :wall } else { none }
}

// Leaves out each step that the last one can do without, starting from the end.
fn trim(board: Board, steps: [Step]) -> List<Step> {
  var kept: List<Step> = [steps[steps.size - 1]]
  for step in reverse steps[..steps.size - 1] {
    if replay(board, step.known, kept) is none { kept.insert(0, step) }
  }

  replay(board, steps[0].known, kept) else panic("nothing that's needed was left out")
}

// Takes the steps again from another start. It's none unless they all follow, and decide the
// border.
fn replay(board: Board, start: Knowledge, steps: [Step]) -> List<Step>? {
  var known = copy start, retaken = List<Step>()
  for step in steps {
    if deduce(known, board, step.rule, step.cell, step.side) != step.fact { return none }
    retaken.push(Step { ..step, known: Frozen.of(copy known) })
    known.learn(step.fact)
  }

  goal = try steps.last()
  if known.is_undecided(goal.cell, goal.side) { none } else { retaken }
}

// Does what the hint says, and keeps whatever else an argument found on its way.
pub fn follow(hint: Hint, board: Board, edit sketch: Sketch) {
  match hint {
    :wrong_mark(cell, side) => _ = sketch.draw(board.lung, cell, side, :blank)
    :wrong_notes(cell) => sketch.set_notes(cell, [])
    :argument(argument) => for step in argument.steps { write_down(step, board, edit sketch) }
  }
}

fn write_down(step: Step, board: Board, edit sketch: Sketch) {
  if decision_of(step) is some(mark) { _ = sketch.draw(board.lung, step.cell, step.side, mark) }
  if step.fact is :at_least(cell, _) | :at_most(cell, _) and board.clues[cell] is not :rank(_) {
    known = step.known_after()
    least = max(known.least[cell], if board.clues[cell] == :fork { 2 } else { 1 })
    most = known.most[cell]
    is_plain_tip = Side.all.all(side => not known.may_feed(cell, side))
    if is_plain_tip or most > top_rank or most - least >= most_notes { return }

    // The player may already have ruled out a rank in between.
    noted = sketch.noted_ranks(cell)
    possible = if noted.is_empty() { all_ranks } else { noted }
    sketch.set_notes(cell, possible.filter(rank => least <= rank <= most))
  }
}
