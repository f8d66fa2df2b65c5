// Turns a hint into lines to read, each with the cells to look at meanwhile.
import ./airway { Airway }
import ./clues { Board }
import ./hint { Argument, Hint, Step }
import ./knowledge { Fact, Knowledge }
import ./lung { Cell, Lung, Side, flood, neighbor }
import ./reasons { reason_for, reason_for_relay }
import ./relay { Relay }
import ./routes
import ./sketch { Sketch }

// In the text, a cell's letter is between stars, as in "*A* is a fork".
pub data Line { text: Text, cells: List<Cell>, shaded: List<Cell> = [], fact: Fact? = none }

pub data Explanation {
  lines: List<Line> = [],
  // The cells that have letters, from A onward.
  named: List<Cell> = [],
  // Which way the air goes in the passages that the lines take for granted.
  flows: List<(Cell, Side)> = [],
}

// Whether each line comes with a fact to draw on the lung, and it's true of this tree.
pub spec fn Explanation.is_true_of(self, answer: Airway, lung: Lung) -> Bool {
  every line in @lines { line.fact is some(fact) and fact.is_true_of(answer, lung) }
}

pub fn Explanation.new(board: Board, sketch: Sketch, hint: Hint) -> Explanation {
  claim every answer: Airway {
    if hint is :argument(argument) and argument.is_true_of(answer, board.lung) {
      result.is_true_of(answer, board.lung)
    }
  }

  var explanation = Explanation {}
  match hint {
    :wrong_mark(cell, side) => {
      cells: List<Cell> = [cell, neighbor(cell, side)]
      (a, b) = (explanation.name(cells[0]), explanation.name(cells[1]))
      text = "The {sketch.mark(cell, side).name} between {a} and {b} is a mistake."
      explanation.lines.push(Line { text, cells })
    }
    :wrong_notes(cell) => {
      text = "The notes in {explanation.name(cell)} leave out its real rank."
      explanation.lines.push(Line { text, cells: [cell] })
    }
    :argument(argument) => explanation.argue(board, argument)
  }

  explanation
}

pub fn letter(index: Int) -> Text {
  round = if index < 26 { "" } else { "{index / 26 + 1}" }
  "{Char(u8(65 + index % 26))}{round}"
}

fn Explanation.name(edit self, cell: Cell) -> Text {
  if not @named.has(cell) { @named.push(cell) }
  "*{letter(@named.find(cell) else panic("it was just added"))}*"
}

fn Explanation.argue(edit self, board: Board, argument: Argument) {
  goal = argument.steps[argument.steps.size - 1]
  unsaid = relay.unsaid_hops(board, argument.steps)

  // Each line is worded from what the player has been told, which leaves out the unsaid ranks.
  var told: Knowledge = copy argument.steps[0].known
  for index, found in argument.steps {
    if unsaid.has(index) { continue }
    step = Step { ..found, known: Frozen.of(copy told) }
    told.learn(step.fact)
    if flow_in(step) is some(flow) {
      @flows.push(flow)
    } else if is_worth_saying(step, goal) {
      @say(board, step, relay.run_ending(argument.steps[..=index], unsaid), argument.ground)
    }
  }

  // The rules that find a wall outright say so themselves.
  if goal.fact is :never_feeds(_, _) {
    between = "between {@name(goal.cell)} and {@name(goal.other())}"
    text = "Air can't go either way {between}, so there's a wall."
    @lines.push(Line { text, cells: [goal.cell, goal.other()], fact: :wall(goal.cell, goal.side) })
  }
}

fn Explanation.say(edit self, board: Board, step: Step, run: Relay?, ground: Knowledge) {
  (first, second) = match run {
    some(Relay { from, to }) => (from, to)
    none if step.rule.sides().size > 1 => (step.cell, step.other())
    none => (step.cell, step.cell)
  }

  (a, b) = (@name(first), @name(second))
  text = if run is none { reason_for(step, board, a, b) } else { reason_for_relay(step, a, b) }
  @lines.push(Line {
    text,
    cells: [first, second],
    shaded: shading_for(step, ground),
    fact: step.fact,
  })
}

// The way that the air goes, if all that the step does is follow it along a passage.
fn flow_in(step: Step) -> (Cell, Side)? {
  if not step.known.is_passage(step.cell, step.side) { return none }
  match step.rule {
    :has_source => (step.cell, step.side)
    :only_source => (step.other(), step.side.opposite)
    else => none
  }
}

fn is_worth_saying(step: Step, goal: Step) -> Bool {
  ends = [step.cell, step.other()]
  is_at_goal = ends.has(goal.cell) and ends.has(goal.other())
  match step.rule {
    // These can be seen at a glance.
    :has_source | :has_two_branches => is_at_goal and goal.fact is :never_feeds(_, _)
    :is_full => is_at_goal or step.known.most[step.cell] == 1
    else => true
  }
}

// The cells that a line calls shaded.
fn shading_for(step: Step, ground: Knowledge) -> List<Cell> {
  match step.rule {
    :closes_loop =>
      routes.path_between(step.known, step.cell, step.other()) else panic("the rule found it")
    :only_route => routes.upstream_without(step.known, step.cell, step.side)
    :lacks_fork => routes.downstream(step.known, step.cell)
    :needs_branch | :needs_rank => room_for(step, ground)
    else => []
  }
}

// Every cell that the branch on the step's side could grow into.
fn room_for(step: Step, ground: Knowledge) -> List<Cell> {
  flood(step.other(), (cell, side) => {
    neighbor(cell, side) != step.cell
      and step.known.may_feed(cell, side)
      and ground.may_feed(cell, side)
  })
}
