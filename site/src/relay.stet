// A rank is often handed along a passage, one cell at a time. A hint tells such a run in one line,
// and breaks it only where another line needs the rank on the way.
import ./clues { Board }
import ./hint { Step }
import ./knowledge { Knowledge }
import ./lung { Cell, Side, neighbor }
import ./solver { deduce }

pub data Relay { from: Cell, to: Cell }

// The places of the steps that need no line, since only the rest of their run needs their rank.
pub fn unsaid_hops(board: Board, steps: [Step]) -> Set<Int> {
  var unsaid = Set<Int>()
  for index, step in steps {
    if not steps[index + 1..].any(next => leads_into(step, next)) { continue }
    unsaid.add(index)
    if not follows_without(board, steps, unsaid) { _ = unsaid.swap_remove(index) }
  }

  unsaid
}

// Whether someone who's never told these steps' ranks could still take all the others.
fn follows_without(board: Board, steps: [Step], unsaid: Set<Int>) -> Bool {
  var known: Knowledge = copy steps[0].known
  for index, step in steps {
    is_in_run = hop_before(steps[..=index], unsaid) is not none
    if not is_in_run and deduce(known, board, step.rule, step.cell, step.side) != step.fact {
      return false
    }

    if not unsaid.has(index) { known.learn(step.fact) }
  }

  true
}

// The run that the last of these steps has to tell, if it hands a rank on.
pub fn run_ending(steps: [Step], unsaid: Set<Int>) -> Relay? {
  hop = try hop_of(try steps.last())
  earlier = hop_before(steps, unsaid) else return hop
  Relay { from: (try run_ending(steps[..=earlier], unsaid)).from, to: hop.to }
}

// The place of the unsaid step that hands its rank to the last of these.
fn hop_before(steps: [Step], unsaid: Set<Int>) -> Int? {
  step = try steps.last()
  earlier = try steps.find_last_where(other => leads_into(other, step))
  if unsaid.has(earlier) { earlier } else { none }
}

// Whether `next` hands on the very rank that `step` handed to it.
fn leads_into(step: Step, next: Step) -> Bool {
  if step.rule != next.rule or step.fact.rank() != next.fact.rank() { return false }
  hop_of(step) is some(first) and hop_of(next) is some(second) and first.to == second.from
}

fn hop_of(step: Step) -> Relay? {
  (known, cell) = (step.known, step.cell)
  branches = Side.all.filter(side => known.may_feed(cell, side))
  side = try match step.rule {
    :needs_rank if branches.size == 1 => return Relay { from: cell, to: step.other() }
    :lacks_room if branches.size == 1 => branches.first()
    :carries => Side.all.first_where(side => known.load_on(cell, side) == step.fact.rank())
    :supply => Side.all.first_where(side => known.draws_from(cell, side))
    else => none
  }

  Relay { from: neighbor(cell, side), to: cell }
}
