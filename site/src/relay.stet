// A rank is often handed along a passage, one cell at a time. A hint tells such a run in one line.
import ./hint { Step }
import ./lung { Cell, Side, neighbor }

pub data Relay { from: Cell, to: Cell }

// The whole run that ends with the last of these steps, if that step hands a rank on.
pub fn run_ending(steps: [Step]) -> Relay? {
  step = try steps.last()
  hop = try hop_of(step)
  earlier = steps.find_last_where(other => leads_into(other, step)) else return hop
  Relay { from: (try run_ending(steps[..=earlier])).from, to: hop.to }
}

// Whether `next` hands on the very rank that `step` handed to it.
pub fn leads_into(step: Step, next: Step) -> Bool {
  if step.rule != next.rule or step.fact.rank() != next.fact.rank() { return false }
  hop_of(step) is some(first) and hop_of(next) is some(second) and first.to == second.from
}

fn hop_of(step: Step) -> Relay? {
  (known, cell) = (step.known, step.cell)
  branches = Side.all.filter(side => known.may_feed(cell, side))
  side = try match step.rule {
    :needs_rank if branches.size == 1 => return Relay { from: cell, to: step.other() }
    :lacks_room if branches.size == 1 => branches.first()
    :carries => Side.all.first_where(side => known.load_on(cell, side) == step.fact.rank())
    :supply => Side.all.first_where(side => known.draws_from(cell, side))
    else => none
  }

  Relay { from: neighbor(cell, side), to: cell }
}
