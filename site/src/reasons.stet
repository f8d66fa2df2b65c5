// The sentences that explain each of the solver's rules.
import ./clues { Board }
import ./hint { Step }
import ./lung { Cell, Side }

// `a` names the step's cell, and `b` the neighbor on its side.
pub fn reason_for(step: Step, board: Board, a: Str, b: Str) -> Text {
  rank = step.fact.rank()
  match step.rule {
    :is_full if step.known.most[step.cell] == 1 => "{a} is rank 1, so it can't fork, and it has its two passages. There's a wall between it and {b}."
    :is_full => "{a} already has three passages, so there's a wall between it and {b}."
    :needs_passages if board.clues[step.cell] == :fork => "{a} is a fork, which takes three passages, and it has only three open sides. One of them leads to {b}."
    :needs_passages => "{a} is above rank 1, so it can't be a tip. It has only two open sides, and one of them leads to {b}."
    :has_source => "{a} gets its air from another side, so {b} can't feed it."
    :only_source => "No other neighbor can give {a} its air, so {b} feeds it."
    :has_two_branches => "{a} already splits two ways, so it can't feed {b}."
    :fork_branch => "{a} is a fork with room for just two branches, so one of them goes to {b}."
    :fork_rank => "{a} is a fork, so it's rank 2 or more."
    :outranked => "{a} is {ceiling(step, step.cell)}, so it can't feed {b}, which is {floor(step, step.other())}."
    :carries => "Two branches of rank {rank - 1} or more meet at {a}, so it's rank {rank} or more."
    :supply => "Every neighbor that could feed {a} is {at_most(rank)}, so {a} is too."
    :lacks_room if Side.all.all(side => not step.known.may_feed(step.cell, side)) =>
      "{a} has nowhere to send air, so it's a tip, of rank 1."
    :lacks_room => "The branches that {a} has room for can't make more than rank {rank}."
    :would_rise => would_rise(step, a, b)
    :needs_branch => "{need(step, a)} It has no room for that unless it feeds {b}. That branch could grow into the shaded cells."
    :needs_rank => "{need(step, a)} Any other branch is {at_most(room_elsewhere(step))}. So the branch through {b} needs rank {rank} or more, and could find room in the shaded cells."
    :closes_loop =>
      "A passage from {a} to {b} would close a loop through the shaded cells, so there's a wall."
    :lacks_fork if rank == 1 =>
      "The shaded cells are all that {a} could reach, and none of them can fork. So {a} is rank 1."
    :lacks_fork => "The shaded cells are all that {a} could reach, and nowhere there can two branches of rank {rank} meet. So {a} is {at_most(rank)}."
    :only_route => only_route(step, a, b)
  }
}

// For a rank that's handed along a passage, from the cell named `from` to the one named `to`.
pub fn reason_for_relay(step: Step, from: Str, to: Str) -> Text {
  rank = step.fact.rank()
  match step.rule {
    :carries => "{from} is rank {rank} or more, and its air comes through {to}. So {to} is at least rank {rank} too."
    :supply => "{from} is {at_most(rank)}, and ranks never rise on the way out from the windpipe. So {to} is {at_most(rank)} too."
    :lacks_room => "{from} is {at_most(rank)}, and a branch from {to} can't split before it gets there. So {to} is {at_most(rank)} too."
    else => "{from} needs rank {rank}, and its branch can't split before {to}. So {to} needs rank {rank} too, and could find room in the shaded cells."
  }
}

fn at_most(rank: Int) -> Text {
  if rank == 1 { "rank 1" } else { "rank {rank} at most" }
}

fn is_exact(step: Step, cell: Cell) -> Bool { step.known.least[cell] == step.known.most[cell] }

fn ceiling(step: Step, cell: Cell) -> Text {
  rank = step.known.most[cell]
  if is_exact(step, cell) { "rank {rank}" } else { at_most(rank) }
}

fn floor(step: Step, cell: Cell) -> Text {
  rank = step.known.least[cell]
  if is_exact(step, cell) { "rank {rank}" } else { "rank {rank} or more" }
}

fn need(step: Step, a: Str) -> Text {
  rank = step.known.least[step.cell]
  "To reach rank {rank}, {a} needs one branch of rank {rank} or two of rank {rank - 1}."
}

// The highest rank that any of the cell's other branches could have.
fn room_elsewhere(step: Step) -> Int {
  others = Side.all.filter(side => side != step.side)
  others.map(side => step.known.room_on(step.cell, side)).max() else 0
}

fn would_rise(step: Step, a: Str, b: Str) -> Text {
  rank = step.known.most[step.cell]
  if rank == 1 {
    return "{a} is rank 1 and already has a branch, so it can't feed {b} as well."
  }

  start = "{a} is {ceiling(step, step.cell)} and already has a branch of rank {rank}. A second would raise it"
  if step.fact is :at_most(_, lower) {
    "{start}, so {b} is {at_most(lower)}."
  } else {
    "{start}, so it can't feed {b}, which is {floor(step, step.other())}."
  }
}

fn only_route(step: Step, a: Str, b: Str) -> Text {
  rank = step.known.least[step.cell]
  route = if rank > 1 {
    "a route to the windpipe that's rank {rank} or more all the way"
  } else {
    "a route to the windpipe"
  }

  "{a} needs {route}. Its other sides lead only to the shaded cells, so its air comes from {b}."
}
