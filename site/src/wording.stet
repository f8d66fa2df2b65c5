// What the page says about the sketch.
import ./sketch { Refusal }
import ./survey { Problem }

pub table refusal_text(refusal: Refusal) -> Str {
  :outside           => "That's outside the lung."
  :splits_three_ways => "A passage can't split more than two ways."
  :closes_loop       => "That would close a loop, and every cell has just one route to the windpipe."
}

pub fn problem_text(problem: Problem) -> Text {
  match problem {
    :rank_too_high(wanted, drawn) => "The branches beyond a {wanted} already make rank {drawn}."
    :rank_too_low(wanted, drawn) =>
      "A {wanted} has only reached rank {drawn}, and its branches have no room left."
    :cannot_fork => "A fork has no way left to split in two."
    :walled_off => "Walls have cut a cell off from the windpipe."
  }
}
