// What's on the screen lags a little behind the sketch, so that air is seen to flow into it.
import ./lung { Lung, grid_size }
import ./survey { Survey }

// Each of these is how far a value goes in a second.
const air_speed = 9.0
const rank_speed = 4.0

pub data Motion {
  // How much air each cell has, from 0 to 1.
  air: [F64; grid_size] = [0.0; grid_size],
  ranks: [F64; grid_size] = [1.0; grid_size],
}

// Returns false once there's nothing left to move.
pub fn Motion.advance(edit self, lung: Lung, survey: Survey, seconds: F64) -> Bool {
  var has_moved = false
  for cell in lung.cells {
    is_aired = survey.aired.has(cell)
    is_fed = cell == lung.windpipe or @air[survey.tree.parent(cell)] > 0.4
    air = if not is_aired { 0.0 } else if is_fed { 1.0 } else { @air[cell] }
    rank = if is_aired { F64(survey.tree.ranks[cell]) } else { 1.0 }
    if @air[cell] != air or @ranks[cell] != rank { has_moved = true }
    @air[cell] = approach(@air[cell], air, air_speed * seconds)
    @ranks[cell] = approach(@ranks[cell], rank, rank_speed * seconds)
  }

  has_moved
}

fn approach(value: F64, goal: F64, step: F64) -> F64 { goal.clamp(value - step, value + step) }
