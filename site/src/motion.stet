// What's on the screen lags a little behind the sketch, so that air is seen to flow into it.
import math { tau }
import ./lung { Lung, grid_size }
import ./survey { Survey }

// Each of these is how far a value goes in a second.
const air_speed = 9.0
const rank_speed = 4.0
const bloom_speed = 0.8

const seconds_a_breath = 5.0

pub data Motion {
  // How much air each cell has, from 0 to 1.
  air: [F64; grid_size] = [0.0; grid_size],
  ranks: [F64; grid_size] = [1.0; grid_size],
  // This goes from 0 to 1 once the lung is finished, as the puzzle's markings give way to the
  // organ.
  bloom: F64 = 0.0,
  seconds_breathing: F64 = 0.0,
}

// How full the lung is, from 0 to 1.
pub fn Motion.swell(self) -> F64 {
  (1.0 - (@seconds_breathing / seconds_a_breath * tau).cos()) / 2.0
}

pub fn Motion.breathe(edit self, seconds: F64) {
  @bloom = approach(@bloom, 1.0, bloom_speed * seconds)
  @seconds_breathing += seconds
}

// Jumps to where all the movement would end, with the lung at rest.
pub fn Motion.at_rest(lung: Lung, survey: Survey, is_finished: Bool) -> Motion {
  var motion = Motion { bloom: if is_finished { 1.0 } else { 0.0 } }
  while motion.flow(lung, survey, 1.0) {}
  motion
}

// Returns false once there's nothing left to move.
pub fn Motion.flow(edit self, lung: Lung, survey: Survey, seconds: F64) -> Bool {
  var has_moved = false
  for cell in lung.cells {
    is_aired = survey.aired.has(cell)
    is_fed = cell == lung.windpipe or @air[survey.tree.parent(cell)] > 0.4
    air = if not is_aired { 0.0 } else if is_fed { 1.0 } else { @air[cell] }
    rank = if is_aired { F64(survey.tree.ranks[cell]) } else { 1.0 }
    if @air[cell] != air or @ranks[cell] != rank { has_moved = true }
    @air[cell] = approach(@air[cell], air, air_speed * seconds)
    @ranks[cell] = approach(@ranks[cell], rank, rank_speed * seconds)
  }

  has_moved
}

fn approach(value: F64, goal: F64, step: F64) -> F64 { goal.clamp(value - step, value + step) }
