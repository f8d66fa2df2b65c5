// The passages, as tubes that get thicker and change color with their rank.
import browser
import math { tau }
import ../geometry { Point, center, doorway, heading }
import ../lung { Cell, Lung, Side, neighbor }
import ../motion { Motion }
import ../sketch { Sketch }
import ../survey { Survey }
import ./colors { Color, aired_tissue, airless_passage, alveolus, ivory, night, rank_color }
import ./shapes { Pen, disc, line, ring }

// One end of a tube.
data End { at: Point, radius: F64, color: Color }

// A tube through one cell, which bends round the cell's center.
data Tube { start: End, bend: Point, end: End }

const casing = 0.028
const samples = 8

pub fn passages(pen: Pen, lung: Lung, sketch: Sketch, survey: Survey, motion: Motion) {
  var tubes = lung.cells.flat_map(cell => tubes_in(cell, sketch, survey, motion))
  tubes.sort_by(tube => tube.end.radius)
  trunk = trachea(lung, motion)
  tubes.push(trunk)

  for tube in tubes {
    pen.fill_style = night.css()
    paint_tube(pen, tube, casing)
  }

  for tube in tubes {
    shade =
      pen.create_linear_gradient(tube.start.at.x, tube.start.at.y, tube.end.at.x, tube.end.at.y)
    shade.add_color_stop(0.25, tube.start.color.css())
    shade.add_color_stop(0.8, tube.end.color.css())
    pen.fill_style = shade
    paint_tube(pen, tube, 0.0)
  }

  cartilage(pen, trunk)
  if motion.bloom > 0.0 { drifting_air(pen, tubes[..tubes.size - 1], motion) }
}

fn end_for(cell: Cell, at: Point, motion: Motion) -> End {
  rank = motion.ranks[cell]
  color = airless_passage.mix(rank_color(rank), motion.air[cell])
  End { at, radius: 0.016 + 0.04 * rank, color }
}

fn tubes_in(cell: Cell, sketch: Sketch, survey: Survey, motion: Motion) -> List<Tube> {
  sides = Side.all.filter(side => sketch.is_passage(cell, side))
  source = if survey.aired.has(cell) {
    survey.tree.sources[cell]
  } else {
    stem_of(sides) else return []
  }

  start = if cell == survey.aired.windpipe {
    trachea(survey.aired, motion).end
  } else {
    end_for(cell, doorway(cell, source), motion)
  }

  if sides.size == 1 {
    tip = End { ..start, at: center(cell), radius: max(start.radius, 0.11) }
    return [Tube { start, bend: center(cell), end: tip }]
  }

  sides.filter(side => side != source).map(side => {
    Tube {
      start,
      bend: center(cell),
      end: end_for(neighbor(cell, side), doorway(cell, side), motion),
    }
  })
}

// Nobody knows which way air will go through a loose piece, so its forks are drawn evenly.
fn stem_of(sides: [Side]) -> Side? {
  sides.first_where(side => not sides.has(side.opposite)) else sides.first()
}

fn trachea(lung: Lung, motion: Motion) -> Tube {
  end = End { ..end_for(lung.windpipe, doorway(lung.windpipe, :up), motion), radius: 0.19 }
  start = End { ..end, at: Point { x: end.at.x, y: 0.42 }, radius: 0.21 }
  Tube { start, bend: start.at.towards(end.at, 0.5), end }
}

fn cartilage(pen: Pen, trunk: Tube) {
  count = ((trunk.end.at.y - trunk.start.at.y) / 0.2).to_int_clamped(1, 99)
  for index in 1..count {
    share = F64(index) / F64(count)
    at = trunk.point_at(share)
    across = heading(:right) * trunk.radius_at(share)
    line(pen, [at - across, at + heading(:down) * 0.03, at + across], 0.03, night.css(alpha: 0.3))
  }
}

fn Tube.point_at(self, share: F64) -> Point {
  @start.at.towards(@bend, share).towards(@bend.towards(@end.at, share), share)
}

fn Tube.radius_at(self, share: F64) -> F64 {
  eased = share * share * (3.0 - 2.0 * share)
  @start.radius + (@end.radius - @start.radius) * eased
}

// The point on the tube's edge, at this share of its length. A negative `way` is its other edge.
fn Tube.edge_at(self, share: F64, way: F64, margin: F64) -> Point {
  along = @point_at(min(share + 0.01, 1.0)) - @point_at(max(share - 0.01, 0.0))
  across = Point { x: -along.y, y: along.x } / along.length()
  @point_at(share) + across * (way * (@radius_at(share) + margin))
}

fn paint_tube(pen: Pen, tube: Tube, margin: F64) {
  pen.begin_path()
  for index in 0..=samples * 2 + 1 {
    (step, way) = if index <= samples { (index, 1.0) } else { (samples * 2 + 1 - index, -1.0) }
    point = tube.edge_at(F64(step) / F64(samples), way, margin)
    pen.line_to(point.x, point.y)
  }

  pen.fill()
  for end in [tube.start, tube.end] {
    pen.begin_path()
    pen.arc(end.at.x, end.at.y, end.radius + margin, 0, tau)
    pen.fill()
  }
}

// Air sacs open round every tip of a finished lung, and fill with each breath.
pub fn alveoli(pen: Pen, survey: Survey, motion: Motion) {
  size = motion.bloom * (0.82 + 0.3 * motion.swell())
  if size == 0.0 { return }
  for cell in survey.tips() {
    source = heading(survey.tree.sources[cell])
    for index in 1..=6 {
      angle = source.y.atan2(source.x) + tau * F64(index) / 7.0
      at = center(cell) + Point { x: angle.cos(), y: angle.sin() } * (0.25 * size)
      disc(pen, at, 0.135 * size, alveolus.css())
      ring(pen, at, 0.135 * size, 0.02, aired_tissue.css())
      disc(pen, at - Point { x: 0.04, y: 0.04 } * size, 0.035 * size, ivory.css(alpha: 0.8))
    }
  }
}

// Specks of air drift out along the tubes as the lung fills, and back as it empties.
fn drifting_air(pen: Pen, tubes: [Tube], motion: Motion) {
  drift = motion.swell() * 3.0
  color = night.css(alpha: 0.3 * motion.bloom)
  for tube in tubes {
    for offset in [0.0, 0.5] {
      share = drift + offset - (drift + offset).floor()
      disc(pen, tube.point_at(share), tube.radius_at(share) * 0.36, color)
    }
  }
}
