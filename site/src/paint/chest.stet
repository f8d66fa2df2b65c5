// Everything behind the airway: the ribs, the two lungs and their cells.
import browser
import ../geometry { Point, center }
import ../lung { Cell, Lung, column_of, row_of }
import ../motion { Motion }
import ./colors { aired_tissue, airless_tissue, alveolus, bone, pleura }
import ./shapes { Pen, box, disc, fill, outline }

pub fn ribs(pen: Pen, lung: Lung) {
  middle = center(lung.windpipe).x
  count = lung.height() + 1
  for index in 0..count {
    down = F64(index) / F64(count - 1)
    y = 0.55 + F64(index) * 0.94
    reach = (F64(lung.width()) / 2.0 + 0.85) * (0.55 + 0.45 * (down * 1.9).sin())
    for way in [-1.0, 1.0] {
      fade = pen.create_linear_gradient(middle, 0, middle + way * reach, 0)
      fade.add_color_stop(0, bone.css(alpha: 0.0))
      fade.add_color_stop(0.8, bone.css(alpha: 0.1))
      fade.add_color_stop(1, bone.css(alpha: 0.0))
      pen.begin_path()
      pen.move_to(middle + way * 0.5, y)
      pen.bezier_curve_to(
        middle + way * reach * 0.5,
        y - 0.4,
        middle + way * reach,
        y - 0.1,
        middle + way * reach,
        y + 0.85,
      )
      pen.line_width = 0.3
      pen.stroke_style = fade
      pen.stroke()
    }
  }
}

// Stretches all that's painted after it, away from the top of the windpipe.
pub fn expand(pen: Pen, lung: Lung, swell: F64) {
  top = Point { x: center(lung.windpipe).x, y: 0.4 }
  pen.translate(top.x, top.y)
  pen.scale(1.0 + 0.06 * swell, 1.0 + 0.055 * swell)
  pen.translate(-top.x, -top.y)
}

// The cells of a finished lung melt together.
pub fn lungs(pen: Pen, lung: Lung, motion: Motion) {
  middle = column_of(lung.windpipe)
  left = lung.cells.filter(cell => column_of(cell) < middle)
  right = lung.cells.filter(cell => column_of(cell) > middle)
  for half in [left, right] { sac(pen, half, motion) }

  for cell in lung.cells {
    box(pen, center(cell), 0.94, 0.94, 0.16)
    fill(pen, airless_tissue.mix(aired_tissue, motion.air[cell]).css(alpha: 1.0 - motion.bloom))
  }

  if motion.bloom > 0.0 {
    for cell in left + right { sponge(pen, cell, motion) }
  }
}

// Faint bubbles, which the golden angle scatters so that no two cells look alike.
fn sponge(pen: Pen, cell: Cell, motion: Motion) {
  color = alveolus.css(alpha: 0.14 * motion.bloom)
  for index in 0..5 {
    angle = F64(Int(cell) * 5 + index) * 2.4
    at = center(cell) + Point { x: angle.cos(), y: angle.sin() } * (0.22 + 0.05 * F64(index))
    disc(pen, at, (0.11 + 0.045 * (angle * 1.7).sin()) * (0.9 + 0.3 * motion.swell()), color)
  }
}

fn sac(pen: Pen, cells: [Cell], motion: Motion) {
  corners = corners_round(cells)
  if corners.is_empty() { return }
  pen.begin_path()
  for index, corner in corners {
    before = corners[(index + corners.size - 1) % corners.size].towards(corner, 0.5)
    after = corners[(index + 1) % corners.size].towards(corner, 0.5)
    pen.line_to(before.x, before.y)
    pen.quadratic_curve_to(corner.x, corner.y, after.x, after.y)
  }

  if motion.bloom > 0.0 { glow(pen, motion) }
  fill(pen, pleura.mix(aired_tissue.mix(alveolus, 0.22 * motion.swell()), motion.bloom).css())
  outline(pen, 0.04, aired_tissue.mix(bone, 0.3).css(alpha: 0.45 + 0.5 * motion.bloom))
}

// Layers of faint outline cost far less for each frame than a blurred shadow.
fn glow(pen: Pen, motion: Motion) {
  for layer in 1..=6 {
    outline(
      pen,
      F64(layer) * (0.05 + 0.06 * motion.swell()),
      aired_tissue.css(alpha: 0.06 * motion.bloom),
    )
  }
}

// A loose polygon round some cells, which goes down their left side and up their right.
fn corners_round(cells: [Cell]) -> List<Point> {
  top = cells.map(row_of).min() else return []
  bottom = (cells.map(row_of).max() else top) + 1
  var lefts = List<Point>(), rights = List<Point>()
  for y in top..=bottom {
    columns = cells.filter(cell => y - 1 <= row_of(cell) <= y).map(column_of)
    bulge = if y == top { -0.3 } else if y == bottom { 0.3 } else { 0.0 }
    lefts.push(Point { x: F64(columns.min() else continue) - 0.22, y: F64(y) + bulge })
    rights.push(Point { x: F64(columns.max() else continue) + 1.22, y: F64(y) + bulge })
  }

  lefts + rights.reversed()
}
