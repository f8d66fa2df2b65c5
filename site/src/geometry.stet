// Where things are in the picture. One unit is the width of a cell.
import ./lung { Cell, Lung, Side, column_of, row_of }

pub data Point { x: F64 = 0.0, y: F64 = 0.0 }
pub Point is vector

pub fn Point.length(self) -> F64 { (@x * @x + @y * @y).sqrt() }
pub fn Point.towards(self, other: Point, share: F64) -> Point { self + (other - self) * share }

pub fn center(cell: Cell) -> Point {
  Point { x: F64(column_of(cell)) + 0.5, y: F64(row_of(cell)) + 0.5 }
}

pub fn heading(side: Side) -> Point { Point { x: F64(side.dx), y: F64(side.dy) } }

// The middle of one of a cell's borders.
pub fn doorway(cell: Cell, side: Side) -> Point { center(cell) + heading(side) * 0.5 }

// The room that's left above and below the grid, for the windpipe and for the lung to swell into.
const top_margin = 1.0
const bottom_margin = 0.9
const largest_cell = 104.0

// How the picture sits in a canvas: the pixels to a unit, and the pixel that its origin is at.
pub data Frame { scale: F64, origin: Point }

pub fn Frame.fitting(lung: Lung, width: F64, height: F64) -> Frame {
  // A phone can't spare much at the sides. The very largest lungs swell further than the rest.
  side_margin = if width < 600.0 { max(0.55, 0.05 * F64(lung.width())) } else { 1.05 }
  across = F64(lung.width()) + side_margin * 2.0
  down = F64(lung.height()) + top_margin + max(bottom_margin, 0.09 * F64(lung.height()))
  scale = min(min(width / across, height / down), largest_cell)
  middle = Point { x: center(lung.windpipe).x, y: 1.0 - top_margin + down / 2.0 }
  Frame { scale, origin: Point { x: width / 2.0, y: height / 2.0 } - middle * scale }
}

pub fn Frame.to_picture(self, pixel: Point) -> Point { (pixel - @origin) / @scale }
pub fn Frame.to_pixel(self, point: Point) -> Point { @origin + point * @scale }
