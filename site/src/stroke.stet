// Turns the pointer's path into the borders that it means.
import ./geometry { Point, center, heading }
import ./lung { Cell, Side, cell_at, neighbor }
import ./sketch { Mark }

pub table Tool | label: Str | mark: Mark {
  passage      | "Passage"  | :passage
  wall         | "Wall"     | :wall
}

pub data Border { cell: Cell, side: Side }

// A passage is drawn from center to center, and a wall from corner to corner. Either way the
// pointer hops between anchors, and a corner goes by the name of the cell that it's the top left
// of.
pub type Stroke {
  pub readonly tool: Tool,
  start: Point,
  last: Point,
  anchor: Cell?,
  has_strayed: Bool = false,
}

// The pointer has to get this near an anchor, so that cutting a corner doesn't draw anything.
const anchor_reach = 0.42

// A press that moves less than this is a tap.
const tap_reach = 0.3

// A tap this near a border means the border, and not the cell.
const border_reach = 0.24

pub fn Stroke.new(tool: Tool, at: Point) -> Stroke {
  Stroke { tool, start: at, last: at, anchor: cell_under(at + shift_for(tool)) }
}

fn shift_for(tool: Tool) -> Point {
  if tool == :wall { Point { x: 0.5, y: 0.5 } } else { Point {} }
}

// The borders that the pointer has marked since it was last seen. A fast move may have passed
// several.
pub fn Stroke.move_to(edit self, to: Point) -> List<Border> {
  // Nothing is drawn until it's plainly a drag, and then it's drawn from its start.
  if not @has_strayed and (to - @start).length() <= tap_reach { return [] }
  @has_strayed = true

  var borders = List<Border>()
  steps = ((to - @last).length() * 10.0).to_int_clamped(1, 500)
  for step in 1..=steps {
    point = @last.towards(to, F64(step) / F64(steps)) + shift_for(@tool)
    next = cell_under(point) else continue
    offset = point - center(next)
    if max(offset.x.abs(), offset.y.abs()) > anchor_reach { continue }
    if @anchor is some(anchor) and @border_between(anchor, next) is some(border) {
      borders.push(border)
    }

    @anchor = next
  }

  @last = to
  borders
}

fn Stroke.border_between(self, from: Cell, to: Cell) -> Border? {
  way = try Side.all.first_where(side => neighbor(from, side) == to)
  if @tool == :passage { return Border { cell: from, side: way } }
  match way {
    :right => Border { cell: from, side: :up }
    :down => Border { cell: from, side: :left }
    :left => Border { cell: to, side: :up }
    :up => Border { cell: to, side: :left }
  }
}

pub type Tap = cell(Cell) | border(Border)

// What the stroke was a tap on, if it never became a drag.
pub fn Stroke.tap(self) -> Tap? {
  if @has_strayed { return none }
  cell = try cell_under(@start)
  offset = @start - center(cell)
  side = try Side.all.max_by(it => distance_along(offset, it))
  if distance_along(offset, side) > 0.5 - border_reach {
    :border(Border { cell, side })
  } else {
    :cell(cell)
  }
}

fn distance_along(offset: Point, side: Side) -> F64 {
  offset.x * heading(side).x + offset.y * heading(side).y
}

fn cell_under(point: Point) -> Cell? {
  cell_at(try point.x.floor().to_int(), try point.y.floor().to_int())
}
