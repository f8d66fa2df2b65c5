// What the pointer does to the sketch.
import ./cursor
import ./game
import ./geometry { Frame, Point }
import ./sight
import ./sketch { Mark }
import ./stroke { Border, Stroke, Tool }

data Drag {
  pointer: Int,
  stroke: Stroke,
  // The first border that a drag meets decides whether all of it draws or rubs out.
  is_erasing: Bool? = none,
}

pub var tool = Tool.passage
var drag: Drag? = none

pub fn choose_tool(chosen: Tool) { @tool = chosen }

fn point_of(event: PointerEvent) -> Point {
  Frame.fitting(game.lung, event.width, event.height).to_picture(Point { x: event.x, y: event.y })
}

// A second finger is ignored. The right button always draws walls.
pub fn press(event: PointerEvent) {
  if @drag is some(held) and held.pointer != event.id { return }
  game.begin_step()
  used = if event.button == 2 { Tool.wall } else { @tool }
  @drag = Drag { pointer: event.id, stroke: Stroke(used, point_of(event)) }
}

pub fn slide(event: PointerEvent) {
  var held = @drag else return
  if held.pointer != event.id { return }
  for border in held.stroke.move_to(point_of(event)) { held.cross(border) }
  @drag = held
}

fn Drag.cross(edit self, border: Border) {
  if not game.lung.spans(border.cell, border.side) { return }
  wanted = @stroke.tool.mark
  is_there = game.sketch.mark(border.cell, border.side) == wanted
  is_erasing = @is_erasing else is_there
  @is_erasing = is_erasing
  if is_erasing == is_there {
    sight.notice(game.mark(border, if is_erasing { Mark.blank } else { wanted }))
  }
}

pub fn release(event: PointerEvent) {
  held = end_drag(event) else return
  match held.stroke.tap() {
    some(:border(border)) => sight.notice(game.toggle(border, held.stroke.tool.mark))
    some(:cell(cell)) => cursor.toggle_at(cell)
    none => cursor.clear()
  }

  game.settle()
}

// The browser took the pointer away, as for an incoming call, so the drag doesn't count.
pub fn cancel(event: PointerEvent) {
  if end_drag(event) is not none { game.abandon_step() }
}

fn end_drag(event: PointerEvent) -> Drag? {
  if @drag?.pointer == event.id { @drag.take() } else { none }
}
