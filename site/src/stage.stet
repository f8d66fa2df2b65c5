// The canvas, which is painted again only while something on it is changing.
import browser
import ./cursor
import ./game
import ./geometry { Frame }
import ./input
import ./motion { Motion }
import ./paint/chest
import ./paint/lesson
import ./paint/marks
import ./paint/shapes { Pen }
import ./paint/tree
import ./tutor

var motion = Motion {}

// This goes up whenever the canvas changes size.
var resizes = 0

task animate {
  restart on game.puzzle, game.sketch, cursor.cell, tutor.lesson, @resizes

  await next_draw()
  canvas = document.element("canvas#lung")
  var last_frame = await Window.next_frame() - 16.0
  loop {
    now = await Window.next_frame()
    is_moving = @motion.advance(game.lung, game.survey, min(now - last_frame, 50.0) / 1000.0)
    last_frame = now
    paint(canvas)
    if not is_moving { return }
  }
}

fn paint(canvas: HTMLCanvasElement) {
  pen = fresh_pen(canvas) else return
  board = game.puzzle.board
  chest.ribs(pen, board.lung)
  chest.lungs(pen, board.lung, @motion.air, 0.0)
  if tutor.lesson is some(shown) { lesson.shading(pen, shown) }
  marks.walls(pen, board.lung, game.sketch)
  tree.passages(pen, board.lung, game.sketch, game.survey, @motion)
  marks.clues(pen, board, game.sketch, game.survey)
  marks.notes(pen, board, game.sketch)
  if cursor.cell is some(cell) { marks.cursor(pen, cell) }
  if tutor.lesson is some(shown) { lesson.pointers(pen, shown) }
}

// Wipes the canvas, and gives a pen that draws in the picture's units.
fn fresh_pen(canvas: HTMLCanvasElement) -> Pen? {
  pen = try canvas.get_context("2d")
  box = canvas.get_bounding_client_rect()
  density = window.device_pixel_ratio
  (width, height) =
    ((box.width * density).to_int_clamped(1, 9999), (box.height * density).to_int_clamped(1, 9999))
  if canvas.width != width { canvas.width = width }
  if canvas.height != height { canvas.height = height }
  pen.reset_transform()
  pen.clear_rect(0, 0, width, height)

  frame = Frame.fitting(game.lung, box.width, box.height)
  pen.scale(density, density)
  pen.translate(frame.origin.x, frame.origin.y)
  pen.scale(frame.scale, frame.scale)
  pen.line_cap = :round
  pen.line_join = :round
  pen
}

pub view Stage() {
  <canvas
    id="lung"
    role="img"
    aria-label="The lung"
    on.pointerdown={input.press(event)}
    on.pointermove={input.slide(event)}
    on.pointerup={input.release(event)}
    on.pointercancel={input.cancel(event)}
    on.contextmenu={event.prevent_default()}
    on.mount={ResizeObserver(_ => @resizes += 1).observe(element)}
  ></canvas>
}
