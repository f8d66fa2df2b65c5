// The canvas, which is painted again only while something on it is changing.
import browser
import ./cursor
import ./game
import ./geometry { Frame }
import ./input
import ./motion { Motion }
import ./paint/chest
import ./paint/lesson
import ./paint/marks
import ./paint/shapes { Pen }
import ./paint/tree
import ./tutor

var motion = Motion {}

// This goes up whenever the canvas changes size.
var resizes = 0

// Air flows into a lung afresh when it's opened.
task empty_lung {
  restart on game.puzzle

  @motion = Motion {}
}

task animate {
  restart on game.puzzle, game.sketch, cursor.cell, tutor.lesson, @resizes

  await next_draw()
  canvas = document.element("canvas#lung")
  if Window.matches_media("(prefers-reduced-motion: reduce)") {
    @motion = Motion.at_rest(game.lung, game.survey, game.is_complete)
    return paint(canvas)
  }

  if not game.is_complete { @motion = Motion { air: @motion.air, ranks: @motion.ranks } }
  var seconds = 1.0 / 60.0, last_frame: F64? = none
  loop {
    now = await Window.next_frame()

    // A hidden tab gets no frames, so a long gap counts as a short one.
    if last_frame is some(last) { seconds = min(now - last, 50.0) / 1000.0 }
    last_frame = now
    is_flowing = @motion.flow(game.lung, game.survey, seconds)
    if game.is_complete { @motion.breathe(seconds) }
    paint(canvas)
    if not is_flowing and not game.is_complete { return }
  }
}

fn paint(canvas: HTMLCanvasElement) {
  pen = fresh_pen(canvas) else return
  board = game.puzzle.board
  chest.expand(pen, board.lung, @motion.swell())
  chest.ribs(pen, board.lung)
  chest.lungs(pen, board.lung, @motion)
  if tutor.lesson is some(shown) { lesson.shading(pen, shown) }
  tree.alveoli(pen, game.survey, @motion)
  tree.passages(pen, board.lung, game.sketch, game.survey, @motion)

  pen.global_alpha = 1.0 - @motion.bloom
  marks.walls(pen, board.lung, game.sketch)
  marks.clues(pen, board, game.sketch, game.survey)
  marks.notes(pen, board, game.sketch)
  if cursor.cell is some(cell) { marks.cursor(pen, cell) }
  if tutor.lesson is some(shown) { lesson.pointers(pen, shown, game.survey.aired) }
  pen.global_alpha = 1.0
}

// Wipes the canvas, and gives a pen that draws in the picture's units.
fn fresh_pen(canvas: HTMLCanvasElement) -> Pen? {
  pen = try canvas.get_context("2d")
  box = canvas.get_bounding_client_rect()
  density = window.device_pixel_ratio
  (width, height) =
    ((box.width * density).to_int_clamped(1, 9999), (box.height * density).to_int_clamped(1, 9999))
  if canvas.width != width { canvas.width = width }
  if canvas.height != height { canvas.height = height }
  pen.reset_transform()
  pen.clear_rect(0, 0, width, height)

  frame = Frame.fitting(game.lung, box.width, box.height)
  pen.scale(density, density)
  pen.translate(frame.origin.x, frame.origin.y)
  pen.scale(frame.scale, frame.scale)
  pen.line_cap = :round
  pen.line_join = :round
  pen
}

pub view Stage() {
  <canvas
    id="lung"
    role="img"
    aria-label="The lung"
    on.pointerdown={input.press(event)}
    on.pointermove={input.slide(event)}
    on.pointerup={input.release(event)}
    on.pointercancel={input.cancel(event)}
    on.contextmenu={event.prevent_default()}
    on.mount={ResizeObserver(_ => @resizes += 1).observe(element)}
  ></canvas>
}
