// Plays the page as a person would. Cells are given as a column and a row, counted from zero.
import json
import test_tabs {
  BoundingBox, BrowserTab, TestColor, becomes_true, css, open_blank_tab, open_tab, wait,
}
import ./atlas
import ./geometry { Frame, Point }
import ./helpers { board, puzzle_from }
import ./lung { Lung, column_of, row_of }
import ./progress { Progress }
import ./species { Species }

pub const canvas = css("#lung")

pub data Player { tab: BrowserTab, lung: Lung }

// A new player gets the first mouse:
//
//     - - . - . - -
//     - . . - 1 . -
//     1 . 3 . 1 1 .
//     . 1 . - . . 1
//     . . - - - . .
pub fn first_visit() -> Player {
  tab = open_tab("/")
  tab.resize(1200, 800)
  Player { tab, lung: Species.mouse.lung() }
}

pub fn visit_with(saved: Str) -> Player {
  tab = open_blank_tab()
  tab.store(:local, "airways", saved)
  tab.resize(1200, 800)
  tab.visit("/")
  Player { tab, lung: Species.mouse.lung() }
}

// Opens a lung on a touch screen of this size.
pub fn visit_by_phone(screen: (Int, Int), name: Str = atlas.names(:mouse)[0]) -> Player {
  tab = open_blank_tab()
  tab.add_touch_screen()
  tab.store(:local, "airways", json.encode(Progress { current: name }))
  tab.resize(screen.0, screen.1)
  tab.visit("/")
  tab.set_frame_rate(4)
  Player { tab, lung: board(name).lung }
}

pub fn encloses(outer: BoundingBox, inner: BoundingBox) -> Bool {
  inner.x >= outer.x
    and inner.y >= outer.y
    and inner.x + inner.width <= outer.x + outer.width
    and inner.y + inner.height <= outer.y + outer.height
}

pub fn Player.cell_width(self) -> F64 { @pixel(1.0, 0.0).x - @pixel(0.0, 0.0).x }

pub fn Player.sees_lung(self) -> Bool {
  picture = @tab.bounding_box(canvas)
  (first, last) = (@pixel(-0.5, -0.5), @pixel(F64(@lung.width()) - 0.5, F64(@lung.height()) - 0.5))
  cells = BoundingBox {
    x: picture.x + first.x,
    y: picture.y + first.y,
    width: last.x - first.x,
    height: last.y - first.y,
  }

  cells.width > 0.0
    and encloses(picture, cells)
    and encloses(@tab.bounding_box(css("main")), cells)
    and not @tab.bounding_boxes(css("main > header, aside")).any(box => box.overlaps(cells))
}

// Whether all of something is in the part of the panel that shows.
pub fn Player.sees(self, target: Str) -> Bool {
  encloses(@tab.bounding_box(css("aside")), @tab.bounding_box(target))
}

// A whole number is the center of a cell, so a half is on a border.
pub fn Player.pixel(self, column: F64, row: F64) -> Point {
  box = @tab.bounding_box(canvas)
  Frame.fitting(@lung, box.width, box.height).to_pixel(Point { x: column + 1.5, y: row + 1.5 })
}

pub fn Player.point_at(self, column: F64, row: F64) {
  pixel = @pixel(column, row)
  @tab.point_at(canvas, pixel.x, pixel.y)
}

pub fn Player.tap(self, column: F64, row: F64) {
  @point_at(column, row)
  @tab.pointer_down()
  @tab.pointer_up()
}

// Presses at the first place, and goes through the others without letting go.
pub fn Player.hold_through(self, path: [(F64, F64)]) {
  for index, (column, row) in path {
    @point_at(column, row)
    if index == 0 { @tab.pointer_down() }
  }
}

pub fn Player.drag(self, path: [(F64, F64)]) {
  @hold_through(path)
  @tab.pointer_up()
}

// The passage that's left out is the one at (1.5, 3).
pub fn Player.draw_all_but_the_last(self) {
  @drag([(3.0, 2.0), (0.0, 2.0), (0.0, 4.0), (1.0, 4.0)])
  @drag([(2.0, 2.0), (2.0, 0.0)])
  @tap(1.5, 1.0)
  @tap(1.0, 2.5)
  @drag([(3.0, 2.0), (4.0, 2.0), (4.0, 3.0), (5.0, 3.0), (5.0, 4.0), (6.0, 4.0), (6.0, 2.0)])
  @drag([(6.0, 2.0), (5.0, 2.0), (5.0, 1.0), (4.0, 1.0), (4.0, 0.0)])
}

pub fn Player.solve_first(self) {
  @draw_all_but_the_last()
  @tap(1.5, 3.0)
}

// Taps each of the passages that finish this puzzle.
pub fn Player.draw_answer(self, name: Str) {
  answer = puzzle_from(name).answer
  for cell in @lung.cells {
    if cell == @lung.windpipe { continue }
    side = answer.sources[cell]
    @tap(F64(column_of(cell) - 1) + F64(side.dx) / 2.0, F64(row_of(cell) - 1) + F64(side.dy) / 2.0)
  }
}

// Reads a hint to its end and does what it says. Returns how it began, such as "1 of 6".
pub fn Player.follow_hint(self) -> Text {
  @tab.click(css(".hint .primary"))
  beginning = @tab.texts(css(".hint .muted")).join("")
  while @tab.count(css(".hint.open")) == 1 { @tab.press("h") }
  beginning
}

// Clicks in a dialog. If that closes it, this waits until the page takes clicks again.
pub fn Player.pick(self, label: Str) {
  @tab.click(label)
  _ = @wait_out_dialog()
}

// Returns false at once if a dialog is still open.
pub fn Player.wait_out_dialog(self) -> Bool {
  is_closed = @tab.count(css("dialog")) == 0
  if is_closed { wait(1s) }
  is_closed
}

pub fn Player.start_over(self) {
  @tab.click("Start over")
  @pick("Clear this lung")
}

pub fn Player.aired(self) -> Text { @tab.texts(css("#aired")).join("") }
pub fn Player.trouble(self) -> Text { @tab.texts(css("#trouble")).join("") }

pub fn title_of(player: Player) -> Text { player.tab.texts(css("#chooser")).join("") }
pub fn saved_text(player: Player) -> Text { player.tab.stored(:local, "airways") else "" }

// The level beside the open lung's name, once it has been worked out.
pub fn level_shown(player: Player) -> Text {
  expect becomes_true(5s, () => player.tab.count(css("#level.unknown")) == 0)
  player.tab.texts(css("#level")).join("")
}

// Clicks or touches a point of the window, whatever is there.
pub fn Player.press_at(self, point: Point, by_touch: Bool) {
  top = css(if @tab.count(css("dialog")) == 1 { "dialog" } else { "html" })
  box = @tab.bounding_box(top)
  if by_touch {
    @tab.finger_down(top, point.x - box.x, point.y - box.y)
    @tab.finger_up()
  } else {
    @tab.point_at(top, point.x - box.x, point.y - box.y)
    @tab.pointer_down()
    @tab.pointer_up()
  }
}

// Hovering scrolls to a control, if need be.
pub fn Player.middle_of(self, target: Str) -> Point {
  @tab.hover(target)
  box = @tab.bounding_box(target)
  Point { x: box.x + box.width / 2.0, y: box.y + box.height / 2.0 }
}

pub fn switch_to(player: Player, label: Str) {
  player.tab.click(css("#chooser"))
  player.pick(label)
}

pub fn Player.choose_level(self, label: Str) {
  switch_to(self, label)
  @pick("Close")
}

pub fn saved_work(player: Player) -> Progress { json.decode<Progress>(saved_text(player)) }

// Returns false if the dialog stays open.
pub fn try_to_grow(player: Player, size: Str) -> Bool {
  switch_to(player, "Grow a fresh {size}")
  expect becomes_true(60s, () => player.tab.count(css(".grow[aria-busy=true]")) == 0)
  player.wait_out_dialog()
}

// The column and row of each cell in a listed lung's picture.
pub fn pictured(player: Player, label: Str) -> List<Text> {
  cells = `[aria-label="LABEL"] .outline rect`.replace("LABEL", label)
  List.filled_by(player.tab.count(css(cells)), index => {
    cell = css("{cells}:nth-of-type({index + 1})")
    "{player.tab.attribute(cell, "x") else ""},{player.tab.attribute(cell, "y") else ""}"
  })
}

pub fn places(text: Str) -> List<Text> {
  board(text).lung.cells.map(cell => "{column_of(cell)},{row_of(cell)}")
}

// The color at a place, once the picture has stopped moving.
pub fn Player.color(self, column: F64, row: F64) -> (Int, Int, Int) {
  wait(1s)
  pixel = @pixel(column, row)
  TestColor { r, g, b, .. } = @tab.color_at(canvas, pixel.x, pixel.y)
  (r, g, b)
}

pub const rank_one = (255, 246, 232)
pub const rank_two = (160, 238, 222)
pub const rank_three = (104, 196, 255)
pub const loose_passage = (168, 150, 182)
pub const bare_border = (48, 30, 58)
pub const hollow_clue = (13, 20, 38)
pub const troubled_cell = (122, 45, 70)
pub const wall = (13, 20, 38)
