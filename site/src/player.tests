// Plays the page as a person would. Cells are given as a column and a row, counted from zero.
import json
import test_tabs { BoundingBox, BrowserTab, TestColor, becomes_true, css, open_blank_tab, wait }
import ./clues { Board }
import ./geometry { Frame, Point }
import ./helpers { board, puzzle_from }
import ./lung { Lung, column_of, row_of }
import ./progress { Progress }
import ./salvage
import ./species { Species }

pub const canvas = css("#lung")

pub data Player { tab: BrowserTab, lung: Lung }

// Opens the page in a new tab, which shares its storage with the others. Unless the saved text has
// another lung open, the player gets Mouse 1:
//
//     - - . - . - -
//     - . . - 1 . -
//     1 . 3 . 1 1 .
//     . 1 . - . . 1
//     . . - - - . .
pub fn visit(
  saved: Str? = none,
  screen: (Int, Int) = (1200, 800),
  has_touch: Bool = false,
) -> Player {
  tab = open_blank_tab()
  if has_touch { tab.add_touch_screen() }
  if saved is some(text) { tab.store(:local, "airways", text) }
  tab.resize(screen.0, screen.1)
  tab.visit("/")

  // The tests with touch play long games, and read no colors.
  if has_touch { tab.set_frame_rate(4) }
  open = Board.parse(salvage.read(saved else "")?.current else "")
  Player { tab, lung: open?.lung else Species.mouse.lung() }
}

// The saved text of someone who has only opened this lung.
pub fn opened_at(name: Str) -> Text { json.encode(Progress { current: name }) }

pub fn encloses(outer: BoundingBox, inner: BoundingBox) -> Bool {
  inner.x >= outer.x
    and inner.y >= outer.y
    and inner.x + inner.width <= outer.x + outer.width
    and inner.y + inner.height <= outer.y + outer.height
}

pub fn Player.cell_width(self) -> F64 { @pixel(1.0, 0.0).x - @pixel(0.0, 0.0).x }

pub fn Player.sees_lung(self) -> Bool {
  picture = @tab.bounding_box(canvas)
  (first, last) = (@pixel(-0.5, -0.5), @pixel(F64(@lung.width()) - 0.5, F64(@lung.height()) - 0.5))
  cells = BoundingBox {
    x: picture.x + first.x,
    y: picture.y + first.y,
    width: last.x - first.x,
    height: last.y - first.y,
  }

  cells.width > 0.0
    and encloses(picture, cells)
    and encloses(@tab.bounding_box(css("main")), cells)
    and not @tab.bounding_boxes(css("main > header, aside")).any(box => box.overlaps(cells))
}

// Whether all of something is in the part of the panel that shows.
pub fn Player.sees(self, target: Str) -> Bool {
  encloses(@tab.bounding_box(css("aside")), @tab.bounding_box(target))
}

// A whole number is the center of a cell, so a half is on a border.
pub fn Player.pixel(self, column: F64, row: F64) -> Point {
  box = @tab.bounding_box(canvas)
  Frame.fitting(@lung, box.width, box.height).to_pixel(Point { x: column + 1.5, y: row + 1.5 })
}

pub fn Player.point_at(self, column: F64, row: F64) {
  pixel = @pixel(column, row)
  @tab.point_at(canvas, pixel.x, pixel.y)
}

pub fn Player.tap(self, column: F64, row: F64) {
  @point_at(column, row)
  @tab.pointer_down()
  @tab.pointer_up()
}

// Presses at the first place, and goes through the others without letting go.
pub fn Player.hold_through(self, path: [(F64, F64)]) {
  for index, (column, row) in path {
    @point_at(column, row)
    if index == 0 { @tab.pointer_down() }
  }
}

pub fn Player.drag(self, path: [(F64, F64)]) {
  @hold_through(path)
  @tab.pointer_up()
}

// The passage that's left out is the one at (1.5, 3).
pub fn Player.draw_all_but_the_last(self) {
  @drag([(3.0, 2.0), (0.0, 2.0), (0.0, 4.0), (1.0, 4.0)])
  @drag([(2.0, 2.0), (2.0, 0.0)])
  @tap(1.5, 1.0)
  @tap(1.0, 2.5)
  @drag([(3.0, 2.0), (4.0, 2.0), (4.0, 3.0), (5.0, 3.0), (5.0, 4.0), (6.0, 4.0), (6.0, 2.0)])
  @drag([(6.0, 2.0), (5.0, 2.0), (5.0, 1.0), (4.0, 1.0), (4.0, 0.0)])
}

pub fn Player.solve_first(self) {
  @draw_all_but_the_last()
  @tap(1.5, 3.0)
}

// Taps each passage of the open lung's answer. A breath is slow to test at the full frame rate.
pub fn Player.finish(self, name: Str) {
  puzzle = puzzle_from(name)
  lung = puzzle.board.lung
  @tab.set_frame_rate(4)
  for cell in lung.cells {
    if cell == lung.windpipe { continue }
    side = puzzle.answer.sources[cell]
    (column, row) = (F64(column_of(cell) - 1), F64(row_of(cell) - 1))
    Player { ..self, lung }.tap(column + F64(side.dx) / 2.0, row + F64(side.dy) / 2.0)
  }

  expect @tab.is_visible("It breathes.")
}

// Reads a hint to its end and does what it says. Returns how it began, such as "1 of 6".
pub fn Player.follow_hint(self) -> Text {
  @tab.click(css(".hint .primary"))
  beginning = @tab.texts(css(".hint .muted")).join("")
  while @is_hinting() { @tab.press("h") }
  beginning
}

pub fn Player.open_list(self) { @tab.click(css("#chooser")) }

// Clicks in a dialog. If that closes it, this waits until the page takes clicks again.
pub fn Player.pick(self, label: Str) {
  @tab.click(label)
  if not @has_dialog() { wait(1s) }
}

pub fn Player.switch_to(self, label: Str) {
  @open_list()
  @pick(label)
}

pub fn Player.choose_level(self, label: Str) {
  @switch_to(label)
  @pick("Close")
}

pub data NothingGrew {}

// Presses a sprout, and returns the new lung's name. It fails if the dialog stays open.
pub fn Player.grow(self, size: Str) -> Text {
  @switch_to("Grow a fresh {size}")
  expect becomes_true(5s, () => not @is_growing())
  if @has_dialog() { fail NothingGrew {} }
  wait(1s)
  @saved_work().current
}

pub fn Player.start_over(self) {
  @tab.click("Start over")
  @pick("Clear this lung")
}

pub fn Player.aired(self) -> Text { @tab.texts(css("#aired")).join("") }
pub fn Player.trouble(self) -> Text { @tab.texts(css("#trouble")).join("") }
pub fn Player.title(self) -> Text { @tab.texts(css("#chooser")).join("") }

// What a screen reader is told of the chosen cell.
pub fn Player.described(self) -> Text { @tab.texts(css("#cursor")).join("") }

// It's for things of which the page never has two.
fn Player.has_one(self, selector: Str) -> Bool {
  count = @tab.count(css(selector))
  expect count <= 1
  count == 1
}

pub fn Player.is_finished(self) -> Bool { @has_one(".finish") }
pub fn Player.is_hinting(self) -> Bool { @has_one(".hint.open") }
pub fn Player.has_dialog(self) -> Bool { @has_one("dialog") }

pub fn Player.is_told_of_damage(self) -> Bool {
  @tab.count(css("[role=alert]"), showing: "Some saved work couldn't be read.") == 1
}

// The level beside the open lung's name, once it has been worked out.
pub fn Player.level_shown(self) -> Text {
  expect becomes_true(5s, () => @tab.count(css("#level.unknown")) == 0)
  @tab.texts(css("#level")).join("")
}

pub fn Player.saved_text(self) -> Text { @tab.stored(:local, "airways") else "" }
pub fn Player.saved_work(self) -> Progress { json.decode<Progress>(@saved_text()) }

// These four read the list, which has to be open. The tallies are one for each size.
pub fn Player.tallies(self) -> List<Text> { @tab.texts(css(".shelf small")) }
pub fn Player.choice_count(self) -> Int { @tab.count(css(".choice")) }
pub fn Player.is_growing(self) -> Bool { @has_one(".grow[aria-busy=true]") }

// The column and row of each square in a listed lung's picture.
pub fn Player.pictured(self, label: Str) -> List<Text> {
  squares = `[aria-label="LABEL"] .outline rect`.replace("LABEL", label)
  List.filled_by(@tab.count(css(squares)), index => {
    square = css("{squares}:nth-of-type({index + 1})")
    "{@tab.attribute(square, "x") else ""},{@tab.attribute(square, "y") else ""}"
  })
}

// What `pictured` should give for this lung.
pub fn picture_of(name: Str) -> List<Text> {
  board(name).lung.cells.map(cell => "{column_of(cell)},{row_of(cell)}")
}

// Clicks or touches a point of the window, whatever is there.
pub fn Player.press_at(self, point: Point, by_touch: Bool) {
  top = css(if @has_dialog() { "dialog" } else { "html" })
  box = @tab.bounding_box(top)
  if by_touch {
    @tab.finger_down(top, point.x - box.x, point.y - box.y)
    @tab.finger_up()
  } else {
    @tab.point_at(top, point.x - box.x, point.y - box.y)
    @tab.pointer_down()
    @tab.pointer_up()
  }
}

// Hovering scrolls to a control, if need be.
pub fn Player.middle_of(self, target: Str) -> Point {
  @tab.hover(target)
  box = @tab.bounding_box(target)
  Point { x: box.x + box.width / 2.0, y: box.y + box.height / 2.0 }
}

// The color at a place, once the picture has stopped moving.
pub fn Player.color(self, column: F64, row: F64) -> (Int, Int, Int) {
  wait(1s)
  pixel = @pixel(column, row)
  TestColor { r, g, b, .. } = @tab.color_at(canvas, pixel.x, pixel.y)
  (r, g, b)
}

pub const rank_one = (255, 246, 232)
pub const rank_two = (160, 238, 222)
pub const rank_three = (104, 196, 255)
pub const loose_passage = (168, 150, 182)
pub const bare_border = (48, 30, 58)
pub const hollow_clue = (13, 20, 38)
pub const troubled_cell = (122, 45, 70)
pub const wall = (13, 20, 38)
