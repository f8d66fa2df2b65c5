// What a hint points at.
import browser
import ../explanation { letter }
import ../geometry { Point, center, doorway, heading }
import ../knowledge { Fact }
import ../lung { Cell, Lung, Side }
import ../tutor { Lesson }
import ./colors { gold, ivory, night }
import ./marks { border }
import ./shapes { Pen, box, fill, line, outline, write }

// This goes under the passages.
pub fn shading(pen: Pen, lesson: Lesson) {
  for cell in lesson.line().shaded {
    box(pen, center(cell), 0.94, 0.94, 0.16)
    fill(pen, ivory.css(alpha: 0.13))
    pen.save()
    pen.clip()
    for stripe in -3..=3 {
      middle = center(cell) + Point { x: F64(stripe) * 0.25 }
      line(
        pen,
        [middle + Point { x: -0.5, y: 0.5 }, middle + Point { x: 0.5, y: -0.5 }],
        0.04,
        gold.css(alpha: 0.5),
      )
    }

    pen.restore()
  }
}

pub fn pointers(pen: Pen, lesson: Lesson, aired: Lung) {
  for (cell, side) in lesson.explanation.flows {
    // It's plain which way the air goes in a passage that has some.
    if aired.has(cell) { continue }
    line(pen, arrowhead(doorway(cell, side), side, 0.1), 0.045, gold.css())
  }

  for cell in lesson.line().cells {
    box(pen, center(cell), 0.92, 0.92, 0.15)
    outline(pen, 0.05, gold.css())
  }

  shown = lesson.explanation.lines[..lesson.lines_shown]
  for read in shown {
    if read.fact is some(fact) { finding(pen, fact) }
  }

  for index, cell in lesson.explanation.named {
    if shown.any(read => read.cells.has(cell)) {
      tag(pen, center(cell) - Point { x: 0.31, y: 0.31 }, letter(index))
    }
  }
}

fn finding(pen: Pen, fact: Fact) {
  match fact {
    :passage(cell, side) => glowing(pen, across(cell, side))
    :wall(cell, side) => glowing(pen, border(cell, side))
    :feeds(cell, side) => {
      [from, tip] = across(cell, side)
      glowing(pen, [from, tip] + arrowhead(tip, side, 0.12))
    }
    :never_feeds(cell, side) => {
      [from, _] = across(cell, side)
      stop = doorway(cell, side)
      bar = Point { x: heading(side).y, y: heading(side).x } * 0.13
      glowing(pen, [from, stop, stop - bar, stop + bar])
    }
    :at_least(cell, rank) => bound(pen, center(cell) + Point { x: 0.24, y: 0.33 }, "≥{rank}")
    :at_most(cell, rank) => bound(pen, center(cell) + Point { x: 0.24, y: -0.33 }, "≤{rank}")
  }
}

fn across(cell: Cell, side: Side) -> [Point; 2] {
  [doorway(cell, side) - heading(side) * 0.2, doorway(cell, side) + heading(side) * 0.2]
}

// The two barbs of an arrowhead, with its tip between them.
fn arrowhead(tip: Point, side: Side, size: F64) -> [Point; 3] {
  back = tip - heading(side) * size
  aside = Point { x: heading(side).y, y: heading(side).x } * size
  [back - aside, tip, back + aside]
}

fn glowing(pen: Pen, points: [Point]) {
  line(pen, points, 0.13, night.css())
  line(pen, points, 0.065, gold.css())
}

fn tag(pen: Pen, at: Point, text: Str) {
  box(pen, at, 0.33, 0.33, 0.09)
  fill(pen, gold.css())
  write(pen, text, at, 0.26, night.css())
}

fn bound(pen: Pen, at: Point, text: Str) {
  box(pen, at, 0.44, 0.27, 0.08)
  fill(pen, night.css())
  write(pen, text, at, 0.22, gold.css())
}
