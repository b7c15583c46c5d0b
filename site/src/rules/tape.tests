import ./press { Press }

fn drag(from_x: F64, from_y: F64, to_x: F64, to_y: F64) -> Rectangle {
  Rectangle.between(Point { x: from_x, y: from_y }, Point { x: to_x, y: to_y })
}

fn box(left: Int, top: Int, right: Int, bottom: Int) -> Rectangle {
  Rectangle { left, top, right, bottom }
}

fn covers(on: Press, x: Int, y: Int) -> Bool { on.mask.covers(Place { x, y }) }

test "a rectangle's edges snap to the nearest 5 mm, and halves round up" {
  expect drag(198.0, 354.0, 103.0, 246.0) == box(100, 250, 200, 350)
  expect drag(104.0, 105.0, 115.0, 114.0) == box(100, 110, 120, 110)

  // The line between cells 104 and 105 is 52.5 mm from the corner.
  expect drag(104.49, 104.5, 200.0, 200.0) == box(100, 110, 200, 200)
}

test "a rectangle is cut off at the paper's edge" {
  expect drag(-40.0, 840.0, 9000.0, -9000.0) == box(0, 0, 1200, 800)
  expect drag(-40.0, -40.0, -6.0, 300.0) == box(0, 0, 0, 300)
  expect drag(1195.0, 794.0, 1240.0, 840.0) == box(1200, 790, 1200, 800)
}

test "tape covers just its rectangle, and peeling cuts a window in it" {
  var on = Press()
  on.retape(:tape, :within(box(100, 250, 200, 350)))
  expect [99, 100, 199, 200].map(x => covers(on, x, 250)) == [false, true, true, false]
  expect [249, 250, 349, 350].map(y => covers(on, 199, y)) == [false, true, true, false]
  expect on.mask.layer.total == 100 * 100

  // A cell that's taped twice is uncovered by one peel.
  on.retape(:tape, :within(box(150, 250, 200, 350)))
  on.retape(:peel, :within(box(160, 260, 180, 300)))
  expect [159, 160, 179, 180].map(x => covers(on, x, 260)) == [true, false, false, true]
  expect on.mask.layer.total == 100 * 100 - 20 * 40
  on.retape(:peel, :everywhere)
  expect on.mask.is_empty()
}

test "the margin is the outer 20 mm all round" {
  var on = Press()
  on.retape(:tape, :margin)
  expect [39, 40, 1159, 1160].map(x => covers(on, x, 400)) == [true, false, false, true]
  expect [39, 40, 759, 760].map(y => covers(on, 600, y)) == [true, false, false, true]
  expect on.mask.layer.total == 1200 * 800 - 1120 * 720
}

test "masking the paint covers 50 units of any pigments, wet or dry, and leaves other tape on" {
  var on = Press()
  for x in [1, 2] { on.lay(Place { x, y: 0 }, :blue, 20) }
  on.air(sheet.open_ticks)
  for x in [1, 2] { on.lay(Place { x, y: 0 }, :black, 20) }
  on.lay(Place { x: 1, y: 0 }, :rose, 9)
  on.lay(Place { x: 2, y: 0 }, :yellow, 10)
  on.cover(Place { x: 3, y: 0 })
  on.retape(:tape, :paint)
  expect [0, 1, 2, 3].map(x => covers(on, x, 0)) == [false, false, true, true]
  expect on.mask.layer.total == 2
}
