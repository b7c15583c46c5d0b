import ./color { Pigment }
import ./press { Ledger }
import ./shorthand { wet_at }

test "a stroke covers what's within its radius, and no more" {
  var on = Press()
  brush = Brush { color: :soot, radius: 5.0 }
  brush.stroke(edit on, Point { x: 100.0, y: 50.0 }, Point { x: 200.0, y: 50.0 })
  expect [44, 45, 46, 50, 54, 55, 56].map(y => wet_at(on, 150, y))
    == [0, 1250, 10_000, 10_000, 10_000, 1250, 0]
  expect [94, 96, 204, 206].map(x => wet_at(on, x, 50)) == [0, 10_000, 10_000, 0]
}

test "a mixed color lays each of its pigments" {
  var on = Press()
  spot = Point { x: 9.0, y: 9.0 }
  Brush { color: :teal, radius: 2.0 }.stroke(edit on, spot, spot)
  expect Pigment.all.map(pigment => wet_at(on, 9, 9, pigment: pigment)) == [6800, 0, 3200, 0]
}

test "a stroke that's off the sheet uses no paint" {
  var on = Press()
  brush = Brush { color: :soot, radius: 5.0 }
  brush.stroke(edit on, Point { x: -50.0, y: 900.0 }, Point { x: 5000.0, y: 820.0 })
  expect on.ledger() == Ledger {}
}

test "a stamp at the corner prints the part that's on the sheet" {
  var on = Press()
  stencil = Stencil { color: :soot, coverage: [255, 255, 255, 255, 255, 0, 255, 255, 255] }
  Stamp { size: 3, stencils: [stencil] }.print(edit on, Point {})
  expect [wet_at(on, 0, 0), wet_at(on, 1, 0), wet_at(on, 0, 1)] == [10_000, 0, 10_000]
  expect on.ledger().supplied == 30_000
}

test "a second stroke keeps wet all that it covers, and nothing else" {
  var on = Press()
  spot = Point { x: 50.0, y: 50.0 }
  Brush { color: :soot, radius: 5.0 }.stroke(edit on, spot, spot)
  on.air(200)
  beside = Point { x: 55.0, y: 50.0 }
  Brush { color: :soot, radius: 3.0 }.stroke(edit on, beside, beside)
  on.air(40)

  // The first stroke left a full coat at 51 and 54, a thin edge at 55, and nothing at 56.
  expect [51, 54, 55, 56].map(x => wet_at(on, x, 50)) == [0, 10_000, 10_000, 10_000]
}

test "a fresh mark keeps its color while the older one under it dries" {
  var on = Press()
  spot = Point { x: 50.0, y: 50.0 }
  Brush { color: :cobalt, radius: 5.0 }.stroke(edit on, spot, spot)
  on.air(230)
  Brush { color: :midnight, radius: 5.0 }.stroke(edit on, spot, spot)
  on.air(20)
  expect wet_at(on, 50, 50, pigment: :blue) >= 6200 and wet_at(on, 50, 50) == 2800
}
