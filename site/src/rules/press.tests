import ./carriage { Way, cell }
import ./share { whole }
import ./sheet
import ./shorthand { wet_at }
import ./tape { Rectangle }

// A square of full paint that's 5 cells across.
fn paint_dot(edit press: Press, x: Int, y: Int, color: Color = :soot) {
  for down in -2..=2 {
    for across in -2..=2 {
      press.paint(Place { x: x + across, y: y + down }, color, whole)
    }
  }
}

fn set_down_at(edit press: Press, roller: Roller, x: Int, y: Int, angle: F64) {
  press.set_down(roller, Spot { x: x * cell, y: y * cell }, Heading.at_angle(angle))
}

fn roll_on(
  edit press: Press,
  roller: Roller,
  steps: Int,
  way: Way = :forward,
  pressure: Pressure = :firm,
) {
  move = Move { heading: press.carriage(roller).heading, way }
  for _ in 0..steps { press.roll(roller, move, pressure) }
}

// The center of the black paint within 12 cells of a point.
fn center_near(press: Press, x: F64, y: F64) -> (F64, F64) {
  (middle_x, middle_y) = (x.to_int_clamped(), y.to_int_clamped())
  var total = 0, sum_x = 0, sum_y = 0
  for down in middle_y - 12..=middle_y + 12 {
    for across in middle_x - 12..=middle_x + 12 {
      units = wet_at(press, across, down)
      total += units
      sum_x += units * across
      sum_y += units * down
    }
  }

  (F64(sum_x) / F64(total), F64(sum_y) / F64(total))
}

test "a straight run prints fading copies one circumference apart, and nothing between" {
  roller = each(Roller.thimble, Roller.spool, Roller.bottle, Roller.barrel)
  around: Int = roller.circumference
  var press = Press()
  press.paint(Place { x: 30, y: 410 }, :soot, whole)
  set_down_at(edit press, roller, 20, 400, 0.0)
  roll_on(edit press, roller, 3 * around + 20)

  // Half of 10,000 is picked up, and 18% of what's left comes down each time round.
  copies = [0, 1, 2, 3].map(turn => wet_at(press, 30 + turn * around, 410))
  expect copies == [5000, 900, 738, 606]
  expect press.ledger() == Ledger { wet: 7244, on_rollers: 2756, supplied: 10_000 }
}

// On a slant, two or three rows in turn meet each cell, and the later ones pick up a little of what
// the first left. That smudges a copy, and moves its center by a small part of a cell.
test "at any slant, and either way, copies are a circumference apart to a quarter of a cell" {
  pressure = each(Pressure.light, Pressure.firm, Pressure.heavy)
  angle = each(0.1, 0.5, 0.7854, 1.3, 1.5708, -0.9)
  way = each(Way.forward, Way.backward)
  (dx, dy) = (angle.cos() * F64(way.sign), angle.sin() * F64(way.sign))
  var press = Press()
  paint_dot(edit press, 600, 400)
  (x, y) = ((600.0 - 10.0 * dx).to_int_clamped(), (400.0 - 10.0 * dy).to_int_clamped())
  set_down_at(edit press, :thimble, x, y, angle)
  roll_on(edit press, :thimble, 200, way: way, pressure: pressure)

  var last = (600.0, 400.0)
  for _ in 0..3 {
    expected = (last.0 + 60.0 * dx, last.1 + 60.0 * dy)
    last = center_near(press, expected.0, expected.1)
    expect (last.0 - expected.0).hypot(last.1 - expected.1) < 0.25
  }
}

test "a roller gathers a second mark on its way, and prints both" {
  var press = Press()
  paint_dot(edit press, 30, 400, color: :cobalt)
  paint_dot(edit press, 110, 390, color: :raspberry)
  set_down_at(edit press, :thimble, 20, 400, 0.0)
  roll_on(edit press, :thimble, 200)
  expect wet_at(press, 150, 400, pigment: :blue) == 738
  expect wet_at(press, 170, 390, pigment: :rose) == 900
  expect wet_at(press, 50, 390, pigment: :rose) == 0
}

test "a dry mark isn't picked up, but the roller's own paint stays wet" {
  var press = Press()
  paint_dot(edit press, 30, 400)
  set_down_at(edit press, :thimble, 20, 400, 0.0)
  roll_on(edit press, :thimble, 20)
  press.air(sheet.open_ticks)
  set_down_at(edit press, :spool, 20, 400, 0.0)
  roll_on(edit press, :spool, 20)
  roll_on(edit press, :thimble, 60)
  expect press.load_of(:spool) == 0
  expect wet_at(press, 90, 400) == 900
}

test "a roller keeps its paint when it runs off the sheet" {
  var press = Press()
  paint_dot(edit press, 1190, 400)
  set_down_at(edit press, :thimble, 1180, 400, 0.0)
  roll_on(edit press, :thimble, 200)
  expect press.ledger() == Ledger { wet: 125_000, on_rollers: 125_000, supplied: 250_000 }
}

test "a roller that keeps going ends up clean" {
  var press = Press()
  press.paint(Place { x: 5, y: 400 }, :soot, percent(1))
  set_down_at(edit press, :thimble, 0, 400, 0.0)
  roll_on(edit press, :thimble, 1100)
  expect press.ledger() == Ledger { wet: 100, supplied: 100 }
}

test "wiping cleans a roller of every pigment, and leaves the others loaded" {
  var press = Press()
  for pigment in Pigment.all { press.lay(Place { x: 30, y: 400 }, pigment, 1000) }
  for roller in [Roller.spool, :barrel] {
    set_down_at(edit press, roller, 30, 400, 0.0)
    roll_on(edit press, roller, 1)
  }

  press.wipe(:spool)
  expect (press.load_of(:spool), press.load_of(:barrel)) == (0, 1000)
  expect press.ledger() == Ledger { wet: 1000, on_rollers: 1000, on_rag: 2000, supplied: 4000 }
}

test "pigments that were laid together dry on the same tick" {
  var press = Press()
  for pigment in Pigment.all { press.lay(Place { x: 30, y: 400 }, pigment, 1000) }
  press.air(239)
  expect press.ledger() == Ledger { wet: 4000, supplied: 4000 }
  press.air(1)
  expect press.ledger() == Ledger { dry: 4000, supplied: 4000 }
}

fn columns(left: Int, right: Int) -> Area {
  :within(Rectangle { left, top: 0, right, bottom: 800 })
}

test "paint tops tape up to one coat, and peeling moves just the peeled paint to the rag" {
  var press = Press()
  press.retape(:tape, columns(30, 40))
  for _ in 0..2 { paint_dot(edit press, 30, 400, color: :teal) }
  expect press.ledger() == Ledger { wet: 100_000, on_tape: 150_000, supplied: 250_000 }
  press.air(sheet.open_ticks)
  press.retape(:peel, columns(0, 31))
  expect press.ledger()
    == Ledger { dry: 100_000, on_tape: 100_000, on_rag: 50_000, supplied: 250_000 }
}

test "a roller gives tape a copy and doesn't take it back, and the copies beyond are as ever" {
  var press = Press()
  press.paint(Place { x: 30, y: 410 }, :soot, whole)
  press.retape(:tape, columns(80, 100))
  set_down_at(edit press, :thimble, 20, 400, 0.0)
  roll_on(edit press, :thimble, 200)
  expect [30, 90, 150, 210].map(x => wet_at(press, x, 410)) == [5000, 0, 738, 606]
  set_down_at(edit press, :spool, 80, 400, 0.0)
  roll_on(edit press, :spool, 20)
  expect press.ledger() == Ledger { wet: 6344, on_rollers: 2756, on_tape: 900, supplied: 10_000 }
}

test "wet paint under tape dries on time, whatever passes over it" {
  var press = Press()
  paint_dot(edit press, 30, 400)
  press.retape(:tape, :paint)
  paint_dot(edit press, 90, 400)
  press.air(239)
  paint_dot(edit press, 30, 400)
  set_down_at(edit press, :thimble, 100, 400, 0.0)
  roll_on(edit press, :thimble, 80, way: :backward)
  expect wet_at(press, 30, 400) == 10_000
  press.air(1)
  expect wet_at(press, 30, 400) == 0 and press.units_at(Place { x: 30, y: 400 }) == 10_000
  expect press.ledger().on_tape == 25 * (10_000 + 900)
}

// One lane of the Thimble on a line of paper, worked out plainly from the rules.
fn roll_plainly(edit paper: [Int], gives: Int) {
  var drum = List.filled(60, 0)
  for x in 0..paper.size {
    up = paper[x].ceil_div(2)
    down = (drum[x % 60] * (gives * whole / 100)).ceil_div(whole)
    paper[x] += down - up
    drum[x % 60] += up - down
  }
}

test "a run along the grid matches a plain model, cell for cell" (
  marks: List<(u8, u16)>,
  lane: u8,
) {
  (pressure, gives) = each((Pressure.light, 8), (Pressure.firm, 18), (Pressure.heavy, 40))
  y = 375 + Int(lane) % 50
  var press = Press(), paper = List.filled(300, 0)
  for (x, units) in marks {
    press.lay(Place { x, y }, :black, units)
    paper[x] = max(paper[x], Int(units))
  }

  set_down_at(edit press, :thimble, 0, 400, 0.0)
  roll_on(edit press, :thimble, 300, pressure: pressure)
  roll_plainly(edit paper, gives)
  expect List.filled_by(300, x => wet_at(press, x, y)) == paper
  expect press.ledger().wet == paper.sum()
}

test "a fold mirrors each corner, and each cell beside a crease" {
  (x, y) = (each(0, 599, 600, 1199), each(0, 399, 400, 799))
  (way, met_x, met_y) = each((Fold.left_to_right, 1199 - x, y), (Fold.top_to_bottom, x, 799 - y))
  var press = Press()
  press.lay(Place { x, y }, :black, 1000)
  press.fold(:black, way)
  expect (wet_at(press, x, y), wet_at(press, met_x, met_y)) == (500, 500)
  expect press.ledger() == Ledger { wet: 1000, supplied: 1000 }
}

const near = Place { x: 100, y: 300 }
const far = Place { x: 1099, y: 300 }

fn wet_in_both(press: Press) -> (Int, Int) { (wet_at(press, 100, 300), wet_at(press, 1099, 300)) }

test "a fold leaves an odd unit where it was, and restarts the drying only of a cell that gains" {
  (laid, shared, still_wet) = each(
    ((7, 0), (4, 3), (0, 3)),
    ((2, 9), (5, 6), (5, 0)),
    ((1, 0), (1, 0), (0, 0)),
    ((4, 5), (4, 5), (0, 0)),
    ((6, 6), (6, 6), (0, 0)),
  )
  var press = Press()
  press.lay(near, :black, u32(laid.0))
  press.lay(far, :black, u32(laid.1))
  press.air(100)
  for _ in 0..2 {
    press.fold(:black, :left_to_right)
    expect wet_in_both(press) == shared
  }

  press.air(140)
  expect wet_in_both(press) == still_wet
  press.air(100)
  expect press.ledger().wet == 0
}

test "in a fold, tape takes what bare paper would, and gives nothing from on it or under it" {
  var press = Press()
  press.lay(near, :black, 1001)
  press.lay(far, :black, 4000)
  press.cover(far)
  press.lay(far, :black, 9000)
  press.air(100)
  press.fold(:black, :left_to_right)
  expect wet_in_both(press) == (501, 4000) and press.ledger().on_tape == 9500
  press.fold(:black, :left_to_right)
  expect wet_in_both(press) == (251, 4000) and press.ledger().on_tape == 9750

  // Nothing passes between two pieces of tape.
  press.cover(near)
  press.fold(:black, :left_to_right)
  press.air(140)
  expect press.ledger() == Ledger { dry: 4251, on_tape: 9750, supplied: 14_001 }
  expect press.units_at(near) == 251 and press.separations[Int(Pigment.black)].on_tape.at(near) == 0
}
