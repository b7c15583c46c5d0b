import math { pi }
import ./color { Color }
import ./press { Ledger }
import ./shorthand { at, brush_down, wet_at }
import ./steering { Guide }

fn trace_path(edit studio: Studio, tool: Tool, points: [Point]) {
  studio.perform(:begin(tool, points[0]))
  for point in points[1..] { studio.perform(:drag(point)) }
  studio.perform(:finish)
}

fn paint_spot(edit studio: Studio, point: Point, radius: F64 = 4.0) {
  studio.perform(brush_down(point, radius))
  studio.perform(:finish)
}

fn bottle(guide: Guide) -> Tool { :roller(Setup { roller: :bottle, guide, pressure: :firm }) }

// All the wet paint in the cell that's nearest to a point.
fn wet_under(studio: Studio, point: Point) -> Int {
  (x, y) = (point.x.round().to_int_clamped(), point.y.round().to_int_clamped())
  Pigment.all.sum(pigment => wet_at(studio.press, x, y, pigment: pigment))
}

// A press is too large for a failed `expect` to print.
fn have_same_paint(a: Press, b: Press) -> Bool {
  a.separations == b.separations and a.mask == b.mask
}

test "a steered straight run prints a circumference apart, however the pointer's moves arrive" {
  guide = each(Guide.freehand, Guide.straight)
  stride = each(7, 700)
  var studio = Studio()
  paint_spot(edit studio, at(100.0, 300.0))
  trace_path(
    edit studio,
    bottle(guide),
    List.filled_by(700 / stride + 1, i => at(50.0 + F64(i * stride), 320.0)),
  )
  expect [100.0, 250.0, 325.0, 400.0, 550.0].map(x => wet_under(studio, at(x, 300.0)))
    == [5000, 900, 0, 738, 606]
}

test "on a slant, the ruler makes the same print from many small moves as from one large one" {
  direction = Point.at_angle(each(15.0, 60.0, 135.0, -150.0).to_radians())
  start = at(600.0, 400.0)
  var at_once = Studio()
  paint_spot(edit at_once, start + direction * 20.0)
  var bit_by_bit = copy at_once
  trace_path(edit at_once, bottle(:straight), [start, start + direction * 297.5])
  trace_path(
    edit bit_by_bit,
    bottle(:straight),
    List.filled_by(86, i => start + direction * (3.5 * F64(i))),
  )
  expect bit_by_bit.press.carriages == at_once.press.carriages
  expect have_same_paint(bit_by_bit.press, at_once.press)
  expect wet_under(bit_by_bit, start + direction * 170.0) > 500
}

// How many cells long the first copy is, along a circle about the middle of the sheet.
fn length_of_copy(studio: Studio, radius: F64) -> Int {
  steps = (radius * pi / 2.0).to_int_clamped()
  List.filled_by(steps, i => i).count(i => {
    bearing = -pi / 2.0 + 0.3 + F64(i) / radius
    bearing < -pi / 2.0 + 0.9
      and wet_under(studio, steering.ring_center + Point.at_angle(bearing) * radius) > 400
  })
}

test "copies stretch on the outside of a curve, and shrink on the inside" {
  // Two dots that are 20 cells wide are picked up on a straight run, 50 cells either side.
  var studio = Studio()
  paint_spot(edit studio, at(100.0, 50.0), radius: 10.0)
  paint_spot(edit studio, at(100.0, 150.0), radius: 10.0)
  trace_path(edit studio, bottle(:straight), [at(25.0, 100.0), at(252.0, 100.0)])

  // This ring is six turns round, so its radius is 143 cells.
  trace_path(edit studio, bottle(:ring), [at(600.0, 257.0), at(743.0, 500.0)])
  expect 25 <= length_of_copy(studio, 193.0) <= 27
  expect 12 <= length_of_copy(studio, 93.0) <= 14
}

test "a roller that's put down and lifted without a pull moves no paint" {
  var studio = Studio()
  paint_spot(edit studio, at(100.0, 300.0))
  trace_path(edit studio, bottle(:freehand), [at(100.0, 300.0), at(120.0, 310.0)])
  expect studio.press.ledger().on_rollers == 0
}

test "moving the pointer does nothing once a gesture is over" {
  var studio = Studio()
  paint_spot(edit studio, at(100.0, 300.0))
  before = studio.press.ledger()
  studio.perform(:drag(at(300.0, 300.0)))
  expect studio.press.ledger() == before and before != Ledger {}
}

test "a rectangle waits to be lifted, and anything else that ends its drag drops it" {
  var studio = Studio()
  for command in [
    Command.begin(:tape(:tape), at(98.0, 52.0)),
    :drag(at(12.0, 9.0)),
    :air(9),
    :pause,
  ] {
    studio.perform(command)
  }

  rectangle = Rectangle { left: 10, top: 10, right: 100, bottom: 50 }
  expect studio.outline() == Outline { tool: :tape, rectangle } and studio.press.mask.is_empty()
  ending = each(Command.finish, :break_off, :undo, :start_example)
  for command in [ending, :finish] { studio.perform(command) }
  expect studio.outline() is none
  expect studio.press.mask.layer.total == if ending is :finish { 90 * 40 } else { 0 }
}

test "a new sheet comes with clean rollers and a clean rag" {
  var studio = Studio()
  paint_spot(edit studio, at(100.0, 300.0))
  path = [at(50.0, 300.0), at(300.0, 300.0)]
  trace_path(edit studio, bottle(:straight), path)
  studio.perform(:wipe(:bottle))
  trace_path(edit studio, bottle(:straight), path)
  expect studio.press.ledger().on_rollers > 0 and studio.press.ledger().on_rag > 0
  studio.perform(:new_sheet)
  expect studio.press.ledger() == Ledger {}
}

// The positions are near a corner, so that marks and rollers meet, and some go over the edge.
type Deed =
  | paint(Color, x: u8, y: u8)
  | set_down(Setup, x: u8, y: u8)
  | pull(x: u8, y: u8)
  | air(u8)
  | wipe(Roller)
  | undo
  | redo

fn near_corner(x: u8, y: u8) -> Point { at(F64(x) - 20.0, F64(y) - 20.0) }

fn Deed.command(self) -> Command {
  match self {
    :paint(color, x, y) => brush_down(near_corner(x, y), 8.0, color: color)
    :set_down(setup, x, y) => :begin(:roller(setup), near_corner(x, y))
    :pull(x, y) => :drag(near_corner(x, y))
    :air(ticks) => :air(ticks)
    :wipe(roller) => :wipe(roller)
    :undo => :undo
    :redo => :redo
  }
}

type Deeds = List<Deed> where it.size <= 12

test "in any session, only painting adds paint, and rolling leaves dry paint alone" (deeds: Deeds) {
  set_time_limit(120s)
  var studio = Studio()
  paint_spot(edit studio, at(40.0, 40.0), radius: 20.0)
  for deed in deeds {
    before = studio.press.ledger()
    is_rolling = studio.run() is not none
    studio.perform(deed.command())
    after = studio.press.ledger()
    match deed {
      :pull(_, _) if is_rolling => {
        expect after.wet + after.on_rollers == before.wet + before.on_rollers
        expect (after.dry, after.on_rag) == (before.dry, before.on_rag)
      }
      :air(_) | :wipe(_) | :set_down(_, _, _) => expect after.supplied == before.supplied
      else => {}
    }
  }
}
