import math { pi }
import ./brush { Stencil }
import ./color { Color }
import ./keepsake
import ./press { Ledger }
import ./shorthand { at, brush_down, wet_at }
import ./steering { Guide }

fn trace_path(edit studio: Studio, tool: Tool, points: [Point]) {
  studio.perform(:begin(tool, points[0]))
  for point in points[1..] { studio.perform(:drag(point)) }
  studio.perform(:finish)
}

fn paint_spot(edit studio: Studio, point: Point, radius: F64 = 4.0) {
  studio.perform(brush_down(point, radius))
  studio.perform(:finish)
}

fn bottle(guide: Guide) -> Tool { :roller(Setup { roller: :bottle, guide, pressure: :firm }) }

// All the wet paint in the cell that's nearest to a point.
fn wet_under(studio: Studio, point: Point) -> Int {
  (x, y) = (point.x.round().to_int_clamped(), point.y.round().to_int_clamped())
  Pigment.all.sum(pigment => wet_at(studio.press, x, y, pigment: pigment))
}

// A press is too large for a failed `expect` to print.
fn have_same_paint(a: Press, b: Press) -> Bool {
  a.separations == b.separations and a.mask == b.mask
}

test "a steered straight run prints a circumference apart, however the pointer's moves arrive" {
  guide = each(Guide.freehand, Guide.straight)
  stride = each(7, 700)
  var studio = Studio()
  paint_spot(edit studio, at(100.0, 300.0))
  trace_path(
    edit studio,
    bottle(guide),
    List.filled_by(700 / stride + 1, i => at(50.0 + F64(i * stride), 320.0)),
  )
  expect [100.0, 250.0, 325.0, 400.0, 550.0].map(x => wet_under(studio, at(x, 300.0)))
    == [5000, 900, 0, 738, 606]
}

test "on a slant, the ruler makes the same print from many small moves as from one large one" {
  direction = Point.at_angle(each(15.0, 60.0, 135.0, -150.0).to_radians())
  start = at(600.0, 400.0)
  var at_once = Studio()
  paint_spot(edit at_once, start + direction * 20.0)
  var bit_by_bit = copy at_once
  trace_path(edit at_once, bottle(:straight), [start, start + direction * 297.5])
  trace_path(
    edit bit_by_bit,
    bottle(:straight),
    List.filled_by(86, i => start + direction * (3.5 * F64(i))),
  )
  expect bit_by_bit.press.carriages == at_once.press.carriages
  expect have_same_paint(bit_by_bit.press, at_once.press)
  expect wet_under(bit_by_bit, start + direction * 170.0) > 500
}

// How many cells long the first copy is, along a circle about the middle of the sheet.
fn length_of_copy(studio: Studio, radius: F64) -> Int {
  steps = (radius * pi / 2.0).to_int_clamped()
  List.filled_by(steps, i => i).count(i => {
    bearing = -pi / 2.0 + 0.3 + F64(i) / radius
    bearing < -pi / 2.0 + 0.9
      and wet_under(studio, steering.ring_center + Point.at_angle(bearing) * radius) > 400
  })
}

test "copies stretch on the outside of a curve, and shrink on the inside" {
  // Two dots that are 20 cells wide are picked up on a straight run, 50 cells either side.
  var studio = Studio()
  paint_spot(edit studio, at(100.0, 50.0), radius: 10.0)
  paint_spot(edit studio, at(100.0, 150.0), radius: 10.0)
  trace_path(edit studio, bottle(:straight), [at(25.0, 100.0), at(252.0, 100.0)])

  // This ring is six turns round, so its radius is 143 cells.
  trace_path(edit studio, bottle(:ring), [at(600.0, 257.0), at(743.0, 500.0)])
  expect 25 <= length_of_copy(studio, 193.0) <= 27
  expect 12 <= length_of_copy(studio, 93.0) <= 14
}

test "a roller that's put down and lifted without a pull moves no paint" {
  var studio = Studio()
  paint_spot(edit studio, at(100.0, 300.0))
  trace_path(edit studio, bottle(:freehand), [at(100.0, 300.0), at(120.0, 310.0)])
  expect studio.press.ledger().on_rollers == 0
}

test "moving the pointer does nothing once a gesture is over" {
  var studio = Studio()
  paint_spot(edit studio, at(100.0, 300.0))
  before = studio.press.ledger()
  studio.perform(:drag(at(300.0, 300.0)))
  expect studio.press.ledger() == before and before != Ledger {}
}

test "undo takes back one whole gesture, with the roller's paint and the wetness" {
  var studio = Studio()
  paint_spot(edit studio, at(100.0, 300.0))
  painted = studio.press.ledger()
  trace_path(edit studio, bottle(:straight), [at(50.0, 300.0), at(300.0, 300.0), at(500.0, 300.0)])
  studio.perform(:air(240))
  rolled = studio.press.ledger()
  studio.perform(:undo)
  expect studio.press.ledger() == painted and painted.wet > 0
  studio.perform(:redo)
  expect studio.press.ledger() == rolled and rolled.on_rollers > 0
}

test "something that changes nothing isn't a step to undo, and doesn't lose the redo" {
  var studio = Studio()
  paint_spot(edit studio, at(100.0, 300.0))
  studio.perform(:undo)
  paint_spot(edit studio, at(-30.0, 300.0))
  trace_path(edit studio, bottle(:freehand), [at(100.0, 300.0)])
  for command in [Command.wipe(:bottle), :dry_all, :new_sheet] { studio.perform(command) }
  expect not studio.history.can_undo() and studio.history.can_redo()
}

test "a clean roller that's pulled over bare paper doesn't lose the redo" {
  var studio = Studio()
  paint_spot(edit studio, at(100.0, 300.0))
  studio.perform(:undo)
  trace_path(edit studio, bottle(:freehand), [at(50.0, 300.0), at(400.0, 300.0)])
  expect not studio.history.can_undo() and studio.history.can_redo()
}

test "taping or peeling that changes nothing isn't a step, and isn't saved" {
  var studio = Studio()
  studio.perform(:retape(:tape, :margin))
  paint_spot(edit studio, at(100.0, 300.0))
  studio.perform(:undo)
  draft = studio.draft
  for area in [Area.margin, :paint] { studio.perform(:retape(:tape, area)) }
  trace_path(edit studio, :tape(:tape), [at(100.0, 100.0)])
  trace_path(edit studio, :tape(:tape), [at(0.0, 0.0), at(40.0, 500.0)])
  trace_path(edit studio, :tape(:peel), [at(40.0, 40.0), at(500.0, 500.0)])
  expect studio.history.can_redo() and studio.draft == draft and undo_all(edit studio) == 1
}

test "a fold that changes nothing isn't a step, isn't saved, and doesn't lose the redo" {
  var studio = Studio()
  paint_spot(edit studio, at(100.0, 300.0))
  match each("dry", "folded", "masked") {
    "dry" => studio.perform(:dry_all)
    "folded" => studio.perform(:fold(:left_to_right))
    else => trace_path(edit studio, :tape(:tape), [at(50.0, 250.0), at(150.0, 350.0)])
  }

  paint_spot(edit studio, at(200.0, 300.0))
  studio.perform(:undo)
  draft = studio.draft
  studio.perform(:fold(:left_to_right))
  expect studio.history.can_redo() and studio.draft == draft and undo_all(edit studio) == 2
}

test "a fold in the middle of a stroke ends it, and is a step of its own" {
  var studio = Studio()
  studio.perform(brush_down(at(100.0, 100.0), 4.0))
  for command in [Command.fold(:top_to_bottom), :drag(at(200.0, 100.0))] { studio.perform(command) }
  expect [at(100.0, 100.0), at(100.0, 699.0), at(200.0, 100.0)].map(it => wet_under(studio, it))
    == [5000, 5000, 0]
  expect undo_all(edit studio) == 2
}

test "a rectangle waits to be lifted, and anything else that ends its drag drops it" {
  var studio = Studio()
  for command in [
    Command.begin(:tape(:tape), at(98.0, 52.0)),
    :drag(at(12.0, 9.0)),
    :air(9),
    :pause,
  ] {
    studio.perform(command)
  }

  rectangle = Rectangle { left: 10, top: 10, right: 100, bottom: 50 }
  expect studio.outline() == Outline { tool: :tape, rectangle } and studio.press.mask.is_empty()
  ending = each(Command.finish, :break_off, :undo, :start_example)
  for command in [ending, :finish] { studio.perform(command) }
  expect studio.outline() is none
  expect studio.press.mask.layer.total == if ending is :finish { 90 * 40 } else { 0 }
}

test "a gesture is a step once it has painted tape, and is saved once it has reached the paper" {
  tool = each(Tool.brush(Brush { color: :soot, radius: 4.0 }), bottle(:straight))
  var studio = Studio()
  paint_spot(edit studio, at(100.0, 300.0))
  trace_path(edit studio, bottle(:straight), [at(50.0, 300.0), at(200.0, 300.0)])
  trace_path(edit studio, :tape(:tape), [at(0.0, 500.0), at(400.0, 700.0)])
  draft = studio.draft
  for command in [Command.begin(tool, at(100.0, 600.0)), :drag(at(380.0, 600.0)), :pause] {
    studio.perform(command)
  }

  var stopped = copy studio
  expect studio.press.ledger().on_tape > 0 and studio.draft == draft and undo_all(edit stopped) == 4
  for command in [Command.drag(at(700.0, 600.0)), :finish] { studio.perform(command) }
  expect studio.draft > draft and undo_all(edit studio) == 4
}

test "undo in the middle of a stroke ends it" {
  var studio = Studio()
  studio.perform(brush_down(at(100.0, 100.0), 4.0))
  studio.perform(:undo)
  studio.perform(:drag(at(200.0, 100.0)))
  expect studio.press.ledger() == Ledger {}
}

test "undo goes back 20 steps and no further, and redo brings them all back" {
  var studio = Studio()
  var ledgers: List<Ledger> = [Ledger {}]
  for count in 0..23 {
    paint_spot(edit studio, at(20.0 + 20.0 * F64(count), 100.0))
    ledgers.push(studio.press.ledger())
  }

  for left in reverse 3..23 {
    studio.perform(:undo)
    expect studio.press.ledger() == ledgers[left]
  }

  expect not studio.history.can_undo()
  for count in 4..=23 {
    studio.perform(:redo)
    expect studio.press.ledger() == ledgers[count]
  }

  expect not studio.history.can_redo()
}

// This has a unit of each pigment in every tile, and so is as large as a press can be.
fn covered() -> Press {
  var press = Press()
  for index in 0..sheet.tile_count {
    for pigment in Pigment.all { press.lay(sheet.place_in_tile(index, 0), pigment, 1) }
  }

  press
}

fn undo_all(edit studio: Studio) -> Int {
  var steps = 0
  while studio.history.can_undo() {
    studio.perform(:undo)
    steps += 1
  }

  steps
}

test "light work keeps all 20 steps, even on a covered sheet or with one waiting" {
  set_time_limit(120s)
  var studio = Studio(press: covered())
  studio.perform(:dry_all)
  for count in 0..5 {
    paint_spot(edit studio, at(20.0 + 20.0 * F64(count), 100.0))
    for command in [Command.start_example, :end_example] { studio.perform(command) }
    paint_spot(edit studio, at(20.0, 100.0))
    studio.perform(:back_to_own)
  }

  expect undo_all(edit studio) == 20
}

test "tape, and the paint on it, count toward the size of a step" {
  var press = Press()
  meter = Meter(press)
  for index in 0..sheet.tile_count {
    press.cover(sheet.place_in_tile(index, 0))
    for pigment in Pigment.all { press.lay(sheet.place_in_tile(index, 0), pigment, 1) }
  }

  expect meter.bytes(press) == 5 * 4 * 1200 * 800
}

const speck = Tool.stamp(Stamp { size: 1, stencils: [Stencil { color: :teal, coverage: [255] }] })

test "each kind of change is one step to undo, which brings back every cell and drum" {
  (start, end) = (at(60.0, 300.0), at(400.0, 340.0))
  changes: List<List<Command>> = [
    [brush_down(start, 3.0, color: :plum), :drag(end), :finish],
    [:begin(speck, start), :finish],
    [:begin(bottle(:freehand), start), :drag(end), :air(200), :drag(start), :finish],
    [:wipe(:bottle)],
    [:dry_all],
    [:begin(:tape(:tape), start), :drag(end), :finish],
    [:begin(:tape(:peel), at(200.0, 200.0)), :drag(end), :finish],
    [:retape(:tape, :margin)],
    [:retape(:tape, :paint)],
    [:retape(:peel, :everywhere)],
    [:begin(speck, at(270.0, 300.0)), :finish],
    [:fold(:left_to_right)],
    [:fold(:top_to_bottom)],
    [:new_sheet],
    [:start_example, :begin(speck, start), :dry_all, :begin(speck, end), :end_example],
  ]
  var studio = Studio()
  paint_spot(edit studio, at(100.0, 300.0))
  trace_path(edit studio, :tape(:tape), [at(250.0, 250.0), at(300.0, 350.0)])
  trace_path(edit studio, bottle(:straight), [start, end])
  studio.perform(:air(100))
  before = copy studio.press
  for command in changes[each(0..changes.size)] { studio.perform(command) }
  after = copy studio.press
  expect not have_same_paint(before, after)
  studio.perform(:undo)
  expect have_same_paint(studio.press, before) and studio.press.carriages == before.carriages
  studio.perform(:redo)
  expect have_same_paint(studio.press, after) and studio.press.carriages == after.carriages
}

test "once an example is over, a change is a step of its own again" {
  var studio = Studio()
  studio.perform(:start_example)
  paint_spot(edit studio, at(100.0, 300.0))
  studio.perform(:end_example)
  printed = studio.press.ledger()
  paint_spot(edit studio, at(200.0, 300.0))
  studio.perform(:undo)
  expect studio.press.ledger() == printed
}

test "going back and keeping are each one step to undo, and a second press does nothing" {
  choice = each(Command.back_to_own, Command.keep_shown)
  var studio = Studio()
  paint_spot(edit studio, at(100.0, 300.0))
  trace_path(edit studio, bottle(:straight), [at(50.0, 300.0), at(300.0, 300.0)])
  mine = copy studio.press
  for command in [Command.start_example, :end_example] { studio.perform(command) }
  for count in 0..25 { paint_spot(edit studio, at(20.0 + 20.0 * F64(count), 100.0)) }
  studio.perform(:air(240))
  shown = copy studio.press

  for command in [choice, :back_to_own, :keep_shown] { studio.perform(command) }
  chosen = if choice is :back_to_own { mine } else { shown }
  expect have_same_paint(studio.press, chosen) and have_same_paint(studio.own_work(), chosen)
  studio.perform(:undo)
  expect have_same_paint(studio.press, shown) and have_same_paint(studio.own_work(), mine)
}

test "a new sheet comes with clean rollers and a clean rag" {
  var studio = Studio()
  paint_spot(edit studio, at(100.0, 300.0))
  path = [at(50.0, 300.0), at(300.0, 300.0)]
  trace_path(edit studio, bottle(:straight), path)
  studio.perform(:wipe(:bottle))
  trace_path(edit studio, bottle(:straight), path)
  expect studio.press.ledger().on_rollers > 0 and studio.press.ledger().on_rag > 0
  studio.perform(:new_sheet)
  expect studio.press.ledger() == Ledger {}
}

// The positions are near a corner, so that marks and rollers meet, and some go over the edge.
type Deed =
  | paint(Color, x: u8, y: u8)
  | set_down(Setup, x: u8, y: u8)
  | pull(x: u8, y: u8)
  | air(u8)
  | wipe(Roller)
  | undo
  | redo

fn near_corner(x: u8, y: u8) -> Point { at(F64(x) - 20.0, F64(y) - 20.0) }

fn Deed.command(self) -> Command {
  match self {
    :paint(color, x, y) => brush_down(near_corner(x, y), 8.0, color: color)
    :set_down(setup, x, y) => :begin(:roller(setup), near_corner(x, y))
    :pull(x, y) => :drag(near_corner(x, y))
    :air(ticks) => :air(ticks)
    :wipe(roller) => :wipe(roller)
    :undo => :undo
    :redo => :redo
  }
}

type Deeds = List<Deed> where it.size <= 12

test "in any session, only painting adds paint, and rolling leaves dry paint alone" (deeds: Deeds) {
  set_time_limit(120s)
  var studio = Studio()
  paint_spot(edit studio, at(40.0, 40.0), radius: 20.0)
  for deed in deeds {
    before = studio.press.ledger()
    is_rolling = studio.run() is not none
    studio.perform(deed.command())
    after = studio.press.ledger()
    match deed {
      :pull(_, _) if is_rolling => {
        expect after.wet + after.on_rollers == before.wet + before.on_rollers
        expect (after.dry, after.on_rag) == (before.dry, before.on_rag)
      }
      :air(_) | :wipe(_) | :set_down(_, _, _) => expect after.supplied == before.supplied
      else => {}
    }
  }
}

// All that a picture shows is how much of each pigment lies in each cell, wet or dry.
fn picture_of(studio: Studio) -> List<u8> { keepsake.pack(studio.press) }

test "any gesture is a step to undo just when it changes the picture" (
  setup: Setup,
  from: (u8, u8),
  to: (u8, u8),
  ticks: u8,
) {
  set_time_limit(120s)
  tool = each(Tool.roller(setup), Tool.brush(Brush { color: :soot, radius: 2.0 }))
  var painted = Studio()
  paint_spot(edit painted, at(40.0, 40.0), radius: 30.0)
  painted.perform(:air(100))
  var studio = Studio(press: painted.press)
  (start, end) = (near_corner(from.0, from.1), near_corner(to.0, to.1))
  for command in [Command.begin(tool, start), :air(ticks), :drag(end), :finish] {
    studio.perform(command)
  }

  has_changed = picture_of(studio) != picture_of(painted)
  expect studio.history.can_undo() == has_changed
}
