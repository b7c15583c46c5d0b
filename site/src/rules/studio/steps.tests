// What counts as a step, and what Undo and Redo bring back. ../studio.tests has the other helpers.
import ../brush { Stencil }
import ../keepsake
import ../press { Ledger }
import ../shorthand { at, brush_down }

fn undo_all(edit studio: Studio) -> Int {
  var steps = 0
  while studio.history.can_undo() {
    studio.perform(:undo)
    steps += 1
  }

  steps
}

test "undo takes back one whole gesture, with the roller's paint and the wetness" {
  var studio = Studio()
  paint_spot(edit studio, at(100.0, 300.0))
  painted = studio.press.ledger()
  trace_path(edit studio, bottle(:straight), [at(50.0, 300.0), at(300.0, 300.0), at(500.0, 300.0)])
  studio.perform(:air(240))
  rolled = studio.press.ledger()
  studio.perform(:undo)
  expect studio.press.ledger() == painted and painted.wet > 0
  studio.perform(:redo)
  expect studio.press.ledger() == rolled and rolled.on_rollers > 0
}

test "something that changes nothing isn't a step to undo, and doesn't lose the redo" {
  var studio = Studio()
  paint_spot(edit studio, at(100.0, 300.0))
  studio.perform(:undo)
  paint_spot(edit studio, at(-30.0, 300.0))
  trace_path(edit studio, bottle(:freehand), [at(100.0, 300.0)])
  for command in [Command.wipe(:bottle), :dry_all, :new_sheet] { studio.perform(command) }
  expect not studio.history.can_undo() and studio.history.can_redo()
}

test "a clean roller that's pulled over bare paper doesn't lose the redo" {
  var studio = Studio()
  paint_spot(edit studio, at(100.0, 300.0))
  studio.perform(:undo)
  trace_path(edit studio, bottle(:freehand), [at(50.0, 300.0), at(400.0, 300.0)])
  expect not studio.history.can_undo() and studio.history.can_redo()
}

test "taping or peeling that changes nothing isn't a step, and isn't saved" {
  var studio = Studio()
  studio.perform(:retape(:tape, :margin))
  paint_spot(edit studio, at(100.0, 300.0))
  studio.perform(:undo)
  draft = studio.draft
  for area in [Area.margin, :paint] { studio.perform(:retape(:tape, area)) }
  trace_path(edit studio, :tape(:tape), [at(100.0, 100.0)])
  trace_path(edit studio, :tape(:tape), [at(0.0, 0.0), at(40.0, 500.0)])
  trace_path(edit studio, :tape(:peel), [at(40.0, 40.0), at(500.0, 500.0)])
  expect studio.history.can_redo() and studio.draft == draft and undo_all(edit studio) == 1
}

test "a fold that changes nothing isn't a step, isn't saved, and doesn't lose the redo" {
  var studio = Studio()
  paint_spot(edit studio, at(100.0, 300.0))
  match each("dry", "folded", "masked") {
    "dry" => studio.perform(:dry_all)
    "folded" => studio.perform(:fold(:left_to_right))
    else => trace_path(edit studio, :tape(:tape), [at(50.0, 250.0), at(150.0, 350.0)])
  }

  paint_spot(edit studio, at(200.0, 300.0))
  studio.perform(:undo)
  draft = studio.draft
  studio.perform(:fold(:left_to_right))
  expect studio.history.can_redo() and studio.draft == draft and undo_all(edit studio) == 2
}

test "a fold in the middle of a stroke ends it, and is a step of its own" {
  var studio = Studio()
  studio.perform(brush_down(at(100.0, 100.0), 4.0))
  for command in [Command.fold(:top_to_bottom), :drag(at(200.0, 100.0))] { studio.perform(command) }
  expect [at(100.0, 100.0), at(100.0, 699.0), at(200.0, 100.0)].map(it => wet_under(studio, it))
    == [5000, 5000, 0]
  expect undo_all(edit studio) == 2
}

test "a gesture is a step once it has painted tape, and is saved once it has reached the paper" {
  tool = each(Tool.brush(Brush { color: :soot, radius: 4.0 }), bottle(:straight))
  var studio = Studio()
  paint_spot(edit studio, at(100.0, 300.0))
  trace_path(edit studio, bottle(:straight), [at(50.0, 300.0), at(200.0, 300.0)])
  trace_path(edit studio, :tape(:tape), [at(0.0, 500.0), at(400.0, 700.0)])
  draft = studio.draft
  for command in [Command.begin(tool, at(100.0, 600.0)), :drag(at(380.0, 600.0)), :pause] {
    studio.perform(command)
  }

  var stopped = copy studio
  expect studio.press.ledger().on_tape > 0 and studio.draft == draft and undo_all(edit stopped) == 4
  for command in [Command.drag(at(700.0, 600.0)), :finish] { studio.perform(command) }
  expect studio.draft > draft and undo_all(edit studio) == 4
}

test "undo in the middle of a stroke ends it" {
  var studio = Studio()
  studio.perform(brush_down(at(100.0, 100.0), 4.0))
  studio.perform(:undo)
  studio.perform(:drag(at(200.0, 100.0)))
  expect studio.press.ledger() == Ledger {}
}

test "undo goes back 20 steps and no further, and redo brings them all back" {
  var studio = Studio()
  var ledgers: List<Ledger> = [Ledger {}]
  for count in 0..23 {
    paint_spot(edit studio, at(20.0 + 20.0 * F64(count), 100.0))
    ledgers.push(studio.press.ledger())
  }

  for left in reverse 3..23 {
    studio.perform(:undo)
    expect studio.press.ledger() == ledgers[left]
  }

  expect not studio.history.can_undo()
  for count in 4..=23 {
    studio.perform(:redo)
    expect studio.press.ledger() == ledgers[count]
  }

  expect not studio.history.can_redo()
}

// This has a unit of each pigment in every tile, and so is as large as a press can be.
fn covered() -> Press {
  var press = Press()
  for index in 0..sheet.tile_count {
    for pigment in Pigment.all { press.lay(sheet.place_in_tile(index, 0), pigment, 1) }
  }

  press
}

test "light work keeps all 20 steps, even on a covered sheet or with one waiting" {
  set_time_limit(120s)
  var studio = Studio(press: covered())
  studio.perform(:dry_all)
  for count in 0..5 {
    paint_spot(edit studio, at(20.0 + 20.0 * F64(count), 100.0))
    for command in [Command.start_example, :end_example] { studio.perform(command) }
    paint_spot(edit studio, at(20.0, 100.0))
    studio.perform(:back_to_own)
  }

  expect undo_all(edit studio) == 20
}

test "tape, and the paint on it, count toward the size of a step" {
  var press = Press()
  meter = Meter(press)
  for index in 0..sheet.tile_count {
    press.cover(sheet.place_in_tile(index, 0))
    for pigment in Pigment.all { press.lay(sheet.place_in_tile(index, 0), pigment, 1) }
  }

  expect meter.bytes(press) == 5 * 4 * 1200 * 800
}

const speck = Tool.stamp(Stamp { size: 1, stencils: [Stencil { color: :teal, coverage: [255] }] })

test "each kind of change is one step to undo, which brings back every cell and drum" {
  (start, end) = (at(60.0, 300.0), at(400.0, 340.0))
  changes: List<List<Command>> = [
    [brush_down(start, 3.0, color: :plum), :drag(end), :finish],
    [:begin(speck, start), :finish],
    [:begin(bottle(:freehand), start), :drag(end), :air(200), :drag(start), :finish],
    [:wipe(:bottle)],
    [:dry_all],
    [:begin(:tape(:tape), start), :drag(end), :finish],
    [:begin(:tape(:peel), at(200.0, 200.0)), :drag(end), :finish],
    [:retape(:tape, :margin)],
    [:retape(:tape, :paint)],
    [:retape(:peel, :everywhere)],
    [:begin(speck, at(270.0, 300.0)), :finish],
    [:fold(:left_to_right)],
    [:fold(:top_to_bottom)],
    [:new_sheet],
    [:start_example, :begin(speck, start), :dry_all, :begin(speck, end), :end_example],
  ]
  var studio = Studio()
  paint_spot(edit studio, at(100.0, 300.0))
  trace_path(edit studio, :tape(:tape), [at(250.0, 250.0), at(300.0, 350.0)])
  trace_path(edit studio, bottle(:straight), [start, end])
  studio.perform(:air(100))
  before = copy studio.press
  for command in changes[each(0..changes.size)] { studio.perform(command) }
  after = copy studio.press
  expect not have_same_paint(before, after)
  studio.perform(:undo)
  expect have_same_paint(studio.press, before) and studio.press.carriages == before.carriages
  studio.perform(:redo)
  expect have_same_paint(studio.press, after) and studio.press.carriages == after.carriages
}

test "once an example is over, a change is a step of its own again" {
  var studio = Studio()
  studio.perform(:start_example)
  paint_spot(edit studio, at(100.0, 300.0))
  studio.perform(:end_example)
  printed = studio.press.ledger()
  paint_spot(edit studio, at(200.0, 300.0))
  studio.perform(:undo)
  expect studio.press.ledger() == printed
}

test "going back and keeping are each one step to undo, and a second press does nothing" {
  choice = each(Command.back_to_own, Command.keep_shown)
  var studio = Studio()
  paint_spot(edit studio, at(100.0, 300.0))
  trace_path(edit studio, bottle(:straight), [at(50.0, 300.0), at(300.0, 300.0)])
  mine = copy studio.press
  for command in [Command.start_example, :end_example] { studio.perform(command) }
  for count in 0..25 { paint_spot(edit studio, at(20.0 + 20.0 * F64(count), 100.0)) }
  studio.perform(:air(240))
  shown = copy studio.press

  for command in [choice, :back_to_own, :keep_shown] { studio.perform(command) }
  chosen = if choice is :back_to_own { mine } else { shown }
  expect have_same_paint(studio.press, chosen) and have_same_paint(studio.own_work(), chosen)
  studio.perform(:undo)
  expect have_same_paint(studio.press, shown) and have_same_paint(studio.own_work(), mine)
}

// All that a picture shows is how much of each pigment lies in each cell, wet or dry.
fn picture_of(studio: Studio) -> List<u8> { keepsake.pack(studio.press) }

test "any gesture is a step to undo just when it changes the picture" (
  setup: Setup,
  from: (u8, u8),
  to: (u8, u8),
  ticks: u8,
) {
  set_time_limit(120s)
  tool = each(Tool.roller(setup), Tool.brush(Brush { color: :soot, radius: 2.0 }))
  var painted = Studio()
  paint_spot(edit painted, at(40.0, 40.0), radius: 30.0)
  painted.perform(:air(100))
  var studio = Studio(press: painted.press)
  (start, end) = (near_corner(from.0, from.1), near_corner(to.0, to.1))
  for command in [Command.begin(tool, start), :air(ticks), :drag(end), :finish] {
    studio.perform(command)
  }

  has_changed = picture_of(studio) != picture_of(painted)
  expect studio.history.can_undo() == has_changed
}
