// Compares the studio with a slow, plain model of the rules, which shares none of its code. The
// model's rollers keep to the grid. separation.tests has a model for shared cells.
import ./brush { Stamp, Stencil }
import ./color { Color, Pigment }
import ./fold { Fold }
import ./point { Point }
import ./press { Ledger }
import ./roller { Pressure, Roller }
import ./run { Setup }
import ./sheet { Place }
import ./studio { Command, Studio }
import ./tape { TapeTool }

table Compass | dx: Int | dy: Int {
  east        | 1       | 0
  south       | 0       | 1
  west        | -1      | 0
  north       | 0       | -1
}

// Everything happens near a corner, so that marks and rollers meet, and some go over the edge.
type Near = Int where -5 <= it <= 70
type Distance = Int where 1 <= it <= 300

// A run goes out, waits for some ticks, and comes back.
data Trip {
  roller: Roller,
  pressure: Pressure,
  x: Near,
  y: Near,
  toward: Compass,
  out: Distance,
  ticks: u8,
  back: Distance,
}

type Deed =
  | stamp(Color, x: Near, y: Near)
  | roll(Trip)
  | air(u8)
  | dry_all
  | wipe(Roller)
  | drag(TapeTool, from: (Near, Near), to: (Near, Near))
  | tape_margin
  | mask_paint
  | peel_all
  | fold(Fold)

table size_of(roller: Roller) -> (Int, Int) {
  :thimble => (60, 50)
  :spool   => (100, 84)
  :bottle  => (150, 130)
  :barrel  => (260, 210)
}

// These are 8%, 18% and 40%, in 65,536ths.
table share_given(pressure: Pressure) -> Int {
  :light => 5242
  :firm  => 11_796
  :heavy => 26_214
}

data Blot { wet: Int = 0, dry: Int = 0, age: Int = 0 }

data Model {
  paper: Map<(Pigment, Int, Int), Blot> = Map(),
  drums: Map<(Pigment, Roller, Int, Int), Int> = Map(),
  turns: Map<Roller, Int> = Map(),
  covered: Set<(Int, Int)> = Set(),
  on_tape: Map<(Pigment, Int, Int), Int> = Map(),
  on_rag: Int = 0,
  supplied: Int = 0,
}

fn Model.carry_out(edit self, deed: Deed) {
  match deed {
    :stamp(color, x, y) => for down in -1..=1 {
      for across in -1..=1 { @paint(color, x + across, y + down) }
    }
    :roll(trip) => @roll(trip)
    :air(ticks) => @air(ticks)
    :dry_all => @air(240)
    :wipe(roller) => {
      @on_rag += @drums.map((key, units) => if key.1 == roller { units } else { 0 }).sum()
      @drums.retain((key, _) => key.1 != roller)
    }
    :drag(tool, from, to) => for y in snapped(min(from.1, to.1))..snapped(max(from.1, to.1)) {
      for x in snapped(min(from.0, to.0))..snapped(max(from.0, to.0)) {
        if tool == :tape { _ = @covered.add((x, y)) } else { @peel(x, y) }
      }
    }
    :tape_margin => for y in 0..800 {
      for x in 0..1200 {
        if not (40 <= x < 1160 and 40 <= y < 760) { _ = @covered.add((x, y)) }
      }
    }
    :mask_paint => {
      var units = Map<(Int, Int), Int>()
      for (_, x, y), blot in @paper { units.get_or_insert((x, y), 0) += blot.wet + blot.dry }
      for cell, total in units {
        if total >= 50 { _ = @covered.add(cell) }
      }
    }
    :peel_all => for (x, y) in copy @covered { @peel(x, y) }
    :fold(way) => @fold(way)
  }
}

// Each cell works out its own share from the paper as it was.
fn Model.fold(edit self, way: Fold) {
  before = copy @paper
  for (pigment, x, y), blot in before {
    if blot.wet == 0 or @covered.has((x, y)) { continue }
    (met_x, met_y) = if way == :left_to_right { (1199 - x, y) } else { (x, 799 - y) }
    is_tape = @covered.has((met_x, met_y))
    met = before.get((pigment, met_x, met_y)) else Blot {}
    kept = (blot.wet + if is_tape { 0 } else { met.wet }).ceil_div(2)
    if kept >= blot.wet { continue }
    @paper[(pigment, x, y)] = Blot { ..blot, wet: kept }
    if is_tape {
      @on_tape.get_or_insert((pigment, met_x, met_y), 0) += blot.wet - kept
    } else {
      @paper[(pigment, met_x, met_y)] = Blot { wet: met.wet + blot.wet - kept, dry: met.dry }
    }
  }
}

fn snapped(cells: Int) -> Int {
  max(0, cells - cells.floor_mod(10) + if cells.floor_mod(10) >= 5 { 10 } else { 0 })
}

fn Model.peel(edit self, x: Int, y: Int) {
  _ = @covered.swap_remove((x, y))
  for pigment in Pigment.all { @on_rag += @on_tape.swap_remove((pigment, x, y)) else 0 }
}

fn Model.paint(edit self, color: Color, x: Int, y: Int) {
  if x < 0 or y < 0 { return }
  for (pigment, percent) in [
    (Pigment.blue, color.blue),
    (Pigment.rose, color.rose),
    (Pigment.yellow, color.yellow),
    (Pigment.black, color.black),
  ] {
    edit blot = @paper.get_or_insert((pigment, x, y), Blot {})
    if percent == 0 { continue }
    if @covered.has((x, y)) {
      edit units = @on_tape.get_or_insert((pigment, x, y), 0)
      @supplied += max(0, 100 * percent - units)
      units = max(units, 100 * percent)
      continue
    }

    @supplied += max(0, 100 * percent - blot.wet)
    blot = Blot { wet: max(blot.wet, 100 * percent), dry: blot.dry }
  }
}

fn Model.air(edit self, ticks: Int) {
  for _, edit blot in @paper {
    blot.age += ticks
    if blot.age >= 240 { blot = Blot { dry: blot.dry + blot.wet } }
  }
}

fn Model.roll(edit self, trip: Trip) {
  // A roller that's pulled west faces east, and runs backward.
  (facing, way) = if trip.toward == :west { (Compass.east, -1) } else { (trip.toward, 1) }
  var along = 0
  for step in 0..trip.out + trip.back {
    if step == trip.out { @air(trip.ticks) }
    next = if step < trip.out { along + way } else { along - way }
    @press_row(trip, facing, min(along, next))
    along = next
  }

  @turns.get_or_insert(trip.roller, 0) += along
}

fn Model.press_row(edit self, trip: Trip, facing: Compass, along: Int) {
  (rows, lanes) = size_of(trip.roller)
  row = ((@turns.get(trip.roller) else 0) + along).floor_mod(rows)
  for lane in 0..lanes {
    x = trip.x + along * facing.dx - (lane - lanes / 2) * facing.dy
    y = trip.y + along * facing.dy + (lane - lanes / 2) * facing.dx
    if x < 0 or y < 0 { continue }
    for pigment in Pigment.all {
      blot = @paper.get((pigment, x, y)) else Blot {}
      carried = @drums.get((pigment, trip.roller, row, lane)) else 0
      if blot.wet == 0 and carried == 0 { continue }
      up = blot.wet.ceil_div(2)
      down = (carried * share_given(trip.pressure)).ceil_div(65_536)
      if @covered.has((x, y)) {
        @on_tape.get_or_insert((pigment, x, y), 0) += down
        @drums[(pigment, trip.roller, row, lane)] = carried - down
        continue
      }

      age = if down > 0 { 0 } else { blot.age }
      @paper[(pigment, x, y)] = Blot { wet: blot.wet + down - up, dry: blot.dry, age }
      @drums[(pigment, trip.roller, row, lane)] = carried + up - down
    }
  }
}

// What the page would send.
fn Deed.commands(self) -> List<Command> {
  match self {
    :stamp(color, x, y) => {
      square = Stamp { size: 3, stencils: [Stencil { color, coverage: List.filled(9, u8(255)) }] }
      [:begin(:stamp(square), Point { x: F64(x), y: F64(y) }), :finish]
    }
    :roll(trip) => {
      setup = Setup { roller: trip.roller, guide: :straight, pressure: trip.pressure }
      handle = size_of(trip.roller).1 / 2 + 12
      [
        :begin(:roller(setup), trip.point_at(0)),
        :drag(trip.point_at(trip.out + handle)),
        :air(trip.ticks),
        :drag(trip.point_at(trip.out - trip.back - handle)),
        :finish,
      ]
    }
    :air(ticks) => [:air(ticks)]
    :dry_all => [:dry_all]
    :wipe(roller) => [:wipe(roller)]
    :drag(tool, from, to) => [
      :begin(:tape(tool), Point { x: F64(from.0), y: F64(from.1) }),
      :drag(Point { x: F64(to.0), y: F64(to.1) }),
      :finish,
    ]
    :tape_margin => [:retape(:tape, :margin)]
    :mask_paint => [:retape(:tape, :paint)]
    :peel_all => [:retape(:peel, :everywhere)]
    :fold(way) => [:fold(way)]
  }
}

fn Trip.point_at(self, distance: Int) -> Point {
  Point { x: F64(@x + distance * @toward.dx), y: F64(@y + distance * @toward.dy) }
}

fn compare(deeds: [Deed]) -> Ledger {
  var bench = Studio(), model = Model {}
  for deed in deeds {
    for command in deed.commands() { bench.perform(command) }
    model.carry_out(deed)
    pigments = bench.press.separations
    for (pigment, x, y), blot in model.paper {
      cell = pigments[Int(pigment)].sheet.cell(Place { x, y })
      expect (Int(cell.wet), Int(cell.dry)) == (blot.wet, blot.dry)
    }

    for (pigment, roller, row, lane), units in model.drums {
      expect pigments[Int(pigment)].film(roller).rows[row][lane] == units
    }

    for (pigment, x, y), units in model.on_tape {
      expect pigments[Int(pigment)].on_tape.at(Place { x, y }) == units
    }

    for (x, y) in model.covered { expect bench.press.mask.covers(Place { x, y }) }

    // The totals show that there's no tape or paint anywhere else.
    expect bench.press.mask.layer.total == model.covered.size
    expect bench.press.ledger() == Ledger {
      wet: model.paper.values().sum(blot => blot.wet),
      dry: model.paper.values().sum(blot => blot.dry),
      on_rollers: model.drums.values().sum(),
      on_tape: model.on_tape.values().sum(),
      on_rag: model.on_rag,
      supplied: model.supplied,
    }
  }

  bench.press.ledger()
}

const marks: List<Deed> = [
  :stamp(:midnight, 3, 3), :stamp(:marigold, 4, 2), :air(100), :stamp(:teal, 3, 4),
]

test "every roller matches the model in each direction, out and back, as the paint dries" {
  set_time_limit(120s)
  roller = each(Roller.thimble, Roller.spool, Roller.bottle, Roller.barrel)
  (toward, pressure) = each(
    (Compass.east, Pressure.light),
    (Compass.south, Pressure.firm),
    (Compass.west, Pressure.heavy),
    (Compass.north, Pressure.firm),
  )
  trip = Trip { roller, pressure, x: 3, y: 3, toward, out: 270, ticks: 150, back: 300 }
  onward = Trip { ..trip, x: 0, y: 30, toward: :east, back: 20 }
  ledger = compare(marks + [:roll(trip), :roll(onward), :air(100), :wipe(roller)])
  expect ledger.dry > 0 and ledger.on_rag > 0
}

test "every roller matches the model over tape, and over what's left once it's peeled" {
  set_time_limit(120s)
  roller = each(Roller.thimble, Roller.spool, Roller.bottle, Roller.barrel)
  trip = Trip { roller, pressure: :firm, x: 0, y: 3, toward: :east, out: 270, ticks: 50, back: 300 }
  taping = each(Deed.drag(:tape, (70, -5), (5, 15)), Deed.tape_margin, Deed.mask_paint)
  taped: List<Deed> = [:roll(trip), taping, :stamp(:plum, 9, 4), :stamp(:soot, 3, 3), :roll(trip)]
  ledger =
    compare(marks + taped + [:drag(:peel, (0, 0), (14, 5)), :roll(trip), :air(240), :peel_all])
  expect ledger.dry > 0 and ledger.on_rag > 0
}

test "folds match the model, with tape on either half or both, as the paint dries" {
  set_time_limit(120s)
  (first, second) =
    each((Fold.left_to_right, Fold.top_to_bottom), (Fold.top_to_bottom, Fold.left_to_right))
  trip = Trip {
    roller: :thimble,
    pressure: :firm,
    x: 0,
    y: 3,
    toward: :east,
    out: 270,
    ticks: 50,
    back: 300,
  }

  taping = each(Deed.drag(:tape, (70, -5), (5, 15)), Deed.tape_margin, Deed.mask_paint)
  untaped: List<Deed> = [:roll(trip), :fold(first), :air(100), :stamp(:plum, 9, 4), :roll(trip)]
  taped: List<Deed> = [
    taping,
    :stamp(:soot, 3, 3),
    :stamp(:leaf, 50, 50),
    :fold(second),
    :fold(first),
  ]
  peeled: List<Deed> = [
    :drag(:peel, (0, 0), (70, 70)),
    :fold(first),
    :air(100),
    :peel_all,
    :fold(second),
    :air(140),
  ]
  ledger = compare(marks + untaped + taped + peeled)
  expect ledger.wet > 0 and ledger.dry > 0 and ledger.on_rag > 0
}

type Deeds = List<Deed> where it.size <= 6

test "any session along the grid matches the model, cell for cell" (deeds: Deeds) {
  set_time_limit(120s)
  _ = compare(marks + deeds)
}
