import ./shorthand { at }

fn stand(guide: Guide, roller: Roller, start: Point, target: Point) -> Carriage {
  stance = guide.stance(roller, start, target)
  Carriage { middle: spot_at(stance.middle), heading: Heading.at_angle(stance.angle), turn: 0 }
}

// How far the lane that's `offset` cells from the middle of the drum goes, in cells.
fn travel(from: Carriage, to: Carriage, offset: Int) -> F64 {
  (a, b) = (from.spot(offset), to.spot(offset))
  F64(b.x - a.x).hypot(F64(b.y - a.y)) / F64(cell)
}

fn pull(edit carriage: Carriage, guide: Guide, roller: Roller, target: Point) {
  for _ in 0..20_000 {
    move = guide.next_move(roller, carriage, target) else return
    carriage = carriage.after(move)
  }

  panic("the roller never stopped")
}

test "a roller stops a handle's length behind the pointer" {
  var carriage = stand(:freehand, :spool, at(100.0, 100.0), at(300.0, 100.0))
  pull(edit carriage, :freehand, :spool, at(300.0, 100.0))
  expect position_of(carriage) == at(246.0, 100.0) and carriage.turn == 146
}

test "a roller that's pulled to the left stays upright, and turns backward" {
  guide = each(Guide.freehand, Guide.straight)
  var carriage = stand(guide, :spool, at(300.0, 100.0), at(100.0, 100.0))
  pull(edit carriage, guide, :spool, at(100.0, 100.0))
  expect carriage.heading.dx == cell and carriage.turn == -146
}

test "a straight run keeps its line when the pointer wanders" {
  var carriage = stand(:straight, :spool, at(100.2, 99.7), at(200.0, 108.0))
  pull(edit carriage, :straight, :spool, at(500.0, 400.0))
  expect position_of(carriage) == at(446.0, 100.0)
}

test "the ruler snaps to the nearest 15°, and the roller never faces left" {
  degrees = F64(15 * each(0..24))
  start = at(600.0, 400.0)
  target = start + Point.at_angle((degrees + each(-7.4, 0.0, 7.4)).to_radians()) * 300.0
  var carriage = stand(:straight, :spool, start, target)
  pull(edit carriage, :straight, :spool, target)
  gone = position_of(carriage) - start
  expect (gone / gone.length() - Point.at_angle(degrees.to_radians())).length() < 0.0001
  expect carriage.heading.dx >= 0
}

test "a freehand pull in a straight line keeps to it, and turns the drum a row for each cell" {
  roller = each(Roller.thimble, Roller.barrel)
  (start, direction) = (at(600.0, 400.0), Point.at_angle(F64(each(0..23)) * 0.28))
  var carriage = stand(:freehand, roller, start, start + direction)
  for move in 1..=100 {
    pull(edit carriage, :freehand, roller, start + direction * (10.0 * F64(move)))
  }

  rows = F64(carriage.turn.abs())
  expect rows > 880.0 and (position_of(carriage) - start - direction * rows).length() < 0.02
}

test "a lap of a ring is a whole number of turns, and ends where it began" {
  roller = each(Roller.thimble, Roller.spool, Roller.bottle, Roller.barrel)
  start = at(600.0, each(100.0, 235.0, 400.0))
  var carriage = stand(:ring, roller, start, start)
  (home, radius) = (position_of(carriage), ring_radius(roller, start))
  lap = (radius * tau).round().to_int_clamped()
  expect lap % roller.circumference == 0
  for _ in 0..lap {
    ahead = on_ring(radius, (position_of(carriage) - ring_center).angle() + 2.0)
    carriage =
      carriage.after(Guide.ring.next_move(roller, carriage, ahead) else panic("it stopped"))
  }

  expect carriage.turn == lap and (position_of(carriage) - home).length() < 0.1
}

test "a roller comes to rest wherever it's pulled" (
  guide: Guide,
  roller: Roller,
  targets: List<(i8, i8)>,
) {
  scale = each(1.0, 9.0)
  var carriage = stand(guide, roller, ring_center + 30.0, ring_center)
  for (x, y) in targets {
    target = ring_center + at(F64(x), F64(y)) * scale
    pull(edit carriage, guide, roller, target)
    expect guide != :freehand or (target - position_of(carriage)).length() <= handle_length(roller)
  }
}

// A lane touches the cells along its path, so a drum that swung round would sweep far too many.
test "no guide swings the end of a drum much over two cells in a step" (
  guide: Guide,
  roller: Roller,
  start: (i8, i8),
  targets: List<(i8, i8)>,
) {
  var carriage = stand(guide, roller, ring_center + at(F64(start.0), F64(start.1)), ring_center)
  end = Int(roller.lanes) / 2
  for (x, y) in targets {
    target = ring_center + at(F64(x), F64(y)) * 5.0
    while guide.next_move(roller, carriage, target) is some(move) {
      next = carriage.after(move)
      expect travel(carriage, next, -end) < 2.01 and travel(carriage, next, end) < 2.01
      carriage = next
    }
  }
}
