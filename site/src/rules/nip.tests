import math { pi }
import ./carriage { Heading, Move }
import ./point { Point }

fn carriage_at(x: Int, y: Int, angle: F64) -> Carriage {
  Carriage { middle: Spot { x: x * cell, y: y * cell }, heading: Heading.at_angle(angle), turn: 0 }
}

fn step(rear: Carriage, angle: F64, lanes: Size) -> List<Contact> {
  contacts(rear, rear.after(Move { heading: Heading.at_angle(angle), way: :forward }), lanes)
}

// In cells.
fn area_of_lane(found: [Contact], lane: Int) -> F64 {
  F64(found.filter(contact => contact.lane == lane).sum(contact => contact.share)) / F64(whole)
}

test "going east, each lane covers exactly one cell" {
  expect step(carriage_at(7, 20, 0.0), 0.0, 3) == [
    Contact { lane: 0, place: Place { x: 7, y: 19 }, share: whole },
    Contact { lane: 1, place: Place { x: 7, y: 20 }, share: whole },
    Contact { lane: 2, place: Place { x: 7, y: 21 }, share: whole },
  ]
}

test "at any slant, each lane covers one cell's worth of paper" {
  angle = F64(each(0..24)) * 0.27
  found = step(carriage_at(300, 300, angle), angle, 40)
  expect every lane in 0..40 { area_of_lane(found, lane).is_near(1.0, 0.001) }
}

test "on a curve, the outer lanes stretch and the inner ones squeeze" {
  // This turns right on a radius of 100 cells, so the outer lane's is 150 and the inner one's 51.
  found = step(carriage_at(300, 300, 0.0), 0.01, 100)
  expect area_of_lane(found, 0).is_near(1.5, 0.01)
  expect area_of_lane(found, 50).is_near(1.0, 0.01)
  expect area_of_lane(found, 99).is_near(0.51, 0.01)
}

test "on any curve, each lane covers as much paper as it travels, and only along its path" {
  (angle, turn) = (F64(each(0..12)) * 0.55, each(-0.04, -0.013, 0.0, 0.02, 0.04))
  found = step(carriage_at(300, 300, angle), angle + turn, 50)
  middle = Point { x: 300.0, y: 300.0 }
  for lane in 0..50 {
    offset = F64(lane - 25)
    from = middle + Point.at_angle(angle + pi / 2.0) * offset
    to = middle + Point.at_angle(angle + turn) + Point.at_angle(angle + turn + pi / 2.0) * offset
    path = to - from
    expect area_of_lane(found, lane).is_near(path.length(), 0.002)

    // No cell is further from the path than a cell's diagonal, and they balance on either side.
    sideways = Point.at_angle(path.angle() + pi / 2.0)
    var imbalance = 0.0
    for contact in found.filter(it => it.lane == lane) {
      aside = (Point { x: F64(contact.place.x), y: F64(contact.place.y) } - from).dot(sideways)
      expect aside.abs() < 1.42
      imbalance += aside * F64(contact.share) / F64(whole)
    }

    expect imbalance.abs() < 0.002
  }
}

test "lanes that hang over the edge touch nothing" {
  expect step(carriage_at(7, 0, 0.0), 0.0, 4).map(contact => Int(contact.lane)) == [2, 3]
  expect step(carriage_at(-1, 20, 0.0), 0.0, 4).is_empty()
}
