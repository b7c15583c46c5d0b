import ./carriage { Heading, Move }

fn carriage_at(x: Int, y: Int, angle: F64) -> Carriage {
  Carriage { middle: Spot { x: x * cell, y: y * cell }, heading: Heading.at_angle(angle), turn: 0 }
}

fn step(rear: Carriage, angle: F64, lanes: Size) -> List<Contact> {
  contacts(rear, rear.after(Move { heading: Heading.at_angle(angle), way: :forward }), lanes)
}

// In cells.
fn area_of_lane(found: [Contact], lane: Int) -> F64 {
  F64(found.filter(contact => contact.lane == lane).sum(contact => contact.share)) / F64(whole)
}

test "going east, each lane covers exactly one cell" {
  expect step(carriage_at(7, 20, 0.0), 0.0, 3) == [
    Contact { lane: 0, place: Place { x: 7, y: 19 }, share: whole },
    Contact { lane: 1, place: Place { x: 7, y: 20 }, share: whole },
    Contact { lane: 2, place: Place { x: 7, y: 21 }, share: whole },
  ]
}

test "at any slant, each lane covers one cell's worth of paper" {
  angle = F64(each(0..24)) * 0.27
  found = step(carriage_at(300, 300, angle), angle, 40)
  expect every lane in 0..40 { area_of_lane(found, lane).is_near(1.0, 0.001) }
}

test "on a curve, the outer lanes stretch and the inner ones squeeze" {
  // This turns right on a radius of 100 cells, so the outer lane's is 150 and the inner one's 51.
  found = step(carriage_at(300, 300, 0.0), 0.01, 100)
  expect area_of_lane(found, 0).is_near(1.5, 0.01)
  expect area_of_lane(found, 50).is_near(1.0, 0.01)
  expect area_of_lane(found, 99).is_near(0.51, 0.01)
}

test "lanes that hang over the edge touch nothing" {
  expect step(carriage_at(7, 0, 0.0), 0.0, 4).map(contact => Int(contact.lane)) == [2, 3]
  expect step(carriage_at(-1, 20, 0.0), 0.0, 4).is_empty()
}
