import math { pi }

fn step_at(angle: F64) -> (Int, Int) {
  heading = Heading.at_angle(angle)
  (heading.dx, heading.dy)
}

expect step_at(0.0) == (cell, 0)
expect step_at(pi / 2.0) == (0, cell)
expect step_at(pi) == (-cell, 0)
expect step_at(-pi / 6.0) == (56_755, -32_768)

test "a heading points where it was asked to" {
  angle = F64(each(-179..180)).to_radians()
  expect Heading.at_angle(angle).angle().is_near(angle, 0.0001)
}

test "rolling back retraces the same spots with the same rows" {
  heading = Heading.at_angle(0.7)
  start = Carriage { middle: Spot { x: 5, y: 9 }, heading, turn: 0 }
  behind = start.after(Move { heading, way: :backward })
  expect behind.row(80) == 79
  expect behind.after(Move { heading, way: :forward }) == start
}
