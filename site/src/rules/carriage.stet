// Where a roller is, and how far its drum has turned. This is all in whole numbers, so that the
// drum can't slip against the paper, however long the run.

// Positions are in 65,536ths of a cell, and a cell's middle is at a multiple of this.
pub const cell = 65_536

pub data Spot { x: Int, y: Int }

// One step in some direction.
pub type Heading { pub readonly dx: Int, pub readonly dy: Int }
  // Whatever its direction, a step is one cell long, to within a 65,536th.
  claim (cell - 1) * (cell - 1) < @dx * @dx + @dy * @dy <= cell * cell

// The angle is in radians, clockwise from east. The shorter side of the step comes from the angle,
// and the longer side is whatever then makes up one cell.
pub fn Heading.at_angle(angle: F64) -> Heading {
  (across, down) = (angle.cos(), angle.sin())
  is_shallow = down.abs() <= across.abs()
  short = (min(across.abs(), down.abs()) * F64(cell)).round().to_int_clamped(0, cell)
  long = (cell * cell - short * short).isqrt()
  (dx, dy) = if is_shallow { (long, short) } else { (short, long) }
  Heading { dx: if across < 0.0 { -dx } else { dx }, dy: if down < 0.0 { -dy } else { dy } }
}

pub fn Heading.angle(self) -> F64 { F64(@dy).atan2(F64(@dx)) }

pub table Way | sign: Int {
  forward     | 1
  backward    | -1
}

pub data Move { heading: Heading, way: Way }

// `turn` counts the rows of the drum that have gone by.
pub data Carriage { middle: Spot, heading: Heading, turn: Int }

// Each move goes one cell along the paper, and turns the drum by one row.
pub fn Carriage.after(self, move: Move) -> Carriage {
  claim if move.heading == @heading { is_straight_step(self, result, move.way) }

  sign = move.way.sign
  middle = Spot { x: @middle.x + sign * move.heading.dx, y: @middle.y + sign * move.heading.dy }
  Carriage { middle, heading: move.heading, turn: @turn + sign }
}

// The row of the drum that's against the paper.
pub fn Carriage.row(self, circumference: Int) -> Int {
  require circumference > 0

  @turn.floor_mod(circumference)
}

// The point under the drum that's `offset` cells to the right of its middle.
pub fn Carriage.spot(self, offset: Int) -> Spot {
  Spot { x: @middle.x - offset * @heading.dy, y: @middle.y + offset * @heading.dx }
}

pub spec fn is_straight_step(from: Carriage, to: Carriage, way: Way) -> Bool {
  to.heading == from.heading
    and to.turn == from.turn + way.sign
    and to.middle.x == from.middle.x + way.sign * from.heading.dx
    and to.middle.y == from.middle.y + way.sign * from.heading.dy
}

// It stands on the middle of a cell, and faces along a row or a column.
pub spec fn is_along_grid(carriage: Carriage) -> Bool {
  Carriage { middle, heading, .. } = carriage
  middle.x % cell == 0
    and middle.y % cell == 0
    and (heading.dx == 0 and heading.dy.abs() == cell
      or heading.dy == 0 and heading.dx.abs() == cell)
}
