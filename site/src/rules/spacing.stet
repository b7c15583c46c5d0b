// On a straight run, copies fall exactly one circumference apart. A track is where a roller stood
// before its first step, and after each one.
import ./carriage { Carriage, Way, is_straight_step }

// Every step is straight, though it may go either way. A Run along the ruler has such a track.
pub spec fn is_ruled(track: [Carriage]) -> Bool {
  every step in 1..track.size {
    is_straight_step(track[step - 1], track[step], :forward)
      or is_straight_step(track[step - 1], track[step], :backward)
  }
}

// The roller has kept to its line, and gone one step along it for each row that its drum has
// turned.
spec fn is_in_gear(from: Carriage, to: Carriage) -> Bool {
  to.heading == from.heading
    and to.middle.x == from.middle.x + (to.turn - from.turn) * from.heading.dx
    and to.middle.y == from.middle.y + (to.turn - from.turn) * from.heading.dy
}

spec fn goes_one_way(track: [Carriage], earlier: Int, later: Int, way: Way) -> Bool {
  every step in 1..track.size {
    if earlier < step <= later { is_straight_step(track[step - 1], track[step], way) }
  }
}

// Take any two moments of a straight run, even one that goes back and forth, and any point of the
// drum, which is `offset` cells from its middle.
pub proof fn copies_fall_one_circumference_apart(
  track: [Carriage],
  earlier: Int,
  later: Int,
  circumference: Int,
  offset: i16,
) {
  require is_ruled(track) and 0 <= earlier <= later < track.size and circumference > 0

  spec first = track[earlier]
  spec last = track[later]
  spec rows = last.turn - first.turn

  // The same row is against the paper after a whole number of turns, and at no other step.
  claim (last.row(circumference) == first.row(circumference)) == (rows % circumference == 0)

  // The roller, and that point with it, is one step further along for each row.
  claim is_in_gear(first, last)
  claim last.spot(offset).x - first.spot(offset).x == rows * first.heading.dx
  claim last.spot(offset).y - first.spot(offset).y == rows * first.heading.dy

  // If it hasn't turned back, the drum has turned one row for each step taken.
  claim every way: Way {
    if goes_one_way(track, earlier, later, way) { rows == way.sign * (later - earlier) }
  }

  stays_in_gear(track, earlier, later)
  rows_repeat(first.turn, rows, circumference)
}

proof fn stays_in_gear(track: [Carriage], earlier: Int, later: Int) {
  require is_ruled(track) and 0 <= earlier <= later < track.size
  claim is_in_gear(track[earlier], track[later])
  claim every way: Way {
    if goes_one_way(track, earlier, later, way) {
      track[later].turn - track[earlier].turn == way.sign * (later - earlier)
    }
  }

  if earlier < later { stays_in_gear(track, earlier, later - 1) }
}

proof fn rows_repeat(turn: Int, steps: Int, circumference: Int) {
  require circumference > 0
  claim if steps >= 0 {
    ((turn + steps).floor_mod(circumference) == turn.floor_mod(circumference))
      == (steps % circumference == 0)
  }
}
