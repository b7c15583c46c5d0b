// The nip is the line where the drum presses on the paper. This works out which cells it meets.
import ./carriage { Carriage, Spot, cell, is_along_grid, is_straight_step }
import ./share { Share, share_of_share, whole }
import ./sheet { Place, place_at }

// The drum's surface is a grid. A lane runs round the drum, and a row runs along it. `share` is how
// much of the place is covered by this lane.
pub data Contact { lane: Size, place: Place, share: Share }

// What a drum that's `lanes` wide touches in the step from `rear` to `front`. On a curve, an outer
// lane has further to go than an inner one, so its paint is stretched over more paper.
pub fn contacts(rear: Carriage, front: Carriage, lanes: Size) -> List<Contact> {
  claim every contact in result { contact.lane < lanes }

  // On any step, a lane touches only cells that lie between where it was and where it gets to.
  claim every contact in result {
    is_under_lane(contact.place, rear, front, contact.lane - lanes / 2)
  }

  // In a straight step, a lane touches only the cells right around its own spot.
  claim if is_straight_step(rear, front, :forward) { are_in_lane(result, rear, lanes) }

  // Along the grid, each lane that's on the paper covers the whole of one cell.
  spec is_square = is_straight_step(rear, front, :forward) and is_along_grid(rear)
  claim if is_square { cover_whole_cells(result, rear, lanes, lanes) }

  var found = List<Contact>()
  for lane in 0..lanes {
    invariant if is_square { cover_whole_cells(found, rear, lanes, lane) }
    invariant if is_straight_step(rear, front, :forward) { are_in_lane(found, rear, lanes) }

    found.append(sweep(lane, rear.spot(lane - lanes / 2), front.spot(lane - lanes / 2)))
  }

  found
}

spec fn are_in_lane(found: [Contact], rear: Carriage, lanes: Size) -> Bool {
  every contact in found {
    offset = contact.lane - lanes / 2
    is_beside(
      contact.place,
      rear.middle.x - offset * rear.heading.dy,
      rear.middle.y + offset * rear.heading.dx,
    )
  }
}

spec fn is_beside(place: Place, x: Int, y: Int) -> Bool {
  (place.x * cell - x).abs() < cell and (place.y * cell - y).abs() < cell
}

// Each of the first `count` lanes has one contact if it's on the paper, and there are no others.
spec fn cover_whole_cells(found: [Contact], rear: Carriage, lanes: Size, count: Int) -> Bool {
  are_whole = every index, contact in found {
    contact.lane < count
      and contact.share == whole
      and is_right_under(contact.place, rear, contact.lane - lanes / 2)
      and every earlier in 0..index { found[earlier].lane < contact.lane }
  }

  are_whole and every lane in 0..count {
    every place: Place {
      if is_right_under(place, rear, lane - lanes / 2) {
        any contact in found { contact.lane == lane }
      }
    }
  }
}

pub spec fn is_right_under(place: Place, rear: Carriage, offset: Int) -> Bool {
  place.x * cell == rear.middle.x - offset * rear.heading.dy
    and place.y * cell == rear.middle.y + offset * rear.heading.dx
}

pub spec fn is_under_drum(place: Place, from: Carriage, to: Carriage, lanes: Size) -> Bool {
  any lane in 0..lanes { is_under_lane(place, from, to, lane - lanes / 2) }
}

// The lane is `offset` cells to the right of the drum's middle.
spec fn is_under_lane(place: Place, from: Carriage, to: Carriage, offset: Int) -> Bool {
  from_x = from.middle.x - offset * from.heading.dy
  from_y = from.middle.y + offset * from.heading.dx
  to_x = to.middle.x - offset * to.heading.dy
  to_y = to.middle.y + offset * to.heading.dx
  is_between(place.x, from_x, to_x) and is_between(place.y, from_y, to_y)
}

// A column or a row of the sheet is between two positions, or less than a cell outside them.
spec fn is_between(line: Int, a: Int, b: Int) -> Bool {
  min(a, b) - cell < line * cell < max(a, b) + cell
}

// A lane's path is cut into pieces of at most one cell, so that it leaves no gaps.
fn sweep(lane: Size, from: Spot, to: Spot) -> List<Contact> {
  claim every contact in result { contact.lane == lane }
  claim every contact in result {
    is_between(contact.place.x, from.x, to.x) and is_between(contact.place.y, from.y, to.y)
  }

  claim if (to.x - from.x) * (to.x - from.x) + (to.y - from.y) * (to.y - from.y) <= cell * cell {
    every contact in result { is_beside(contact.place, from.x, from.y) }
  }

  claim if (to.x - from.x) * (to.x - from.x) + (to.y - from.y) * (to.y - from.y) == cell * cell {
    is_whole_if_centered(result, lane, from)
  }

  (dx, dy) = (to.x - from.x, to.y - from.y)
  length = (dx * dx + dy * dy).isqrt()
  pieces = length.ceil_div(cell)
  var found = List<Contact>()
  for piece in 0..pieces {
    spot = Spot { x: from.x + dx * piece / pieces, y: from.y + dy * piece / pieces }
    prove min(from.x, to.x) <= spot.x <= max(from.x, to.x)
    prove min(from.y, to.y) <= spot.y <= max(from.y, to.y)
    found.append(spread(lane, spot, length / pieces))
  }

  found
}

// A spot that lies between cells is shared among the four around it, by how near it is to each.
fn spread(lane: Size, spot: Spot, area: Share) -> List<Contact> {
  claim every contact in result {
    contact.lane == lane and is_beside(contact.place, spot.x, spot.y)
  }

  claim if area == whole { is_whole_if_centered(result, lane, spot) }

  var found = List<Contact>()
  for (y, down) in straddled(spot.y) {
    for (x, across) in straddled(spot.x) {
      share = share_of_share(area, share_of_share(across, down))
      if share > 0 and place_at(x, y) is some(place) { found.push(Contact { lane, place, share }) }
    }
  }

  found
}

// A spot at the very middle of a cell isn't shared with any other.
spec fn is_whole_if_centered(found: [Contact], lane: Size, spot: Spot) -> Bool {
  if spot.x % cell == 0 and spot.y % cell == 0 {
    match place_at(spot.x / cell, spot.y / cell) {
      some(place) => found == [Contact { lane, place, share: whole }]
      none => found.is_empty()
    }
  }
}

fn straddled(position: Int) -> [(Int, Share); 2] {
  (before, past) = (position.floor_div(cell), position.floor_mod(cell))
  [(before, whole - past), (before + 1, past)]
}
