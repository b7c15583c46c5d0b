// Decides which way a roller goes next. It's towed by its handle, which the pointer holds.
import math { pi, tau }
import ./carriage { Carriage, Heading, Move, Spot, Way, cell }
import ./point { Point }
import ./roller { Roller }
import ./sheet

pub table Guide | label: Str {
  freehand      | "Freehand"
  straight      | "Straight"
  ring          | "Ring"
}

pub const ring_center = Point { x: F64(sheet.width / 2), y: F64(sheet.height / 2) }

// A straight run snaps to a multiple of this.
const ruler_angle = pi / 12.0

// On its tightest curve, a drum pivots on its inner end.
fn tightest_radius(roller: Roller) -> F64 { F64(roller.lanes) / 2.0 }

// This is longer than the tightest radius, or a roller could circle the pointer for ever.
pub fn handle_length(roller: Roller) -> F64 { tightest_radius(roller) + 12.0 }

pub fn position_of(carriage: Carriage) -> Point {
  Point { x: F64(carriage.middle.x), y: F64(carriage.middle.y) } / F64(cell)
}

pub fn spot_at(point: Point) -> Spot {
  fine = point * F64(cell)
  Spot { x: fine.x.round().to_int_clamped(), y: fine.y.round().to_int_clamped() }
}

// The ring nearest a point that's a whole number of turns round, so that its copies meet evenly.
pub fn ring_radius(roller: Roller, near: Point) -> F64 {
  per_turn = F64(roller.circumference) / tau
  fewest_turns = (tightest_radius(roller) / per_turn).ceil()
  max(((near - ring_center).length() / per_turn).round(), fewest_turns) * per_turn
}

// Where a roller stands, and the angle that it faces.
pub data Stance { middle: Point, angle: F64 }

// How a roller that was put down at `start` stands while it waits to be pulled toward `target`.
pub fn Guide.stance(self, roller: Roller, start: Point, target: Point) -> Stance {
  on_grid = Point { x: start.x.round(), y: start.y.round() }
  pull = (target - start).angle()
  match self {
    :freehand => Stance { middle: on_grid, angle: upright(pull) }
    :straight => Stance {
      middle: on_grid,
      angle: upright((pull / ruler_angle).round() * ruler_angle),
    }
    :ring => {
      bearing = (start - ring_center).angle()
      Stance { middle: on_ring(ring_radius(roller, start), bearing), angle: bearing + pi / 2.0 }
    }
  }
}

// A roller that's pulled to the left runs backward. If it turned round, it would print upside down.
fn upright(angle: F64) -> F64 {
  if angle.cos() < -0.001 { angle + pi } else { angle }
}

fn on_ring(radius: F64, bearing: F64) -> Point { ring_center + Point.at_angle(bearing) * radius }

// A hand that has to stay on the mat can't get a whole handle beyond the paper. So a roller catches
// up with one that leaves the paper, and has done so once the hand is this many cells out.
const catch_up_distance = 20.0

// The point that a roller at `from` has to follow, to catch up with the hand. The ring needs no
// help, since the hand only says how far round it to go.
pub fn Guide.lead(self, roller: Roller, from: Point, hand: Point) -> Point {
  if self == :ring { return hand }
  ahead = Point {
    x: how_far_out(hand.x, from.x, sheet.width),
    y: how_far_out(hand.y, from.y, sheet.height),
  }

  hand + ahead * handle_length(roller)
}

// From -1 to 1, along one axis. A hand only counts as out if it's beyond the roller too, so a run
// can still begin off the paper, or go along beside it.
fn how_far_out(hand: F64, roller: F64, size: Int) -> F64 {
  inside = hand.clamp(min(-0.5, roller), max(F64(size) - 0.5, roller))
  ((hand - inside) / catch_up_distance).clamp(-1.0, 1.0)
}

// Gives none once the handle has gone slack.
pub fn Guide.next_move(self, roller: Roller, carriage: Carriage, target: Point) -> Move? {
  claim if self == :straight and result is some(move) { move.heading == carriage.heading }

  match self {
    :freehand => tow(roller, carriage, target)
    :straight => follow_ruler(roller, carriage, target)
    :ring => follow_ring(roller, position_of(carriage), target)
  }
}

fn tow(roller: Roller, carriage: Carriage, target: Point) -> Move? {
  pull = target - position_of(carriage)
  if pull.length() <= handle_length(roller) { return none }
  angle = carriage.heading.angle()
  off_course = pull.angle() - angle
  sharpest = 1.0 / tightest_radius(roller)
  turn = (off_course.tan() / handle_length(roller)).clamp(-sharpest, sharpest)
  Move { heading: Heading.at_angle(angle + turn), way: way_of(off_course.cos()) }
}

fn follow_ruler(roller: Roller, carriage: Carriage, target: Point) -> Move? {
  ahead = (target - position_of(carriage)).dot(Point.at_angle(carriage.heading.angle()))
  if ahead.abs() <= handle_length(roller) { return none }
  Move { heading: carriage.heading, way: way_of(ahead) }
}

// Each step aims at the ring itself, so that small errors don't add up.
fn follow_ring(roller: Roller, from: Point, target: Point) -> Move? {
  radius = ring_radius(roller, from)
  bearing = (from - ring_center).angle()
  ahead = (((target - ring_center).angle() - bearing + pi).floor_mod(tau) - pi) * radius
  if ahead.abs() <= handle_length(roller) { return none }
  way = way_of(ahead)
  step = on_ring(radius, bearing + F64(way.sign) / radius) - from
  Move { heading: Heading.at_angle((step * F64(way.sign)).angle()), way }
}

fn way_of(ahead: F64) -> Way {
  if ahead < 0.0 { :backward } else { :forward }
}
