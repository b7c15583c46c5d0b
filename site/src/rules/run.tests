import ./shorthand { at }

// Where the roller ends up.
fn follow(setup: Setup, path: [Point]) -> Carriage {
  var on = Press(), current = Run(setup, path[0])
  for point in path { current.pull(edit on, point) }
  on.carriage(setup.roller)
}

fn by_hand(roller: Roller, guide: Guide) -> Setup {
  Setup { roller, guide, pressure: :firm, catches_up: true }
}

fn in_strides(from: Point, to: Point, count: Int) -> List<Point> {
  List.filled_by(count + 1, index => from + (to - from) * (F64(index) / F64(count)))
}

fn is_off_paper(point: Point) -> Bool { not (0.0 <= point.x <= 1199.0 and 0.0 <= point.y <= 799.0) }

// The mat shows 40 cells round the paper, and a fingertip on a phone can't use all of those.
test "every roller gets past each edge, from near or far, with the hand only halfway across the mat" {
  set_time_limit(120s)
  roller = each(Roller.thimble, Roller.spool, Roller.bottle, Roller.barrel)
  (end, inward) = each(
    (at(1220.0, 400.0), at(-1.0, 0.0)),
    (at(-21.0, 400.0), at(1.0, 0.0)),
    (at(600.0, 820.0), at(0.0, -1.0)),
    (at(600.0, -21.0), at(0.0, 1.0)),
  )
  for guide in [Guide.freehand, :straight] {
    for (distance, strides) in [(30.0, 30), (200.0, 20), (200.0, 1)] {
      stopped = position_of(
        follow(by_hand(roller, guide), in_strides(end + inward * distance, end, strides))
      )
      expect is_off_paper(stopped) and (stopped - end).dot(inward) > -1.0
    }
  }
}

test "on a slant, the ruler keeps its angle and gets to the edge" {
  set_time_limit(120s)
  direction = Point.at_angle(each(-60.0, -15.0, 30.0, 45.0, 75.0).to_radians())
  start = at(1150.0, 400.0)
  stopped = position_of(
    follow(
      by_hand(:barrel, :straight),
      in_strides(start, start + direction * (90.0 / direction.x), 40),
    )
  )
  expect is_off_paper(stopped)
    and ((stopped - start) / (stopped - start).length() - direction).length() < 0.001
}

type Corners = List<(u8, u8)> where 1 <= it.size <= 4

test "a handle that stays over the paper steers as it would with no catching up" (
  roller: Roller,
  guide: Guide,
  corners: Corners,
) {
  set_time_limit(120s)

  // This is a corner of the paper, up to its very edges.
  path = corners.map(((x, y)) => at(1199.5 - F64(x), F64(y) - 0.5))
  expect follow(by_hand(roller, guide), path)
    == follow(Setup { roller, guide, pressure: :firm }, path)
}

test "a run can still begin off the paper with a shaky hand, or go along beside it" {
  path: List<Point> = each(
    [at(-30.0, 300.0), at(-33.0, 301.0), at(-20.0, 305.0), at(200.0, 430.0)],
    [at(100.0, -20.0), at(160.0, -23.0), at(230.0, -20.0), at(400.0, -20.0)],
  )
  guide = each(Guide.freehand, Guide.straight)
  expect follow(by_hand(:barrel, guide), path)
    == follow(Setup { roller: :barrel, guide, pressure: :firm }, path)
}
