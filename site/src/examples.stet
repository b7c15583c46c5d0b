// The prints that the page can make by itself. They use the same tools as a person, in the same
// way.
import math { pi, tau }
import ./rules/color { Color }
import ./rules/point { Point }
import ./rules/roller { Pressure, Roller }
import ./rules/run { Setup }
import ./rules/steering { Guide, ring_center }
import ./rules/tape { Area, TapeTool }
import ./shapes { Block, Shape }

pub table Example | label: Str {
  procession      | "A procession"
  border          | "A border"
  wreath          | "A wreath"
  window          | "A window"
}

// A path is where the hand goes.
pub type Step =
  | print(Block, Point)
  | roll(Setup, path: List<Point>)
  | outline(TapeTool, path: List<Point>)
  | retape(TapeTool, Area)
  | wipe(Roller)
  | dry

pub fn Example.steps(self) -> List<Step> {
  match self {
    :procession => procession()
    :border => border()
    :wreath => wreath()
    :window => window()
  }
}

fn procession() -> List<Step> {
  [
    print(:goose, :midnight, 104, 110.0, 470.0),
    print(:goose, :marigold, 42, 453.0, 592.0),
    roll(:bottle, :freehand, :firm, wave(30.0, 1250.0, 470.0, 110.0, 820.0)),
    print(:star, :plum, 56, 90.0, 150.0),
    roll(:spool, :freehand, :firm, wave(40.0, 1230.0, 150.0, -50.0, 620.0)),
  ]
}

fn border() -> List<Step> {
  [
    print(:sprig, :teal, 80, 100.0, 70.0),
    roll(:spool, :straight, :light, line(55.0, 70.0, 1204.0, 70.0)),
    :wipe(:spool),
    print(:sprig, :teal, 80, 100.0, 730.0),
    roll(:spool, :straight, :light, line(55.0, 730.0, 1204.0, 730.0)),
    print(:flower, :raspberry, 48, 90.0, 160.0),
    roll(:thimble, :straight, :firm, line(90.0, 130.0, 90.0, 707.0)),
    :wipe(:thimble),
    print(:flower, :raspberry, 48, 1110.0, 640.0),
    roll(:thimble, :straight, :firm, line(1110.0, 670.0, 1110.0, 93.0)),
    :dry,
    print(:boat, :midnight, 190, 340.0, 330.0),
    roll(:barrel, :straight, :heavy, line(220.0, 330.0, 1100.0, 330.0)),
    print(:fish, :cobalt, 100, 260.0, 540.0),
    roll(:bottle, :freehand, :firm, wave(190.0, 1010.0, 540.0, 26.0, 420.0)),
  ]
}

fn wreath() -> List<Step> {
  [
    print(:goose, :teal, 110, 600.0, 90.0),
    roll(:bottle, :ring, :light, lap(310.0, 0.22)),
    print(:flower, :raspberry, 76, 600.0, 209.0),
    roll(:spool, :ring, :firm, lap(191.0, 0.24)),
    print(:star, :marigold, 46, 600.0, 305.0),
    roll(:thimble, :ring, :firm, lap(95.0, 0.3)),
    print(:star, :plum, 100, 600.0, 398.0),
  ]
}

// The rows are cut off by the window's sides, and the geese pass behind the boat while it's wet.
fn window() -> List<Step> {
  [
    :outline(:tape, line(0.0, 0.0, 1200.0, 800.0)),
    :outline(:peel, line(180.0, 120.0, 1020.0, 680.0)),
    print(:boat, :vermilion, 200, 640.0, 400.0),
    :retape(:tape, :paint),
    print(:goose, :midnight, 104, 275.0, 400.0),
    roll(:bottle, :straight, :firm, line(215.0, 400.0, 1160.0, 400.0)),
    print(:star, :marigold, 56, 990.0, 150.0),
    roll(:thimble, :straight, :light, line(1020.0, 150.0, 110.0, 150.0)),
    roll(:thimble, :straight, :light, line(150.0, 220.0, 1090.0, 220.0)),
    print(:fish, :cobalt, 90, 230.0, 555.0),
    roll(:spool, :freehand, :firm, wave(175.0, 1120.0, 555.0, 14.0, 380.0)),
    :wipe(:spool),
    print(:sprig, :teal, 90, 975.0, 645.0),
    roll(:spool, :straight, :firm, line(1025.0, 645.0, 90.0, 645.0)),
    :retape(:peel, :everywhere),
  ]
}

fn print(shape: Shape, color: Color, size: Int, x: F64, y: F64) -> Step {
  :print(Block { shape, color, size }, Point { x, y })
}

fn roll(roller: Roller, guide: Guide, pressure: Pressure, path: [Point]) -> Step {
  :roll(Setup { roller, guide, pressure }, path)
}

// The points of a path are about this many cells apart.
pub const stride = 6.0

fn trace_curve(length: F64, point_at: fn(F64) -> Point) -> List<Point> {
  count = (length / stride).ceil().to_int_clamped(1, 10_000)
  List.filled_by(count + 1, index => point_at(F64(index) / F64(count)))
}

fn line(from_x: F64, from_y: F64, to_x: F64, to_y: F64) -> List<Point> {
  (from, to) = (Point { x: from_x, y: from_y }, Point { x: to_x, y: to_y })
  trace_curve((to - from).length(), part => from + (to - from) * part)
}

// A wave runs level at first, so that the mark is picked up as it was painted.
fn wave(left: F64, right: F64, level: F64, height: F64, period: F64) -> List<Point> {
  trace_curve(right - left, part => {
    along = (right - left) * part
    swell = max(0.0, along - 150.0)
    Point {
      x: left + along,
      y: level + height * min(1.0, swell / 150.0) * (swell * tau / period).sin(),
    }
  })
}

// Once round, from a little before the top. `lead` is that little, in radians.
fn lap(radius: F64, lead: F64) -> List<Point> {
  trace_curve(radius * tau, part => {
    ring_center + Point.at_angle(-pi / 2.0 - lead + part * (tau + lead)) * radius
  })
}
