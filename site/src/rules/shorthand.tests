// What the tests that have no page share. The page tests' helpers are in ../helpers.tests.
import ./brush { Brush }
import ./color { Color, Pigment }
import ./point { Point }
import ./press { Press }
import ./sheet { Place }
import ./studio { Command }

pub fn at(x: F64, y: F64) -> Point { Point { x, y } }

pub fn wet_at(on: Press, x: Int, y: Int, pigment: Pigment = :black) -> Int {
  on.separations[Int(pigment)].sheet.cell(Place { x, y }).wet
}

// The command that puts a brush down, which leaves a round spot.
pub fn brush_down(point: Point, radius: F64, color: Color = :soot) -> Command {
  :begin(:brush(Brush { color, radius }), point)
}
