// Helpers that need no page, for any test. Those that drive the page are in ../helpers.tests.
import ./brush { Brush }
import ./color { Color, Pigment }
import ./point { Point }
import ./press { Press }
import ./sheet { Place }
import ./studio { Command }

pub fn at(x: F64, y: F64) -> Point { Point { x, y } }

pub fn wet_at(on: Press, x: Int, y: Int, pigment: Pigment = :black) -> Int {
  on.separations[Int(pigment)].sheet.cell(Place { x, y }).wet
}

pub data Pigments { blue: Int = 0, rose: Int = 0, yellow: Int = 0, black: Int = 0 }

// All that the paper holds in one cell, wet or dry.
pub fn pigments_at(on: Press, x: Int, y: Int) -> Pigments {
  [blue, rose, yellow, black] = on.separations.map(it => it.sheet.cell(Place { x, y }).units())
    else panic("there are four pigments")
  Pigments { blue, rose, yellow, black }
}

// The command that puts a brush down, which leaves a round spot.
pub fn brush_down(point: Point, radius: F64, color: Color = :soot) -> Command {
  :begin(:brush(Brush { color, radius }), point)
}
