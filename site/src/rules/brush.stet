// Puts fresh paint on the sheet.
import ./color { Color }
import ./point { Point }
import ./press { Press, is_painting }
import ./share { Share, whole }
import ./sheet { Place, place_at }

pub data Brush { color: Color, radius: F64 }

// Paints a line with round ends.
pub fn Brush.stroke(self, edit on: Press, from: Point, to: Point) {
  claim is_painting(old on, on)

  (left, right) = span(from.x, to.x, @radius, sheet.width)
  (top, bottom) = span(from.y, to.y, @radius, sheet.height)
  for y in top..bottom {
    for x in left..right {
      coverage = @radius + 0.5 - distance_to_line(Point { x: F64(x), y: F64(y) }, from, to)
      if coverage > 0.0 { on.paint(Place { x, y }, @color, coat_for(coverage)) }
    }
  }
}

// How much of each cell of a square is covered, row by row, from 0 to 255.
pub data Stencil { color: Color, coverage: List<u8> }
pub data Stamp { size: Int, stencils: List<Stencil> }

pub fn Stamp.print(self, edit on: Press, middle: Point) {
  claim is_painting(old on, on)

  left = middle.x.round().to_int_clamped() - @size / 2
  top = middle.y.round().to_int_clamped() - @size / 2
  for stencil in @stencils {
    for index, covered in stencil.coverage {
      if covered > 0 and place_at(left + index % @size, top + index / @size) is some(place) {
        on.paint(place, stencil.color, coat_for(F64(covered) / 255.0))
      }
    }
  }
}

// The cells along one axis that are within reach of a line, and on the sheet.
fn span(a: F64, b: F64, reach: F64, limit: Int) -> (Int, Int) {
  first = (min(a, b) - reach - 1.0).to_int_clamped(0, limit)
  (first, (max(a, b) + reach + 2.0).to_int_clamped(0, limit))
}

fn distance_to_line(point: Point, from: Point, to: Point) -> F64 {
  line = to - from
  along = if line == Point {} { 0.0 } else { (point - from).dot(line) / line.dot(line) }
  (point - from - line * along.clamp(0.0, 1.0)).length()
}

// A tenth of a coat already looks solid, so an edge has to thin out steeply to look smooth.
fn coat_for(coverage: F64) -> Share {
  (min(coverage, 1.0).powi(3) * F64(whole)).to_int_clamped(0, whole)
}
