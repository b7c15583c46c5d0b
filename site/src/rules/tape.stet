// Masking tape: which cells it covers, and the areas that it's laid on or peeled from.
import ./layer { Layer }
import ./point { Point }
import ./sheet { Place }

// In cells, these are 5 mm and 20 mm.
const snap = 10
const margin = 40

// A cell with fewer units than this isn't worth masking, since its paint can hardly be seen.
const least_masked_units = 50

// Its layer has a 1 for each cell that's covered.
pub type Mask { pub readonly layer: Layer }

pub fn Mask.new() -> Mask { Mask { layer: Layer.blank() } }

pub fn Mask.covers(self, place: Place) -> Bool { @layer.at(place) > 0 }

pub fn Mask.is_empty(self) -> Bool {
  claim if result {
    every place: Place { not @covers(place) }
  }

  @layer.total == 0
}

pub fn Mask.set(edit self, place: Place, is_covered: Bool) {
  @layer.set(place, if is_covered { 1 } else { 0 })
}

pub fn Mask.covers_same_cells(self, other: Mask) -> Bool { @layer.has_same_numbers(other.layer) }

pub table TapeTool | label: Str {
  tape             | "Tape"
  peel             | "Peel"
}

// `right` and `bottom` are the first column and the first row that are outside it.
pub data Rectangle { left: Int, top: Int, right: Int, bottom: Int }

// What a drag from one corner to the opposite one marks out.
pub fn Rectangle.between(a: Point, b: Point) -> Rectangle {
  Rectangle {
    left: nearest_edge(min(a.x, b.x), sheet.width),
    top: nearest_edge(min(a.y, b.y), sheet.height),
    right: nearest_edge(max(a.x, b.x), sheet.width),
    bottom: nearest_edge(max(a.y, b.y), sheet.height),
  }
}

// The paper's corner is half a cell before the middle of its first cell.
fn nearest_edge(position: F64, limit: Int) -> Int {
  from_corner = (position + 0.5).to_int_clamped(0, limit)
  (from_corner + snap / 2) / snap * snap
}

// A rectangle that's being dragged out, and what will be done to it.
pub data Outline { tool: TapeTool, rectangle: Rectangle }

pub type Area = within(Rectangle) | margin | paint | everywhere

// `units` is all the paint that the paper has there.
pub fn Area.has(self, place: Place, units: Int) -> Bool {
  Place { x, y } = place
  match self {
    :within(box) => box.left <= x < box.right and box.top <= y < box.bottom
    :margin => min(x, y) < margin or x >= sheet.width - margin or y >= sheet.height - margin
    :paint => units >= least_masked_units
    :everywhere => true
  }
}
