// Measures the memory that a press takes up beyond the copy that it began as. The two share each
// tile until it's written to.
import ./press { Press }
import ./tile

// A cell of paper is three u32s, and a cell of a layer is one.
const paper_tile_bytes = 12 * tile.area
const layer_tile_bytes = 4 * tile.area

pub type Meter { paper: List<Int>, layers: List<Int>, counted: Size }

// `counted` is what this press had already added, if it has been brought back from the history.
pub fn Meter.new(press: Press, counted: Size = 0) -> Meter {
  Meter { paper: paper_revisions(press), layers: layer_revisions(press), counted }
}

pub fn Meter.bytes(self, press: Press) -> Size {
  @counted
    + paper_tile_bytes * changes(@paper, paper_revisions(press))
    + layer_tile_bytes * changes(@layers, layer_revisions(press))
}

fn changes(before: [Int], after: [Int]) -> Size {
  var count: Size = 0
  for index, revision in after {
    if revision != before[index] { count += 1 }
  }

  count
}

fn layer_revisions(press: Press) -> List<Int> {
  press.mask.layer.revisions() + press.separations.flat_map(pigment => pigment.on_tape.revisions())
}

fn paper_revisions(press: Press) -> List<Int> {
  press.separations.flat_map(pigment => pigment.sheet.tiles.map(part => part.revision))
}
