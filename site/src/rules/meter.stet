// Measures the memory that a press takes up beyond the copy that it began as. The two share each
// tile until it's written to.
import ./press { Press }
import ./tile

// A cell is three u32s.
const tile_bytes = 12 * tile.area

pub type Meter { revisions: List<Int>, counted: Size }

// `counted` is what this press had already added, if it has been brought back from the history.
pub fn Meter.new(press: Press, counted: Size = 0) -> Meter {
  Meter { revisions: revisions_of(press), counted }
}

pub fn Meter.bytes(self, press: Press) -> Size {
  var bytes = @counted
  for index, revision in revisions_of(press) {
    if revision != @revisions[index] { bytes += tile_bytes }
  }

  bytes
}

fn revisions_of(press: Press) -> List<Int> {
  press.separations.flat_map(pigment => pigment.sheet.tiles.map(part => part.revision))
}
