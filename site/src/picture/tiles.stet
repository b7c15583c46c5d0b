// The sheet and its tape are drawn a tile at a time, and only the tiles that have changed.
import ../rules/sheet { tile_count }

// A rectangle of pixels, and where its top left corner goes.
pub data Patch { x: Int, y: Int, width: Int, pixels: List<u8> }

// What the page asks of its pictures. If any of this changes, every tile is drawn again.
pub data Look {
  // While this is on, dry paint is drawn faintly, so that the wet paint stands out.
  fades_dry_paint: Bool = false,
  // How many canvases the browser has given back blank, after a reset of its graphics.
  resets: Int = 0,
}

// A revision only tells two states of a tile apart within one edition of the studio.
data Drawing { edition: Int, revision: Int, look: Look }

// What one canvas shows in each tile, which is none if it's clear.
pub type DrawnTiles { drawings: List<Drawing?> }

pub fn DrawnTiles.new() -> DrawnTiles { DrawnTiles { drawings: List.filled(tile_count, none) } }

// Gives the tiles that are out of date, and counts them as drawn. `revision_of` gives none for a
// tile that should be clear.
pub fn DrawnTiles.take_stale(
  edit self,
  edition: Int,
  look: Look,
  revision_of: fn(Int) -> Int?,
) -> List<Int> {
  var stale = List<Int>()
  for index in 0..tile_count {
    wanted = revision_of(index).map(revision => Drawing { edition, revision, look })
    if @drawings[index] == wanted { continue }
    @drawings[index] = wanted
    stale.push(index)
  }

  stale
}
