// What's kept of a sheet between visits. It all dries meanwhile, and the rollers and the tape are
// washed.
import bytes { Bytes }
import ./color { Pigment }
import ./press { Press }
import ./sheet { open_ticks, place_in_tile, tile_count }
import ./tile

// One pigment's units in each cell of one tile. Blank tiles are left out.
data Piece { pigment: Pigment, tile_index: Int, units: List<u32> }
  where 0 <= tile_index < tile_count and units.size == tile.area

// Which cells of one tile are under tape. Tiles with no tape are left out.
data Strip { tile_index: Int, covered: List<Bool> }
  where 0 <= tile_index < tile_count and covered.size == tile.area

data Keepsake { pieces: List<Piece>, strips: List<Strip> = [] }
Keepsake is Bytes { is_saved = true }

pub fn pack(press: Press) -> List<u8> {
  var pieces = List<Piece>()
  for pigment in Pigment.all {
    for tile_index, part in press.separations[Int(pigment)].sheet.tiles {
      if part.wet + part.dry == 0 { continue }
      pieces.push(Piece { pigment, tile_index, units: part.cells.map(cell => cell.wet + cell.dry) })
    }
  }

  var strips = List<Strip>()
  for tile_index, part in press.mask.layer.tiles {
    if part.total == 0 { continue }
    covered = List.filled_by(tile.area, slot => press.mask.covers(place_in_tile(tile_index, slot)))
    strips.push(Strip { tile_index, covered })
  }

  bytes.encode(Keepsake { pieces, strips })
}

// Gives none if the bytes aren't a sheet.
pub fn unpack(packed: [u8]) -> Press? {
  kept = try bytes.try_decode<Keepsake>(packed)
  var press = Press()
  for piece in kept.pieces {
    for slot, units in piece.units {
      press.lay(place_in_tile(piece.tile_index, slot), piece.pigment, units)
    }
  }

  // The tape goes on last, or it would take the paint that belongs under it.
  for strip in kept.strips {
    for slot, is_covered in strip.covered {
      if is_covered { press.cover(place_in_tile(strip.tile_index, slot)) }
    }
  }

  press.air(open_ticks)
  press
}
