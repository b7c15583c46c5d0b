// What's kept of a sheet between visits. It all dries meanwhile, and the rollers are washed.
import bytes { Bytes }
import ./color { Pigment }
import ./press { Press }
import ./sheet { open_ticks, place_in_tile, tile_count }
import ./tile

// One pigment's units in each cell of one tile. Blank tiles are left out.
data Piece { pigment: Pigment, tile_index: Int, units: List<u32> }
  where 0 <= tile_index < tile_count and units.size == tile.area

data Keepsake { pieces: List<Piece> }
Keepsake is Bytes { is_saved = true }

pub fn pack(press: Press) -> List<u8> {
  var pieces = List<Piece>()
  for pigment in Pigment.all {
    for tile_index, part in press.separations[Int(pigment)].sheet.tiles {
      if part.wet + part.dry == 0 { continue }
      pieces.push(Piece { pigment, tile_index, units: part.cells.map(cell => cell.wet + cell.dry) })
    }
  }

  bytes.encode(Keepsake { pieces })
}

// Gives none if the bytes aren't a sheet.
pub fn unpack(packed: [u8]) -> Press? {
  kept = try bytes.try_decode<Keepsake>(packed)
  var press = Press()
  for piece in kept.pieces {
    for slot, units in piece.units {
      press.lay(place_in_tile(piece.tile_index, slot), piece.pigment, units)
    }
  }

  press.air(open_ticks)
  press
}
