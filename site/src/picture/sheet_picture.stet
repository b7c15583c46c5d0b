// Draws the paper and the paint on it.
import ../rules/press { Press, full_coat }
import ../rules/sheet { Place, tile_count, tiles_across }
import ../rules/tile
import ./grain { Grain }
import ./shading { Mix, Rgb, density, paper, tint, units_of }
import ./tiles { DrawnTiles, Look, Patch }

const white = Rgb { r: 1.0, g: 1.0, b: 1.0 }

pub type SheetPicture { grain: Grain, drawn: DrawnTiles }

pub fn SheetPicture.new() -> SheetPicture { SheetPicture { grain: Grain(), drawn: DrawnTiles() } }

pub fn SheetPicture.changes(edit self, press: Press, edition: Int, look: Look) -> List<Patch> {
  stale = @drawn.take_stale(edition, look, index => revision(press, index))
  stale.map(index => @patch(press, index, look))
}

// Every tile, in its true colors.
pub fn SheetPicture.whole(self, press: Press) -> List<Patch> {
  List.filled_by(tile_count, index => @patch(press, index, Look {}))
}

// A glint depends on the paint above it and to its left, so those tiles count too.
fn revision(press: Press, index: Int) -> Int {
  [index, index - 1, index - tiles_across, index - tiles_across - 1].sum(near => {
    if near < 0 { 0 } else { press.separations.sum(it => it.sheet.tiles[near].revision) }
  })
}

fn SheetPicture.patch(self, press: Press, index: Int, look: Look) -> Patch {
  (left, top) = (index % tiles_across * tile.side, index / tiles_across * tile.side)
  var pixels = List<u8>()
  for y in top..top + tile.side {
    for x in left..left + tile.side { pixels.extend(@shade(press, Place { x, y }, look).bytes()) }
  }

  Patch { x: left, y: top, width: tile.side, pixels }
}

// Wet paint is deep and glossy, and dry is chalky.
fn SheetPicture.shade(self, press: Press, place: Place, look: Look) -> Rgb {
  height = @grain.at(place.x, place.y)
  bare = paper + 0.014 * height
  var mix: Mix = [0.0; 4], wet_mix: Mix = [0.0; 4]
  for index, pigment in press.separations {
    cell = pigment.sheet.cell(place)
    mix[index] = F64(cell.wet) + F64(cell.dry)
    wet_mix[index] = F64(cell.wet)
  }

  (units, wet) = (units_of(mix), units_of(wet_mix))
  if units == 0.0 { return bare }
  if look.fades_dry_paint {
    return tint(bare - 0.12 * density(units - wet), wet_mix, density(wet))
  }

  // A full wet coat looks wet however much has dried under it.
  wetness = min(1.0, max(3.0 * wet / units, wet / F64(full_coat)))
  chalkiness = (1.0 - wetness) * (0.16 - 0.16 * height)
  color = tint(bare, mix, density(caught(units, height)) * (1.0 - chalkiness))
  if wet == 0.0 { color } else { color.toward(white, glint(press, place, wet)) }
}

// The units that show at this height. Thin paint catches only the tops of the grain, and thicker
// paint runs into its pits. A full coat leaves a fifth of itself in the lowest, which looks solid.
fn caught(units: F64, height: F64) -> F64 {
  units * max(1.0 + 1.1 * height, 0.2 * units / F64(full_coat))
}

// The light comes from the top left, and catches a wet mark just inside that edge.
fn glint(press: Press, place: Place, wet: F64) -> F64 {
  if place.x < 4 or place.y < 4 { return 0.0 }
  near = min(bulge(wet), bulge(wet_at(press, place.x - 2, place.y - 2)))
  beyond = bulge(wet_at(press, place.x - 4, place.y - 4))
  0.62 * max(0.0, near - beyond)
}

fn bulge(wet: F64) -> F64 { wet / (wet + 900.0) }

fn wet_at(press: Press, x: Int, y: Int) -> F64 {
  F64(press.separations.sum(pigment => Int(pigment.sheet.cell(Place { x, y }).wet)))
}
