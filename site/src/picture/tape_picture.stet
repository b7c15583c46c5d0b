// Draws the tape and the paint on it. This is a clear picture that's laid over the sheet's, so the
// sheet's own is always the paper as it would look peeled.
import ../rules/press { Press }
import ../rules/sheet { Place, place_in_tile }
import ../rules/tile
import ./shading { Mix, Rgb, density, tint, units_of }
import ./tiles { DrawnTiles, Look, Patch }

// Tape has dark and pale stripes, so that it shows on paper and on paint of any color.
const dark_stripe = Rgb { r: 0.16, g: 0.58, b: 0.72 }
const pale_stripe = Rgb { r: 0.66, g: 0.89, b: 0.93 }
const stripe_width = 10

// How much of the picture is hidden by clean tape, and by tape with a solid coat on it.
const clean_opacity = 0.4
const coated_opacity = 0.8

pub type TapePicture { drawn: DrawnTiles }

pub fn TapePicture.new() -> TapePicture { TapePicture { drawn: DrawnTiles() } }

pub fn TapePicture.changes(edit self, press: Press, edition: Int, look: Look) -> List<Patch> {
  stale = @drawn.take_stale(edition, look, index => revision(press, index))
  stale.map(index => patch(press, index, look))
}

// Gives none for a tile that has no tape.
fn revision(press: Press, index: Int) -> Int? {
  taped = press.mask.layer.tiles[index]
  if taped.total == 0 { return none }
  taped.revision + press.separations.sum(pigment => pigment.on_tape.tiles[index].revision)
}

fn patch(press: Press, index: Int, look: Look) -> Patch {
  var pixels = List<u8>()
  for slot in 0..tile.area {
    pixels.extend(pixel(press, place_in_tile(index, slot), look))
  }

  corner = place_in_tile(index, 0)
  Patch { x: corner.x, y: corner.y, width: tile.side, pixels }
}

fn pixel(press: Press, place: Place, look: Look) -> [u8; 4] {
  if not press.mask.covers(place) { return [0; 4] }
  var mix: Mix = [0.0; 4]
  for index, pigment in press.separations { mix[index] = F64(pigment.on_tape.at(place)) }

  // Paint on tape isn't wet, so it fades with the dry paint.
  coat = density(units_of(mix)) * if look.fades_dry_paint { 0.12 } else { 1.0 }
  stripe = if (place.x + place.y) / stripe_width % 2 == 0 { dark_stripe } else { pale_stripe }
  paint = tint(Rgb { r: 1.0, g: 1.0, b: 1.0 }, mix, 1.0)
  opacity = clean_opacity + (coated_opacity - clean_opacity) * coat
  stripe.toward(paint, coated_opacity * coat).bytes(opacity: opacity)
}
