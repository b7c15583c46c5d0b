// Draws a drum unwrapped, the way round that it will print. Each row of the drum is a column here.
import ../rules/press { Press }
import ../rules/roller { Roller }
import ./shading { Mix, Rgb, density, tint, units_of }

const rubber = Rgb { r: 0.91, g: 0.89, b: 0.84 }
const bare: Mix = [0.0; 4]

// A drum holds several copies' worth. It's drawn thinner than that, so it can be seen to run low.
const thinning = 0.3

// The column of the picture that's against the paper.
pub fn nip_column(press: Press, roller: Roller) -> Int {
  (press.carriage(roller).turn - seam_of(row_loads(press, roller))).floor_mod(roller.circumference)
}

// A hash of all that the picture is drawn from. Two loads can be the same size and look different.
pub fn fingerprint(press: Press, roller: Roller) -> u32 {
  var hash: u32 = 0
  for pigment in press.separations {
    for row in pigment.film(roller).rows {
      for units in row { hash = (hash ^ units) *% 0x9e37_79b1 }
    }
  }

  hash
}

pub fn pixels(press: Press, roller: Roller) -> List<u8> {
  seam = seam_of(row_loads(press, roller))
  around: Int = roller.circumference
  var bytes = List.filled(4 * around * roller.lanes, u8(0))
  for column in 0..around {
    for lane, mix in mixes_along(press, roller, (seam + column) % around) {
      color = if mix == bare {
        rubber
      } else {
        tint(rubber, mix, density(units_of(mix) * thinning))
      }

      for channel, level in color.bytes() { bytes[4 * (lane * around + column) + channel] = level }
    }
  }

  bytes
}

fn mixes_along(press: Press, roller: Roller, row: Int) -> List<Mix> {
  var mixes = List.filled(roller.lanes, bare)
  for index, pigment in press.separations {
    for lane, units in pigment.film(roller).rows[row] { mixes[lane][index] = F64(units) }
  }

  mixes
}

fn row_loads(press: Press, roller: Roller) -> List<Int> {
  List.filled_by(roller.circumference, row => {
    press.separations.sum(pigment => pigment.film(roller).rows[row].sum(units => Int(units)))
  })
}

// The drum is cut open in the middle of its widest bare stretch, so that a mark is shown whole.
fn seam_of(loads: [Int]) -> Int {
  faint = (loads.max() else 0) / 50
  var seam = 0, widest = 0, stretch = 0

  // A stretch may wrap round the end, so this goes round twice.
  for row in 0..2 * loads.size {
    stretch = if loads[row % loads.size] <= faint { stretch + 1 } else { 0 }
    if widest < stretch < loads.size { (widest, seam) = (stretch, row - stretch / 2) }
  }

  seam % loads.size
}

expect seam_of([9, 0, 9, 0, 0, 0, 9, 9]) == 4
expect seam_of([0, 0, 9, 0, 9, 9, 9, 0]) == 0
expect seam_of([9, 9, 9]) == 0
