import codec
import ./press { Ledger }
import ./sheet { Place }

test "a sheet comes back dry, with every unit in its place" (place: Place, pigment: Pigment) {
  var press = Press()
  press.lay(place, pigment, 700)
  press.air(open_ticks)
  press.lay(place, pigment, 42)
  back = unpack(pack(press)) else panic("it couldn't be read")
  expect back.separations[Int(pigment)].sheet.cell(place).dry == 742
  expect back.ledger() == Ledger { dry: 742, supplied: 742 }
}

test "many marks in many pigments all come back" (marks: List<(Place, Pigment, u16)>) {
  var press = Press()
  for (place, pigment, units) in marks { press.lay(place, pigment, units) }
  back = unpack(pack(press)) else panic("it couldn't be read")
  for (place, pigment, _) in marks {
    (was, now) = (press.separations[Int(pigment)], back.separations[Int(pigment)])
    expect now.sheet.cell(place).dry == was.sheet.cell(place).wet
  }

  expect back.ledger() == Ledger { dry: press.ledger().wet, supplied: press.ledger().wet }
}

test "a sheet that was cut short isn't read" {
  var press = Press()
  press.lay(Place { x: 5, y: 5 }, :rose, 700)
  if each(false, true) { press.cover(Place { x: 5, y: 5 }) }
  packed = pack(press)
  expect unpack(packed[..each(0, 1, packed.size / 2, packed.size - 1)]) is none
}

test "tape comes back clean and in its place, over the paint that it covered" (taped: List<Place>) {
  var press = Press()
  for place in taped {
    press.lay(place, :rose, 700)
    press.cover(place)
    press.lay(place, :blue, 42)
  }

  back = unpack(pack(press)) else panic("it couldn't be read")
  expect back.mask.covers_same_cells(press.mask)
  expect taped.all(place => back.mask.covers(place) and back.units_at(place) == 700)
  expect back.ledger() == Ledger { dry: press.ledger().wet, supplied: press.ledger().wet }
}

fn from_hex(digits: Str) -> List<u8> { codec.from_hex(digits) else panic("it isn't hex") }

// The page wrote these bytes before it had tape.
test "sheets that were kept before there was tape still open" {
  speck = from_hex("81df30a103846df0895aede91940060000bc02{"00".repeat(3196)}c04408181f")
  back = unpack(speck) else panic("it couldn't be read")
  expect back.separations[Int(Pigment.rose)].sheet.cell(Place { x: 41, y: 40 }).dry == 700
  expect back.ledger() == Ledger { dry: 700, supplied: 700 } and back.mask.is_empty()
  expect unpack(from_hex("81df3060"))?.ledger() == Ledger {}
}
