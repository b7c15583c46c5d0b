import ./press { Ledger }
import ./sheet { Place }

test "a sheet comes back dry, with every unit in its place" (place: Place, pigment: Pigment) {
  var press = Press()
  press.lay(place, pigment, 700)
  press.air(open_ticks)
  press.lay(place, pigment, 42)
  back = unpack(pack(press)) else panic("it couldn't be read")
  expect back.separations[Int(pigment)].sheet.cell(place).dry == 742
  expect back.ledger() == Ledger { dry: 742, supplied: 742 }
}

test "many marks in many pigments all come back" (marks: List<(Place, Pigment, u16)>) {
  var press = Press()
  for (place, pigment, units) in marks { press.lay(place, pigment, units) }
  back = unpack(pack(press)) else panic("it couldn't be read")
  for (place, pigment, _) in marks {
    (was, now) = (press.separations[Int(pigment)], back.separations[Int(pigment)])
    expect now.sheet.cell(place).dry == was.sheet.cell(place).wet
  }

  expect back.ledger() == Ledger { dry: press.ledger().wet, supplied: press.ledger().wet }
}

test "a sheet that was cut short isn't read" {
  var press = Press()
  press.lay(Place { x: 5, y: 5 }, :rose, 700)
  packed = pack(press)
  expect unpack(packed[..each(0, 1, packed.size / 2, packed.size - 1)]) is none
}
