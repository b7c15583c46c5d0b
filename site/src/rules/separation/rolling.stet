// How one row of a drum trades paint with the paper. The rules come first, and then the arithmetic.
part of separation

// Presses one row of a roller on the paper, and on any tape that's in the way.
pub fn Separation.roll(
  edit self,
  mask: Mask,
  roller: Roller,
  row: Int,
  contacts: [Contact],
  gives: Share,
) {
  claim is_roll(old self, self, roller, row, contacts) and heeds(mask, old self, self)
  claim every index, contact in contacts {
    if is_whole_and_alone(contacts, index) {
      is_pressed(old self, self, mask, roller, row, contact.lane, contact.place, gives)
    }
  }

  @films[Int(roller)].edit_value((edit film) => {
    gained = exchange(edit @sheet, edit @on_tape, edit film.rows[row], mask, contacts, gives)
    film.units += gained
  })
}

// Rolling only moves paint about, and only between the contacts and that one row.
pub spec fn is_roll(
  before: Separation,
  after: Separation,
  roller: Roller,
  row: Int,
  contacts: [Contact],
) -> Bool {
  (was, now) = (before.film(roller), after.film(roller))
  only_trades_wet_paint(before, after, roller)
    and every other, units in was.rows { other == row or now.rows.get(other) == units }
    and only_wet_paint_moved(before.sheet, after.sheet, contacts)
    and only_differ_at(contacts, before.on_tape, after.on_tape)
}

// What the roller and the tape have gained, the wet paint has lost, and all other paint is as it
// was.
pub spec fn only_trades_wet_paint(before: Separation, after: Separation, roller: Roller) -> Bool {
  after.supplied == before.supplied
    and after.on_rag == before.on_rag
    and after.sheet.now == before.sheet.now
    and after.sheet.wet() + after.film(roller).units + after.on_tape.total
      == before.sheet.wet() + before.film(roller).units + before.on_tape.total
    and every other in Roller.all { other == roller or after.film(other) == before.film(other) }
    and every place: Place { after.sheet.cell(place).dry == before.sheet.cell(place).dry }
}

// Dry paint stays where it is, and so does wet paint that the roller didn't touch.
spec fn only_wet_paint_moved(before: Sheet, after: Sheet, contacts: [Contact]) -> Bool {
  after.now == before.now and after.dry() == before.dry() and every place: Place {
    after.cell(place).dry == before.cell(place).dry
      and (after.cell(place) == before.cell(place) or contacts.any(it => it.place == place))
  }
}

spec fn only_differ_at(contacts: [Contact], before: Layer, after: Layer) -> Bool {
  every place: Place {
    after.at(place) == before.at(place) or contacts.any(it => it.place == place)
  }
}

// This contact covers its cell, and no other has the same lane or the same cell.
spec fn is_whole_and_alone(contacts: [Contact], index: Int) -> Bool {
  contact = contacts.get(index) else return false
  contact.share == whole and every at, other in contacts {
    at == index or other.lane != contact.lane and other.place != contact.place
  }
}

// One point of a drum has traded with the whole of one cell, or given paint to the tape on it.
pub spec fn is_pressed(
  before: Separation,
  after: Separation,
  mask: Mask,
  roller: Roller,
  row: Int,
  lane: Int,
  place: Place,
  gives: Share,
) -> Bool {
  was = before.film(roller).rows.get(row) else return false
  now = after.film(roller).rows.get(row) else return false
  if mask.covers(place) {
    is_given(before.on_tape, after.on_tape, was, now, place, lane, gives)
  } else {
    is_exchanged(before.sheet, after.sheet, was, now, place, lane, gives)
  }
}

// Half of a cell's wet paint has gone up to a lane, and `gives` of the lane's has come down.
spec fn is_exchanged(
  before: Sheet,
  after: Sheet,
  row_before: [u32],
  row_after: [u32],
  place: Place,
  lane: Int,
  gives: Share,
) -> Bool {
  carried = row_before.get(lane) else return false
  wet = before.cell(place).wet
  gained = wet.ceil_div(2) - (carried * gives).ceil_div(whole)
  after.cell(place).wet == wet - gained
    and lane < row_after.size
    and row_after[lane] == carried + gained
}

// `gives` of a lane's paint has come down on tape, as it would on bare paper, and none has gone up.
spec fn is_given(
  before: Layer,
  after: Layer,
  row_before: [u32],
  row_after: [u32],
  place: Place,
  lane: Int,
  gives: Share,
) -> Bool {
  carried = row_before.get(lane) else return false
  given = (carried * gives).ceil_div(whole)
  after.at(place) == before.at(place) + given
    and lane < row_after.size
    and row_after[lane] == carried - given
}

// Paint goes both ways at each contact with the paper, and only down at one with tape. This returns
// how many units the row gains by it.
fn exchange(
  edit sheet: Sheet,
  edit on_tape: Layer,
  edit row: List<u32>,
  mask: Mask,
  contacts: [Contact],
  gives: Share,
) -> Int {
  claim units_in(row) == old units_in(row) + result
  claim sheet.wet() + on_tape.total == old (sheet.wet() + on_tape.total) - result
  claim only_wet_paint_moved(old sheet, sheet, contacts)
  claim only_differ_at(contacts, old on_tape, on_tape)
  claim row.size == old row.size
  claim every place: Place {
    if mask.covers(place) {
      sheet.cell(place) == (old sheet).cell(place) and on_tape.at(place) >= (old on_tape).at(place)
    } else {
      on_tape.at(place) == (old on_tape).at(place)
    }
  }

  claim every index, contact in contacts {
    if is_whole_and_alone(contacts, index) {
      if mask.covers(contact.place) {
        is_given(old on_tape, on_tape, old row, row, contact.place, contact.lane, gives)
      } else {
        is_exchanged(old sheet, sheet, old row, row, contact.place, contact.lane, gives)
      }
    }
  }

  // The whole row presses at once. If each lane saw what the last one had done, paint would creep
  // sideways along the drum.
  offers = contacts.map(
    contact => offer(sheet.cell(contact.place).wet, row[contact.lane], contact.share, gives)
  )
  var gained = 0
  for index, contact in contacts {
    invariant sheet.wet() + on_tape.total == old (sheet.wet() + on_tape.total) - gained
    invariant every at, other in contacts {
      if is_whole_and_alone(contacts, at) {
        if at >= index {
          sheet.cell(other.place) == (old sheet).cell(other.place)
            and on_tape.at(other.place) == (old on_tape).at(other.place)
            and row.get(other.lane) == (old row).get(other.lane)
        } else if mask.covers(other.place) {
          is_given(old on_tape, on_tape, old row, row, other.place, other.lane, gives)
        } else {
          is_exchanged(old sheet, sheet, old row, row, other.place, other.lane, gives)
        }
      }
    }

    // Most contacts are between a clean lane and bare paper.
    Offer { up, down } = offers[index]
    if up == 0 and down == 0 { continue }

    // Offers are rounded up, so several of them may be after the same last unit.
    is_covered = mask.covers(contact.place)
    lifted: u32 = if is_covered { 0 } else { min(up, sheet.cell(contact.place).wet) }
    laid = min(down, row[contact.lane])
    if is_covered {
      on_tape.set(contact.place, on_tape.at(contact.place) + laid)
    } else {
      sheet.trade(contact.place, lifted, laid)
    }

    row[contact.lane] = row[contact.lane] - laid + lifted
    gained += Int(lifted) - Int(laid)
  }

  gained
}

data Offer { up: u32, down: u32 }

fn offer(on_sheet: u32, on_roller: u32, covered: Share, gives: Share) -> Offer {
  Offer {
    up: portion(on_sheet, share_of_share(pickup, covered)),
    down: portion(on_roller, share_of_share(gives, covered)),
  }
}
