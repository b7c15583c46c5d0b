// Printers call the part of a picture that's in one pigment a separation. This is all of one
// pigment that has left its tube, wherever it has got to.
import ./nip { Contact }
import ./roller { Roller, pickup }
import ./share { Share, portion, share_of_share, whole }
import ./sheet { Place, Sheet, open_ticks }
import ./tile { has_aged }

// The paint on one drum, by row and then by lane.
pub type Film { pub readonly rows: List<List<u32>>, pub readonly units: Int }
  claim @units == @rows.sum(row => units_in(row)) and @units >= 0

spec fn units_in(row: [u32]) -> Int { row.sum(units => Int(units)) }

fn Film.clean(roller: Roller) -> Film {
  Film { rows: List.filled(roller.circumference, List.filled(roller.lanes, u32(0))), units: 0 }
}

pub type Separation {
  pub readonly sheet: Sheet,
  pub readonly films: List<Film>,
  pub readonly on_rag: Int,
  pub readonly supplied: Int,
}
  // Every unit that has left the tube is on the sheet, on a roller or on the rag.
  claim @supplied == @sheet.wet() + @sheet.dry() + @films.sum(film => film.units) + @on_rag
  claim @films.size == Roller.all.size

pub fn Separation.new() -> Separation {
  claim result.supplied == 0

  films = Roller.all.map(roller => Film.clean(roller))
  Separation { sheet: Sheet.blank(), films, on_rag: 0, supplied: 0 }
}

pub fn Separation.film(self, roller: Roller) -> read Film { @films[Int(roller)] }

// Tops up the wet paint at a place to `coat` units. This is the only way that paint comes in.
pub fn Separation.paint(edit self, place: Place, coat: u32) {
  claim @sheet.cell(place).wet == max(coat, old @sheet.cell(place).wet)
  claim every other: Place {
    other == place or @sheet.cell(other) == (old self).sheet.cell(other)
  }

  claim only_adds_wet_paint(old self, self)

  // The drying time starts again, even if there was enough paint already.
  claim @sheet.cell(place).dries_at
    == if coat > 0 { @sheet.now + open_ticks } else { old @sheet.cell(place).dries_at }

  if coat == 0 { return }
  reused = min(coat, @sheet.cell(place).wet)
  @sheet.trade(place, reused, coat)
  @supplied += coat - reused
}

// Painting takes nothing away, and doesn't wet what has dried.
pub spec fn only_adds_wet_paint(before: Separation, after: Separation) -> Bool {
  after.sheet.now == before.sheet.now
    and after.on_rag == before.on_rag
    and after.films == before.films
    and every place: Place {
      (was, now) = (before.sheet.cell(place), after.sheet.cell(place))
      now.dry == was.dry and now.wet >= was.wet
    }
}

// Presses one row of a roller on the paper.
pub fn Separation.roll(edit self, roller: Roller, row: Int, contacts: [Contact], gives: Share) {
  claim is_roll(old self, self, roller, row, contacts)
  claim every index, contact in contacts {
    if is_whole_and_alone(contacts, index) {
      is_pressed(old self, self, roller, row, contact.lane, contact.place, gives)
    }
  }

  edit film = @films[Int(roller)]
  gained = exchange(edit @sheet, edit film.rows[row], contacts, gives)
  film.units += gained
}

// Rolling only moves paint about, and only between the wet paint at the contacts and that one row.
pub spec fn is_roll(
  before: Separation,
  after: Separation,
  roller: Roller,
  row: Int,
  contacts: [Contact],
) -> Bool {
  (was, now) = (before.film(roller), after.film(roller))
  only_trades_wet_paint(before, after, roller)
    and every other, units in was.rows { other == row or now.rows.get(other) == units }
    and only_wet_paint_moved(before.sheet, after.sheet, contacts)
}

// What the roller has gained, the wet paint has lost, and all other paint is as it was.
pub spec fn only_trades_wet_paint(before: Separation, after: Separation, roller: Roller) -> Bool {
  after.supplied == before.supplied
    and after.on_rag == before.on_rag
    and after.sheet.now == before.sheet.now
    and after.sheet.wet() + after.film(roller).units
      == before.sheet.wet() + before.film(roller).units
    and every other in Roller.all { other == roller or after.film(other) == before.film(other) }
    and every place: Place { after.sheet.cell(place).dry == before.sheet.cell(place).dry }
}

// Dry paint stays where it is, and so does wet paint that the roller didn't touch.
spec fn only_wet_paint_moved(before: Sheet, after: Sheet, contacts: [Contact]) -> Bool {
  after.now == before.now and after.dry() == before.dry() and every place: Place {
    after.cell(place).dry == before.cell(place).dry
      and (after.cell(place) == before.cell(place) or contacts.any(it => it.place == place))
  }
}

// One point of a drum has traded with the whole of one cell.
pub spec fn is_pressed(
  before: Separation,
  after: Separation,
  roller: Roller,
  row: Int,
  lane: Int,
  place: Place,
  gives: Share,
) -> Bool {
  was = before.film(roller).rows.get(row) else return false
  now = after.film(roller).rows.get(row) else return false
  is_exchanged(before.sheet, after.sheet, was, now, place, lane, gives)
}

// Paint goes both ways at each contact. This returns how many units the row gains by it.
fn exchange(edit sheet: Sheet, edit row: List<u32>, contacts: [Contact], gives: Share) -> Int {
  claim units_in(row) == old units_in(row) + result and sheet.wet() == old sheet.wet() - result
  claim only_wet_paint_moved(old sheet, sheet, contacts)
  claim row.size == old row.size
  claim every index, contact in contacts {
    if is_whole_and_alone(contacts, index) {
      is_exchanged(old sheet, sheet, old row, row, contact.place, contact.lane, gives)
    }
  }

  // The whole row presses at once. If each lane saw what the last one had done, paint would creep
  // sideways along the drum.
  offers = contacts.map(
    contact => offer(sheet.cell(contact.place).wet, row[contact.lane], contact.share, gives)
  )
  var gained = 0
  for index, contact in contacts {
    invariant every at, other in contacts {
      if is_whole_and_alone(contacts, at) {
        if at < index {
          is_exchanged(old sheet, sheet, old row, row, other.place, other.lane, gives)
        } else {
          sheet.cell(other.place) == (old sheet).cell(other.place)
            and row.get(other.lane) == (old row).get(other.lane)
        }
      }
    }

    // Offers are rounded up, so several of them may be after the same last unit.
    lifted = min(offers[index].up, sheet.cell(contact.place).wet)
    laid = min(offers[index].down, row[contact.lane])
    sheet.trade(contact.place, lifted, laid)
    row[contact.lane] = row[contact.lane] - laid + lifted
    gained += Int(lifted) - Int(laid)
  }

  gained
}

// This contact covers its cell, and no other has the same lane or the same cell.
spec fn is_whole_and_alone(contacts: [Contact], index: Int) -> Bool {
  contact = contacts.get(index) else return false
  contact.share == whole and every at, other in contacts {
    at == index or other.lane != contact.lane and other.place != contact.place
  }
}

// Half of a cell's wet paint has gone up to a lane, and `gives` of the lane's has come down.
spec fn is_exchanged(
  before: Sheet,
  after: Sheet,
  row_before: [u32],
  row_after: [u32],
  place: Place,
  lane: Int,
  gives: Share,
) -> Bool {
  carried = row_before.get(lane) else return false
  wet = before.cell(place).wet
  gained = wet.ceil_div(2) - (carried * gives).ceil_div(whole)
  after.cell(place).wet == wet - gained
    and lane < row_after.size
    and row_after[lane] == carried + gained
}

data Offer { up: u32, down: u32 }

fn offer(on_sheet: u32, on_roller: u32, covered: Share, gives: Share) -> Offer {
  Offer {
    up: portion(on_sheet, share_of_share(pickup, covered)),
    down: portion(on_roller, share_of_share(gives, covered)),
  }
}

pub fn Separation.wipe(edit self, roller: Roller) {
  claim is_wipe(old self, self, roller)

  @on_rag += @film(roller).units
  @films[Int(roller)] = Film.clean(roller)
}

// All that one roller carried goes to the rag, and nothing else moves.
pub spec fn is_wipe(before: Separation, after: Separation, roller: Roller) -> Bool {
  after.film(roller).units == 0
    and after.on_rag == before.on_rag + before.film(roller).units
    and after.supplied == before.supplied
    and after.sheet == before.sheet
    and every other in Roller.all { other == roller or after.film(other) == before.film(other) }
}

pub fn Separation.air(edit self, ticks: u8) {
  claim is_airing(old self, self, ticks)

  @sheet.air(ticks)
}

// The sheet's clock goes on, the paint whose time is up dries where it lies, and nothing moves.
pub spec fn is_airing(before: Separation, after: Separation, ticks: u8) -> Bool {
  after.sheet.now == before.sheet.now + ticks
    and after.supplied == before.supplied
    and after.on_rag == before.on_rag
    and after.films == before.films
    and every place: Place {
      has_aged(before.sheet.cell(place), after.sheet.cell(place), after.sheet.now)
    }
}
