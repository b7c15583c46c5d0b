// Printers call the part of a picture that's in one pigment a separation. This is all of one
// pigment that has left its tube, wherever it has got to.
import ./fold { Fold }
import ./layer { Layer }
import ./nip { Contact }
import ./roller { Roller, pickup }
import ./share { Share, portion, share_of_share, whole }
import ./sheet { Place, Sheet, open_ticks }
import ./tape { Mask }
import ./tile { has_aged }

// The paint on one drum, by row and then by lane.
pub type Film { pub readonly rows: List<List<u32>>, pub readonly units: Int }
  claim @units == @rows.sum(row => units_in(row)) and @units >= 0

spec fn units_in(row: [u32]) -> Int { row.sum(units => Int(units)) }

fn Film.clean(roller: Roller) -> Film {
  Film { rows: List.filled(roller.circumference, List.filled(roller.lanes, u32(0))), units: 0 }
}

pub type Separation {
  pub readonly sheet: Sheet,
  // The versions that Undo keeps share each drum that a gesture didn't use.
  pub readonly films: List<Frozen<Film>>,
  pub readonly on_tape: Layer,
  pub readonly on_rag: Int,
  pub readonly supplied: Int,
}
  // Every unit that has left the tube is on the sheet, on a roller, on tape or on the rag.
  claim @supplied
    == @sheet.wet() + @sheet.dry() + @films.sum(film => film.units) + @on_tape.total + @on_rag
  claim @films.size == Roller.all.size

pub fn Separation.new() -> Separation {
  claim result.supplied == 0

  films = Roller.all.map(roller => Frozen.of(Film.clean(roller)))
  Separation { sheet: Sheet.blank(), films, on_tape: Layer.blank(), on_rag: 0, supplied: 0 }
}

pub fn Separation.film(self, roller: Roller) -> read Film { @films[Int(roller)].value }

// Tops up the wet paint at a place to `coat` units. Paint only comes in by this and paint_tape.
pub fn Separation.paint(edit self, place: Place, coat: u32) {
  claim @sheet.cell(place).wet == max(coat, old @sheet.cell(place).wet)
  claim every other: Place {
    other == place or @sheet.cell(other) == (old self).sheet.cell(other)
  }

  claim only_adds_paint(old self, self) and identical(@on_tape, old @on_tape)

  // The drying time starts again, even if there was enough paint already.
  claim @sheet.cell(place).dries_at
    == if coat > 0 { @sheet.now + open_ticks } else { old @sheet.cell(place).dries_at }

  if coat == 0 { return }
  reused = min(coat, @sheet.cell(place).wet)
  @sheet.trade(place, reused, coat)
  @supplied += coat - reused
}

// Tops up the paint on the tape at a place to `coat` units.
pub fn Separation.paint_tape(edit self, place: Place, coat: u32) {
  claim @on_tape.at(place) == max(coat, old @on_tape.at(place))
  claim every other: Place {
    other == place or @on_tape.at(other) == (old @on_tape).at(other)
  }

  claim only_adds_paint(old self, self) and identical(@sheet, old @sheet)

  there = @on_tape.at(place)
  if coat <= there { return }
  @on_tape.set(place, coat)
  @supplied += coat - there
}

// The paint on a piece of tape goes to the rag with it.
pub fn Separation.peel(edit self, place: Place) {
  claim is_peeling(old self, self) and @on_tape.at(place) == 0
  claim every other: Place {
    other == place or @on_tape.at(other) == (old @on_tape).at(other)
  }

  @on_rag += @on_tape.at(place)
  @on_tape.set(place, 0)
}

// What the tape has lost, the rag has gained, and nothing else moves.
pub spec fn is_peeling(before: Separation, after: Separation) -> Bool {
  after.on_tape.total + after.on_rag == before.on_tape.total + before.on_rag
    and after.supplied == before.supplied
    and identical(after.sheet, before.sheet)
    and identical(after.films, before.films)
}

// Painting takes nothing away, and doesn't wet what has dried.
pub spec fn only_adds_paint(before: Separation, after: Separation) -> Bool {
  after.sheet.now == before.sheet.now
    and after.on_rag == before.on_rag
    and after.films == before.films
    and every place: Place {
      (was, now) = (before.sheet.cell(place), after.sheet.cell(place))
      now.dry == was.dry
        and now.wet >= was.wet
        and after.on_tape.at(place) >= before.on_tape.at(place)
    }
}

// Under tape, the paper is just as it was, down to its drying time. Paint on tape stays there, and
// only gets there where there's tape.
pub spec fn heeds(mask: Mask, before: Separation, after: Separation) -> Bool {
  every place: Place {
    if mask.covers(place) {
      after.sheet.cell(place) == before.sheet.cell(place)
        and after.on_tape.at(place) >= before.on_tape.at(place)
    } else {
      after.on_tape.at(place) == before.on_tape.at(place)
    }
  }
}

// Presses one row of a roller on the paper, and on any tape that's in the way.
pub fn Separation.roll(
  edit self,
  mask: Mask,
  roller: Roller,
  row: Int,
  contacts: [Contact],
  gives: Share,
) {
  claim is_roll(old self, self, roller, row, contacts) and heeds(mask, old self, self)
  claim every index, contact in contacts {
    if is_whole_and_alone(contacts, index) {
      is_pressed(old self, self, mask, roller, row, contact.lane, contact.place, gives)
    }
  }

  @films[Int(roller)].edit_value((edit film) => {
    gained = exchange(edit @sheet, edit @on_tape, edit film.rows[row], mask, contacts, gives)
    film.units += gained
  })
}

// Rolling only moves paint about, and only between the contacts and that one row.
pub spec fn is_roll(
  before: Separation,
  after: Separation,
  roller: Roller,
  row: Int,
  contacts: [Contact],
) -> Bool {
  (was, now) = (before.film(roller), after.film(roller))
  only_trades_wet_paint(before, after, roller)
    and every other, units in was.rows { other == row or now.rows.get(other) == units }
    and only_wet_paint_moved(before.sheet, after.sheet, contacts)
    and only_differ_at(contacts, before.on_tape, after.on_tape)
}

// What the roller and the tape have gained, the wet paint has lost, and all other paint is as it
// was.
pub spec fn only_trades_wet_paint(before: Separation, after: Separation, roller: Roller) -> Bool {
  after.supplied == before.supplied
    and after.on_rag == before.on_rag
    and after.sheet.now == before.sheet.now
    and after.sheet.wet() + after.film(roller).units + after.on_tape.total
      == before.sheet.wet() + before.film(roller).units + before.on_tape.total
    and every other in Roller.all { other == roller or after.film(other) == before.film(other) }
    and every place: Place { after.sheet.cell(place).dry == before.sheet.cell(place).dry }
}

// Dry paint stays where it is, and so does wet paint that the roller didn't touch.
spec fn only_wet_paint_moved(before: Sheet, after: Sheet, contacts: [Contact]) -> Bool {
  after.now == before.now and after.dry() == before.dry() and every place: Place {
    after.cell(place).dry == before.cell(place).dry
      and (after.cell(place) == before.cell(place) or contacts.any(it => it.place == place))
  }
}

spec fn only_differ_at(contacts: [Contact], before: Layer, after: Layer) -> Bool {
  every place: Place {
    after.at(place) == before.at(place) or contacts.any(it => it.place == place)
  }
}

// One point of a drum has traded with the whole of one cell, or given paint to the tape on it.
pub spec fn is_pressed(
  before: Separation,
  after: Separation,
  mask: Mask,
  roller: Roller,
  row: Int,
  lane: Int,
  place: Place,
  gives: Share,
) -> Bool {
  was = before.film(roller).rows.get(row) else return false
  now = after.film(roller).rows.get(row) else return false
  if mask.covers(place) {
    is_given(before.on_tape, after.on_tape, was, now, place, lane, gives)
  } else {
    is_exchanged(before.sheet, after.sheet, was, now, place, lane, gives)
  }
}

// Paint goes both ways at each contact with the paper, and only down at one with tape. This returns
// how many units the row gains by it.
fn exchange(
  edit sheet: Sheet,
  edit on_tape: Layer,
  edit row: List<u32>,
  mask: Mask,
  contacts: [Contact],
  gives: Share,
) -> Int {
  claim units_in(row) == old units_in(row) + result
  claim sheet.wet() + on_tape.total == old (sheet.wet() + on_tape.total) - result
  claim only_wet_paint_moved(old sheet, sheet, contacts)
  claim only_differ_at(contacts, old on_tape, on_tape)
  claim row.size == old row.size
  claim every place: Place {
    if mask.covers(place) {
      sheet.cell(place) == (old sheet).cell(place) and on_tape.at(place) >= (old on_tape).at(place)
    } else {
      on_tape.at(place) == (old on_tape).at(place)
    }
  }

  claim every index, contact in contacts {
    if is_whole_and_alone(contacts, index) {
      if mask.covers(contact.place) {
        is_given(old on_tape, on_tape, old row, row, contact.place, contact.lane, gives)
      } else {
        is_exchanged(old sheet, sheet, old row, row, contact.place, contact.lane, gives)
      }
    }
  }

  // The whole row presses at once. If each lane saw what the last one had done, paint would creep
  // sideways along the drum.
  offers = contacts.map(
    contact => offer(sheet.cell(contact.place).wet, row[contact.lane], contact.share, gives)
  )
  var gained = 0
  for index, contact in contacts {
    invariant sheet.wet() + on_tape.total == old (sheet.wet() + on_tape.total) - gained
    invariant every at, other in contacts {
      if is_whole_and_alone(contacts, at) {
        if at >= index {
          sheet.cell(other.place) == (old sheet).cell(other.place)
            and on_tape.at(other.place) == (old on_tape).at(other.place)
            and row.get(other.lane) == (old row).get(other.lane)
        } else if mask.covers(other.place) {
          is_given(old on_tape, on_tape, old row, row, other.place, other.lane, gives)
        } else {
          is_exchanged(old sheet, sheet, old row, row, other.place, other.lane, gives)
        }
      }
    }

    // Most contacts are between a clean lane and bare paper.
    Offer { up, down } = offers[index]
    if up == 0 and down == 0 { continue }

    // Offers are rounded up, so several of them may be after the same last unit.
    is_covered = mask.covers(contact.place)
    lifted: u32 = if is_covered { 0 } else { min(up, sheet.cell(contact.place).wet) }
    laid = min(down, row[contact.lane])
    if is_covered {
      on_tape.set(contact.place, on_tape.at(contact.place) + laid)
    } else {
      sheet.trade(contact.place, lifted, laid)
    }

    row[contact.lane] = row[contact.lane] - laid + lifted
    gained += Int(lifted) - Int(laid)
  }

  gained
}

// This contact covers its cell, and no other has the same lane or the same cell.
spec fn is_whole_and_alone(contacts: [Contact], index: Int) -> Bool {
  contact = contacts.get(index) else return false
  contact.share == whole and every at, other in contacts {
    at == index or other.lane != contact.lane and other.place != contact.place
  }
}

// Half of a cell's wet paint has gone up to a lane, and `gives` of the lane's has come down.
spec fn is_exchanged(
  before: Sheet,
  after: Sheet,
  row_before: [u32],
  row_after: [u32],
  place: Place,
  lane: Int,
  gives: Share,
) -> Bool {
  carried = row_before.get(lane) else return false
  wet = before.cell(place).wet
  gained = wet.ceil_div(2) - (carried * gives).ceil_div(whole)
  after.cell(place).wet == wet - gained
    and lane < row_after.size
    and row_after[lane] == carried + gained
}

// `gives` of a lane's paint has come down on tape, as it would on bare paper, and none has gone up.
spec fn is_given(
  before: Layer,
  after: Layer,
  row_before: [u32],
  row_after: [u32],
  place: Place,
  lane: Int,
  gives: Share,
) -> Bool {
  carried = row_before.get(lane) else return false
  given = (carried * gives).ceil_div(whole)
  after.at(place) == before.at(place) + given
    and lane < row_after.size
    and row_after[lane] == carried - given
}

data Offer { up: u32, down: u32 }

fn offer(on_sheet: u32, on_roller: u32, covered: Share, gives: Share) -> Offer {
  Offer {
    up: portion(on_sheet, share_of_share(pickup, covered)),
    down: portion(on_roller, share_of_share(gives, covered)),
  }
}

// Folds the sheet, presses it and opens it again.
pub fn Separation.fold(edit self, mask: Mask, way: Fold) {
  claim is_fold(old self, self, mask, way)

  for y in 0..way.rows {
    invariant is_folded_up_to(old self, self, mask, way, 0, y)

    for x in 0..way.columns {
      invariant is_folded_up_to(old self, self, mask, way, x, y)

      place = Place { x, y }
      @press_together(mask, place, way.opposite(place))
    }
  }
}

pub spec fn is_fold(before: Separation, after: Separation, mask: Mask, way: Fold) -> Bool {
  is_same_off_sheet(before, after)
    and every place: Place { has_met(before, after, mask, place, way.opposite(place)) }
}

spec fn is_folded_up_to(
  before: Separation,
  after: Separation,
  mask: Mask,
  way: Fold,
  x: Int,
  y: Int,
) -> Bool {
  is_same_off_sheet(before, after) and every place: Place {
    if way.has_passed(place, x, y) {
      has_met(before, after, mask, place, way.opposite(place))
    } else {
      is_same_at(before, after, place)
    }
  }
}

spec fn is_same_off_sheet(before: Separation, after: Separation) -> Bool {
  after.supplied == before.supplied
    and after.on_rag == before.on_rag
    and after.sheet.now == before.sheet.now
    and identical(after.films, before.films)
}

spec fn is_same_at(before: Separation, after: Separation, place: Place) -> Bool {
  after.sheet.cell(place) == before.sheet.cell(place)
    and after.on_tape.at(place) == before.on_tape.at(place)
}

// What becomes of one cell when it meets another. Paper ends with half of the wet paint that the
// two had uncovered, and with the odd unit if it had more. Tape gains what bare paper would.
spec fn has_met(
  before: Separation,
  after: Separation,
  mask: Mask,
  place: Place,
  met: Place,
) -> Bool {
  (was, now) = (before.sheet.cell(place), after.sheet.cell(place))
  facing = if mask.covers(met) { 0 } else { before.sheet.cell(met).wet }
  if mask.covers(place) {
    return now == was and after.on_tape.at(place) == before.on_tape.at(place) + facing / 2
  }

  now.wet == (was.wet + facing + if was.wet > facing { 1 } else { 0 }) / 2
    and now.dry == was.dry
    and now.dries_at
      == (if now.wet > was.wet { before.sheet.now + open_ticks } else { was.dries_at })
    and after.on_tape.at(place) == before.on_tape.at(place)
}

// All that a cell holds, wet, dry or on its tape.
pub spec fn Separation.held_at(self, place: Place) -> Int {
  @sheet.cell(place).wet + @sheet.cell(place).dry + @on_tape.at(place)
}

// The cell that shows more wet paint gives half of the difference, so an odd unit stays where it
// is.
fn Separation.press_together(edit self, mask: Mask, a: Place, b: Place) {
  claim is_same_off_sheet(old self, self)
  claim has_met(old self, self, mask, a, b) and has_met(old self, self, mask, b, a)
  claim every other: Place {
    other == a or other == b or is_same_at(old self, self, other)
  }

  (at_a, at_b) = (@wet_showing(mask, a), @wet_showing(mask, b))
  if at_a == at_b { return }
  (from, to, units) = if at_a > at_b {
    (a, b, (at_a - at_b) / 2)
  } else {
    (b, a, (at_b - at_a) / 2)
  }

  @sheet.trade(from, units, 0)
  if mask.covers(to) {
    @on_tape.set(to, @on_tape.at(to) + units)
  } else {
    @sheet.trade(to, 0, units)
  }
}

// Tape meets a fold as bare paper would, whatever is on it or under it.
fn Separation.wet_showing(self, mask: Mask, place: Place) -> u32 {
  if mask.covers(place) { 0 } else { @sheet.cell(place).wet }
}

pub fn Separation.wipe(edit self, roller: Roller) {
  claim is_wipe(old self, self, roller)

  @on_rag += @film(roller).units
  @films[Int(roller)] = Frozen.of(Film.clean(roller))
}

// All that one roller carried goes to the rag, and nothing else moves.
pub spec fn is_wipe(before: Separation, after: Separation, roller: Roller) -> Bool {
  after.film(roller).units == 0
    and after.on_rag == before.on_rag + before.film(roller).units
    and after.supplied == before.supplied
    and after.sheet == before.sheet
    and identical(after.on_tape, before.on_tape)
    and every other in Roller.all { other == roller or after.film(other) == before.film(other) }
}

pub fn Separation.air(edit self, ticks: u8) {
  claim is_airing(old self, self, ticks)

  @sheet.air(ticks)
}

// The sheet's clock goes on, the paint whose time is up dries where it lies, and nothing moves.
pub spec fn is_airing(before: Separation, after: Separation, ticks: u8) -> Bool {
  after.sheet.now == before.sheet.now + ticks
    and after.supplied == before.supplied
    and after.on_rag == before.on_rag
    and after.films == before.films
    and identical(after.on_tape, before.on_tape)
    and every place: Place {
      has_aged(before.sheet.cell(place), after.sheet.cell(place), after.sheet.now)
    }
}
