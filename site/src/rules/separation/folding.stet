// How a fold shares wet paint between the cells that meet.
part of separation

// Folds the sheet, presses it and opens it again.
pub fn Separation.fold(edit self, mask: Mask, way: Fold) {
  claim is_fold(old self, self, mask, way)

  for y in 0..way.rows {
    invariant is_folded_up_to(old self, self, mask, way, 0, y)

    for x in 0..way.columns {
      invariant is_folded_up_to(old self, self, mask, way, x, y)

      place = Place { x, y }
      @press_together(mask, place, way.opposite(place))
    }
  }
}

pub spec fn is_fold(before: Separation, after: Separation, mask: Mask, way: Fold) -> Bool {
  is_same_off_sheet(before, after)
    and every place: Place { has_met(before, after, mask, place, way.opposite(place)) }
}

// What becomes of one cell when it meets another. Paper ends with half of the wet paint that the
// two had uncovered, and with the odd unit if it had more. Tape gains what bare paper would.
spec fn has_met(
  before: Separation,
  after: Separation,
  mask: Mask,
  place: Place,
  met: Place,
) -> Bool {
  (was, now) = (before.sheet.cell(place), after.sheet.cell(place))
  facing = if mask.covers(met) { 0 } else { before.sheet.cell(met).wet }
  if mask.covers(place) {
    return now == was and after.on_tape.at(place) == before.on_tape.at(place) + facing / 2
  }

  now.wet == (was.wet + facing + if was.wet > facing { 1 } else { 0 }) / 2
    and now.dry == was.dry
    and now.dries_at
      == (if now.wet > was.wet { before.sheet.now + open_ticks } else { was.dries_at })
    and after.on_tape.at(place) == before.on_tape.at(place)
}

spec fn is_folded_up_to(
  before: Separation,
  after: Separation,
  mask: Mask,
  way: Fold,
  x: Int,
  y: Int,
) -> Bool {
  is_same_off_sheet(before, after) and every place: Place {
    if way.has_passed(place, x, y) {
      has_met(before, after, mask, place, way.opposite(place))
    } else {
      is_same_at(before, after, place)
    }
  }
}

spec fn is_same_off_sheet(before: Separation, after: Separation) -> Bool {
  after.supplied == before.supplied
    and after.on_rag == before.on_rag
    and after.sheet.now == before.sheet.now
    and identical(after.films, before.films)
}

spec fn is_same_at(before: Separation, after: Separation, place: Place) -> Bool {
  after.sheet.cell(place) == before.sheet.cell(place)
    and after.on_tape.at(place) == before.on_tape.at(place)
}

// All that a cell holds, wet, dry or on its tape.
pub spec fn Separation.held_at(self, place: Place) -> Int {
  @sheet.cell(place).wet + @sheet.cell(place).dry + @on_tape.at(place)
}

// The cell that shows more wet paint gives half of the difference, so an odd unit stays where it
// is.
fn Separation.press_together(edit self, mask: Mask, a: Place, b: Place) {
  claim is_same_off_sheet(old self, self)
  claim has_met(old self, self, mask, a, b) and has_met(old self, self, mask, b, a)
  claim every other: Place {
    other == a or other == b or is_same_at(old self, self, other)
  }

  (at_a, at_b) = (@wet_showing(mask, a), @wet_showing(mask, b))
  if at_a == at_b { return }
  (from, to, units) = if at_a > at_b {
    (a, b, (at_a - at_b) / 2)
  } else {
    (b, a, (at_b - at_a) / 2)
  }

  @sheet.trade(from, units, 0)
  if mask.covers(to) {
    @on_tape.set(to, @on_tape.at(to) + units)
  } else {
    @sheet.trade(to, 0, units)
  }
}

// Tape meets a fold as bare paper would, whatever is on it or under it.
fn Separation.wet_showing(self, mask: Mask, place: Place) -> u32 {
  if mask.covers(place) { 0 } else { @sheet.cell(place).wet }
}
