// How fresh paint comes in, from a brush or a stamp.
part of separation

// Tops up the wet paint at a place to `coat` units. Paint only comes in by this and paint_tape.
pub fn Separation.paint(edit self, place: Place, coat: u32) {
  claim @sheet.cell(place).wet == max(coat, old @sheet.cell(place).wet)
  claim every other: Place {
    other == place or @sheet.cell(other) == (old self).sheet.cell(other)
  }

  claim only_adds_paint(old self, self) and identical(@on_tape, old @on_tape)

  // The drying time starts again, even if there was enough paint already.
  claim @sheet.cell(place).dries_at
    == if coat > 0 { @sheet.now + open_ticks } else { old @sheet.cell(place).dries_at }

  if coat == 0 { return }
  reused = min(coat, @sheet.cell(place).wet)
  @sheet.trade(place, reused, coat)
  @supplied += coat - reused
}

// Tops up the paint on the tape at a place to `coat` units.
pub fn Separation.paint_tape(edit self, place: Place, coat: u32) {
  claim @on_tape.at(place) == max(coat, old @on_tape.at(place))
  claim every other: Place {
    other == place or @on_tape.at(other) == (old @on_tape).at(other)
  }

  claim only_adds_paint(old self, self) and identical(@sheet, old @sheet)

  there = @on_tape.at(place)
  if coat <= there { return }
  @on_tape.set(place, coat)
  @supplied += coat - there
}

// Painting takes nothing away, and doesn't wet what has dried.
pub spec fn only_adds_paint(before: Separation, after: Separation) -> Bool {
  after.sheet.now == before.sheet.now
    and after.on_rag == before.on_rag
    and after.films == before.films
    and every place: Place {
      (was, now) = (before.sheet.cell(place), after.sheet.cell(place))
      now.dry == was.dry
        and now.wet >= was.wet
        and after.on_tape.at(place) >= before.on_tape.at(place)
    }
}
