// How time passes.
part of separation

pub fn Separation.air(edit self, ticks: u8) {
  claim is_airing(old self, self, ticks)

  @sheet.air(ticks)
}

// The sheet's clock goes on, the paint whose time is up dries where it lies, and nothing moves.
pub spec fn is_airing(before: Separation, after: Separation, ticks: u8) -> Bool {
  after.sheet.now == before.sheet.now + ticks
    and after.supplied == before.supplied
    and after.on_rag == before.on_rag
    and after.films == before.films
    and identical(after.on_tape, before.on_tape)
    and every place: Place {
      has_aged(before.sheet.cell(place), after.sheet.cell(place), after.sheet.now)
    }
}
