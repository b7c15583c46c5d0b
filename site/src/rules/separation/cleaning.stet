// The two ways that paint gets to the rag.
part of separation

pub fn Separation.wipe(edit self, roller: Roller) {
  claim is_wipe(old self, self, roller)

  @on_rag += @film(roller).units
  @films[Int(roller)] = Frozen.of(Film.clean(roller))
}

// All that one roller carried goes to the rag, and nothing else moves.
pub spec fn is_wipe(before: Separation, after: Separation, roller: Roller) -> Bool {
  after.film(roller).units == 0
    and after.on_rag == before.on_rag + before.film(roller).units
    and after.supplied == before.supplied
    and after.sheet == before.sheet
    and identical(after.on_tape, before.on_tape)
    and every other in Roller.all { other == roller or after.film(other) == before.film(other) }
}

// The paint on a piece of tape goes to the rag with it.
pub fn Separation.peel(edit self, place: Place) {
  claim is_peeling(old self, self) and @on_tape.at(place) == 0
  claim every other: Place {
    other == place or @on_tape.at(other) == (old @on_tape).at(other)
  }

  @on_rag += @on_tape.at(place)
  @on_tape.set(place, 0)
}

// What the tape has lost, the rag has gained, and nothing else moves.
pub spec fn is_peeling(before: Separation, after: Separation) -> Bool {
  after.on_tape.total + after.on_rag == before.on_tape.total + before.on_rag
    and after.supplied == before.supplied
    and identical(after.sheet, before.sheet)
    and identical(after.films, before.films)
}
