// The sheet, its tape and the rollers, in all four pigments.
import ./carriage { Carriage, Heading, Move, Spot, is_along_grid, is_straight_step }
import ./color { Color, Pigment }
import ./fold { Fold }
import ./nip
import ./roller { Pressure, Roller }
import ./separation {
  Separation, heeds, is_airing, is_fold, is_peeling, is_pressed, is_roll, is_wipe, only_adds_paint,
}
import ./share { Share, percent, portion }
import ./sheet { Place, open_ticks }
import ./tape { Area, Mask, TapeTool }

// A brush or a stamp leaves this many units in a cell that it covers.
pub const full_coat: u32 = 10_000

// Where all the paint is, in units.
pub data Ledger {
  wet: Int = 0,
  dry: Int = 0,
  on_rollers: Int = 0,
  on_tape: Int = 0,
  on_rag: Int = 0,
  supplied: Int = 0,
}

// There's a separation for each pigment, and a carriage for each roller.
pub type Press {
  pub readonly separations: List<Separation>,
  pub readonly carriages: List<Carriage>,
  pub readonly mask: Mask,
}
  claim @separations.size == Pigment.all.size and @carriages.size == Roller.all.size
  // The pigments all dry by the same clock.
  claim every pigment in @separations { pigment.sheet.now == @separations[0].sheet.now }
  // Paint only counts as on tape where there is tape.
  claim every pigment in @separations {
    every place: Place { @mask.covers(place) or pigment.on_tape.at(place) == 0 }
  }

pub fn Press.new() -> Press {
  parked = Carriage { middle: Spot { x: 0, y: 0 }, heading: Heading.at_angle(0.0), turn: 0 }
  Press {
    separations: List.filled(Pigment.all.size, Separation()),
    carriages: List.filled(Roller.all.size, parked),
    mask: Mask(),
  }
}

pub fn Press.carriage(self, roller: Roller) -> Carriage { @carriages[Int(roller)] }

pub fn Press.paint(edit self, place: Place, color: Color, coat: Share) {
  claim is_painting(old self, self)

  // Every pigment of a fresh mark is wet for the full time, whatever was there before.
  claim every pigment: Pigment {
    if coat > 0 and color.percent_of(pigment) > 0 { @is_fresh(place, pigment) }
  }

  for pigment in Pigment.all {
    @lay(place, pigment, portion(portion(full_coat, percent(color.percent_of(pigment))), coat))
  }
}

pub fn Press.lay(edit self, place: Place, pigment: Pigment, units: u32) {
  claim is_painting(old self, self)
  claim if units > 0 { @is_fresh(place, pigment) }
  claim every other: Pigment {
    other == pigment or identical(@separations[Int(other)], (old @separations)[Int(other)])
  }

  edit ink = @separations[Int(pigment)]
  if @mask.covers(place) { ink.paint_tape(place, units) } else { ink.paint(place, units) }
}

// Paint that has landed on tape is neither wet nor dry.
spec fn Press.is_fresh(self, place: Place, pigment: Pigment) -> Bool {
  if @mask.covers(place) { return @separations[Int(pigment)].on_tape.at(place) > 0 }
  paper = @separations[Int(pigment)].sheet
  paper.cell(place).wet > 0 and paper.cell(place).dries_at == paper.now + open_ticks
}

pub spec fn is_painting(before: Press, after: Press) -> Bool {
  after.carriages == before.carriages
    and heeds_tape(before, after)
    and every index, was in before.separations { only_adds_paint(was, after.separations[index]) }
}

// The tape is where it was, and has kept the paper under it from any change.
pub spec fn heeds_tape(before: Press, after: Press) -> Bool {
  identical(after.mask, before.mask)
    and every index, was in before.separations { heeds(before.mask, was, after.separations[index]) }
}

// Carries a roller through the air, so its drum doesn't turn.
pub fn Press.set_down(edit self, roller: Roller, middle: Spot, heading: Heading) {
  claim identical(@separations, old @separations) and identical(@mask, old @mask)

  @carriages[Int(roller)] = Carriage { ..@carriage(roller), middle, heading }
}

// Rolls one step.
pub fn Press.roll(edit self, roller: Roller, move: Move, pressure: Pressure) {
  spec start = (old self).carriage(roller)
  claim @carriage(roller) == start.after(move)
  claim if move.heading == start.heading { is_straight_step(start, @carriage(roller), move.way) }

  claim heeds_tape(old self, self)

  // Each pigment is traded between the row that's against the paper and the cells under it.
  claim every index, before in old @separations {
    (back, ahead) = in_order(start, @carriage(roller))
    under = nip.contacts(back, ahead, roller.lanes)
    is_roll(before, @separations[index], roller, back.row(roller.circumference), under)
  }

  // No cell changes unless the drum passes over it.
  claim every place: Place {
    is_unchanged_at(old self, self, place)
      or nip.is_under_drum(place, start, @carriage(roller), roller.lanes)
  }

  // Along the grid, each point of that row trades with the one cell that's right under it.
  claim if move.heading == start.heading and is_along_grid(start) {
    behind = if move.way == :forward { start } else { @carriage(roller) }
    is_pressed_squarely(old self, self, roller, behind, pressure.gives)
  }

  from = @carriage(roller)
  to = from.after(move)
  (rear, front) = in_order(from, to)
  row = rear.row(roller.circumference)
  contacts = nip.contacts(rear, front, roller.lanes)
  for edit pigment in @separations { pigment.roll(@mask, roller, row, contacts, pressure.gives) }
  @carriages[Int(roller)] = to
}

spec fn is_pressed_squarely(
  before: Press,
  after: Press,
  roller: Roller,
  at: Carriage,
  gives: Share,
) -> Bool {
  row = at.turn.floor_mod(roller.circumference)
  every lane in 0..roller.lanes {
    every place: Place {
      if nip.is_right_under(place, at, lane - roller.lanes / 2) {
        every index, was in before.separations {
          is_pressed(was, after.separations[index], before.mask, roller, row, lane, place, gives)
        }
      }
    }
  }
}

pub spec fn is_unchanged_at(before: Press, after: Press, place: Place) -> Bool {
  every index, was in before.separations {
    now = after.separations[index]
    now.sheet.cell(place) == was.sheet.cell(place)
      and now.on_tape.at(place) == was.on_tape.at(place)
  }
}

// A step backward covers the same paper, with the same row, as the step forward that undoes it.
fn in_order(a: Carriage, b: Carriage) -> (Carriage, Carriage) {
  if a.turn < b.turn { (a, b) } else { (b, a) }
}

// Lays tape on an area, or peels it off.
pub fn Press.retape(edit self, tool: TapeTool, area: Area) {
  claim is_retaping(old self, self, tool, area)

  for y in 0..sheet.height {
    invariant only_peels(old self, self)
    invariant every at: Place {
      @mask.covers(at)
        == if at.y < y { ends_covered(old self, tool, area, at) } else { (old @mask).covers(at) }
    }

    for x in 0..sheet.width {
      invariant only_peels(old self, self)
      invariant every at: Place {
        @mask.covers(at)
          == if at.y < y or at.y == y and at.x < x {
            ends_covered(old self, tool, area, at)
          } else {
            (old @mask).covers(at)
          }
      }

      place = Place { x, y }
      if not area.has(place, @units_at(place)) { continue }
      if tool == :tape { @cover(place) } else { @uncover(place) }
    }
  }
}

// Just the cells of the area are covered or uncovered.
pub spec fn is_retaping(before: Press, after: Press, tool: TapeTool, area: Area) -> Bool {
  only_peels(before, after) and every place: Place {
    after.mask.covers(place) == ends_covered(before, tool, area, place)
  }
}

spec fn ends_covered(before: Press, tool: TapeTool, area: Area, place: Place) -> Bool {
  if area.has(place, before.units_at(place)) { tool == :tape } else { before.mask.covers(place) }
}

// The paint on any tape that has come off is on the rag, and no other paint has moved.
spec fn only_peels(before: Press, after: Press) -> Bool {
  after.carriages == before.carriages and every index, was in before.separations {
    now = after.separations[index]
    is_peeling(was, now) and every place: Place {
      now.on_tape.at(place) == if after.mask.covers(place) { was.on_tape.at(place) } else { 0 }
    }
  }
}

pub fn Press.cover(edit self, place: Place) {
  claim every at: Place { @mask.covers(at) == (at == place or (old @mask).covers(at)) }
  claim identical(@separations, old @separations) and identical(@carriages, old @carriages)

  @mask.set(place, true)
}

fn Press.uncover(edit self, place: Place) {
  claim every at: Place { @mask.covers(at) == (at != place and (old @mask).covers(at)) }
  claim only_peels(old self, self)

  if not @mask.covers(place) { return }
  for edit pigment in @separations { pigment.peel(place) }
  @mask.set(place, false)
}

// All that the paper holds at a place, in every pigment, wet or dry.
pub fn Press.units_at(self, place: Place) -> Int {
  @separations.sum(pigment => pigment.sheet.cell(place).units())
}

pub fn Press.fold(edit self, pigment: Pigment, way: Fold) {
  claim identical(@carriages, old @carriages) and identical(@mask, old @mask)
  claim every index, before in old @separations {
    after = @separations[index]
    if index == Int(pigment) {
      is_fold(before, after, @mask, way)
    } else {
      identical(after, before)
    }
  }

  @separations[Int(pigment)].fold(@mask, way)
}

pub fn Press.wipe(edit self, roller: Roller) {
  claim every index, before in old @separations { is_wipe(before, @separations[index], roller) }
  claim @carriages == old @carriages and identical(@mask, old @mask)

  for edit pigment in @separations { pigment.wipe(roller) }
}

pub fn Press.air(edit self, ticks: u8) {
  claim every index, before in old @separations { is_airing(before, @separations[index], ticks) }
  claim if ticks >= open_ticks {
    every pigment in @separations { pigment.sheet.wet() == 0 }
  }

  claim @carriages == old @carriages and identical(@mask, old @mask)

  for edit pigment in @separations { pigment.air(ticks) }
}

pub fn Press.load_of(self, roller: Roller) -> Int {
  claim if result == 0 {
    every pigment in @separations { pigment.film(roller).units == 0 }
  }

  @separations.sum(pigment => pigment.film(roller).units)
}

// There's paint or tape on the paper.
pub fn Press.has_picture(self) -> Bool {
  figures = @ledger()
  figures.wet + figures.dry > 0 or not @mask.is_empty()
}

// Nothing would change if this were swapped for a new sheet.
pub fn Press.is_blank(self) -> Bool { @ledger().supplied == 0 and @mask.is_empty() }

// Every cell has as much of each pigment, whether it's wet or dry, and the same cells are covered.
// The paint on the rollers and on the tape doesn't count, since it isn't kept.
pub fn Press.has_same_picture(self, other: Press) -> Bool {
  claim result == is_same_picture(self, other)

  for index, pigment in @separations {
    if not pigment.sheet.has_same_picture(other.separations[index].sheet) { return false }
  }

  @mask.covers_same_cells(other.mask)
}

pub spec fn is_same_picture(a: Press, b: Press) -> Bool {
  a.mask.covers_same_cells(b.mask) and every index, pigment in a.separations {
    every place: Place {
      pigment.sheet.cell(place).units() == b.separations[index].sheet.cell(place).units()
    }
  }
}

// Each figure is counted by itself, and none is worked out from the others.
pub fn Press.ledger(self) -> Ledger {
  claim result.wet + result.dry + result.on_rollers + result.on_tape + result.on_rag
    == result.supplied
  claim result.wet == @separations.sum(pigment => pigment.sheet.wet())
  claim if result.wet == 0 {
    every pigment in @separations { pigment.sheet.wet() == 0 }
  }

  claim result.dry == @separations.sum(pigment => pigment.sheet.dry())
  claim result.on_tape == @separations.sum(pigment => pigment.on_tape.total)
  claim result.on_rag == @separations.sum(pigment => pigment.on_rag)
  claim result.supplied == @separations.sum(pigment => pigment.supplied)

  var ledger = Ledger {}
  for pigment in @separations {
    ledger = Ledger {
      wet: ledger.wet + pigment.sheet.wet(),
      dry: ledger.dry + pigment.sheet.dry(),
      on_rollers: ledger.on_rollers + pigment.films.sum(film => film.units),
      on_tape: ledger.on_tape + pigment.on_tape.total,
      on_rag: ledger.on_rag + pigment.on_rag,
      supplied: ledger.supplied + pigment.supplied,
    }
  }

  ledger
}
