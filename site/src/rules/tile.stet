// A sheet is kept in small square tiles. Blank paper is then one tile that's used many times, and
// the versions that Undo keeps share every tile that a gesture didn't reach.

pub const side = 40
pub const area = side * side

// A cell's position in its tile, row by row.
pub type Slot = Int where 0 <= it < area

// The paint at one point of the paper. The wet part sets when the sheet's clock reaches `dries_at`.
pub data Cell { wet: u32 = 0, dry: u32 = 0, dries_at: u32 = 0 }

pub fn Cell.units(self) -> Int { Int(@wet) + @dry }

// What a cell holds once the clock has reached `now`.
pub fn Cell.at_time(self, now: u32) -> Cell {
  claim result.wet + result.dry == @wet + @dry
  claim result.wet == if now < @dries_at { @wet } else { 0 }

  if now < @dries_at { self } else { Cell { ..self, wet: 0, dry: @dry + @wet } }
}

// Paint whose time is up by `now` has all dried where it lay, and other paint is as it was.
pub spec fn has_aged(before: Cell, after: Cell, now: u32) -> Bool {
  dried = if before.dries_at <= now { before.wet } else { 0 }
  after.wet == before.wet - dried
    and after.dry == before.dry + dried
    and after.dries_at == before.dries_at
}

pub type Tile {
  pub readonly cells: List<Cell>,
  pub readonly wet: Int,
  pub readonly dry: Int,
  // This goes up at each change, which tells the picture what to draw again.
  pub readonly revision: Int,
}
  claim @cells.size == area
  claim @wet == @cells.sum(cell => Int(cell.wet))
  claim @dry == @cells.sum(cell => Int(cell.dry))

pub fn Tile.blank() -> Tile {
  Tile { cells: List.filled(area, Cell {}), wet: 0, dry: 0, revision: 0 }
}

pub fn Tile.set(edit self, slot: Slot, cell: Cell) {
  @wet += Int(cell.wet) - Int(@cells[slot].wet)
  @dry += Int(cell.dry) - Int(@cells[slot].dry)
  @cells[slot] = cell
  @revision += 1
}

pub fn Tile.has_same_picture(self, other: Tile) -> Bool {
  claim result == every slot in 0..area { @cells[slot].units() == other.cells[slot].units() }

  // Most tiles are blank in most pigments.
  if @wet + @dry == 0 and other.wet + other.dry == 0 { return true }
  for slot in 0..area {
    if @cells[slot].units() != other.cells[slot].units() { return false }
  }

  true
}

pub fn Tile.has_paint_due(self, now: u32) -> Bool {
  claim result == any cell in @cells { cell.wet > 0 and cell.dries_at <= now }

  @wet > 0 and @cells.any(cell => cell.wet > 0 and cell.dries_at <= now)
}

pub fn Tile.dry_until(edit self, now: u32) {
  claim every slot in 0..area { has_aged((old @cells)[slot], @cells[slot], now) }
  claim @wet + @dry == old (@wet + @dry)

  for slot in 0..area { @set(slot, @cells[slot].at_time(now)) }
}
