// The paper, and all that one pigment has left on it, wet or dry.
import ./tile { Cell, Slot, Tile, has_aged }

// A cell is half a millimeter across.
pub const width = 1200
pub const height = 800

pub const tiles_across = width / tile.side
pub const tile_count = tiles_across * (height / tile.side)

// Paint stays wet for this many ticks of the sheet's clock after it's laid.
pub const open_ticks = 240

pub data Place { x: Int, y: Int } where 0 <= x < width and 0 <= y < height

// Gives none for a point that's off the paper.
pub fn place_at(x: Int, y: Int) -> Place? {
  if 0 <= x < width and 0 <= y < height { Place { x, y } } else { none }
}

pub fn place_in_tile(index: Int, slot: Slot) -> Place {
  require 0 <= index < tile_count
  claim result.tile_index() == index and result.slot() == slot

  Place {
    x: index % tiles_across * tile.side + slot % tile.side,
    y: index / tiles_across * tile.side + slot / tile.side,
  }
}

pub fn Place.tile_index(self) -> Int { @y / tile.side * tiles_across + @x / tile.side }
pub fn Place.slot(self) -> Slot { @y % tile.side * tile.side + @x % tile.side }

pub type Sheet { pub readonly tiles: List<Frozen<Tile>>, pub readonly now: u32 }
  claim @tiles.size == tile_count
  // No paint counts as wet after its time is up, and none stays wet for longer than it should.
  claim every part in @tiles {
    every cell in part.cells { cell.wet == 0 or @now < cell.dries_at <= @now + open_ticks }
  }

pub fn Sheet.blank() -> Sheet {
  claim result.wet() == 0 and result.dry() == 0

  Sheet { tiles: List.filled(tile_count, Frozen.of(Tile.blank())), now: 0 }
}

pub fn Sheet.cell(self, place: Place) -> Cell { @tiles[place.tile_index()].cells[place.slot()] }

pub fn Sheet.wet(self) -> Int {
  claim result >= 0

  @tiles.sum(part => part.wet)
}

pub fn Sheet.dry(self) -> Int { @tiles.sum(part => part.dry) }

pub fn Sheet.has_same_picture(self, other: Sheet) -> Bool {
  claim result == every place: Place { @cell(place).units() == other.cell(place).units() }

  for index, part in @tiles {
    if not part.has_same_picture(other.tiles[index]) {
      // Each slot of a tile is a place on the sheet.
      prove any slot in 0..tile.area {
        @cell(place_in_tile(index, slot)).units() != other.cell(place_in_tile(index, slot)).units()
      }

      return false
    }
  }

  true
}

// Takes some wet paint from a place and leaves some there. Paint that's left stirs up the wet paint
// that it lands in, so all of that starts drying afresh.
pub fn Sheet.trade(edit self, place: Place, taken: u32, left: u32) {
  proved require taken <= @cell(place).wet
  claim @cell(place).wet == old @cell(place).wet - taken + left
  claim @cell(place).dry == old @cell(place).dry
  claim @cell(place).dries_at
    == if left > 0 { @now + open_ticks } else { old @cell(place).dries_at }
  claim every other: Place { other == place or @cell(other) == (old self).cell(other) }
  claim @wet() == old @wet() - taken + left
  claim @dry() == old @dry() and @now == old @now

  // A tile that isn't written to stays shared.
  if taken == 0 and left == 0 { return }
  var cell = @cell(place)
  cell.wet = cell.wet - taken + left
  if left > 0 { cell.dries_at = @now + open_ticks }
  @tiles[place.tile_index()].edit_value((edit part) => part.set(place.slot(), cell))
}

// Lets time pass, in which the paint whose time is up dries where it lies.
pub fn Sheet.air(edit self, ticks: u8) {
  claim @now == old @now + ticks
  claim every place: Place { has_aged((old self).cell(place), @cell(place), @now) }
  claim @wet() + @dry() == old (@wet() + @dry())
  claim if ticks >= open_ticks { @wet() == 0 }

  now = @now + ticks
  for index in 0..tile_count {
    invariant @tiles.sum(part => part.wet) + @tiles.sum(part => part.dry) == old (@wet() + @dry())
    invariant @tiles.size == tile_count
    invariant every later in index..tile_count { identical(@tiles[later], (old @tiles)[later]) }
    invariant every done in 0..index {
      every slot in 0..tile.area {
        has_aged((old @tiles)[done].cells[slot], @tiles[done].cells[slot], now)
      }
    }

    if @tiles[index].has_paint_due(now) {
      @tiles[index].edit_value((edit part) => part.dry_until(now))
    }
  }

  @now = now
}
