// A number for each cell of the sheet. It's kept in tiles as the paper is, so the versions that
// Undo keeps share what they have in common.
import ./sheet { Place, place_in_tile, tile_count }
import ./tile { Slot }

pub type LayerTile {
  pub readonly cells: List<u32>,
  pub readonly total: Int,
  // This goes up at each change.
  pub readonly revision: Int,
}
  claim @cells.size == tile.area
  claim @total == @cells.sum(number => Int(number))

fn LayerTile.set(edit self, slot: Slot, number: u32) {
  @total += Int(number) - Int(@cells[slot])
  @cells[slot] = number
  @revision += 1
}

pub type Layer { pub readonly tiles: List<Frozen<LayerTile>>, pub readonly total: Int }
  claim @tiles.size == tile_count
  claim @total == @tiles.sum(part => part.total)

pub fn Layer.blank() -> Layer {
  claim result.total == 0 and every place: Place { result.at(place) == 0 }

  zeros = LayerTile { cells: List.filled(tile.area, u32(0)), total: 0, revision: 0 }
  Layer { tiles: List.filled(tile_count, Frozen.of(zeros)), total: 0 }
}

pub fn Layer.at(self, place: Place) -> u32 { @tiles[place.tile_index()].cells[place.slot()] }

pub fn Layer.revisions(self) -> List<Int> { @tiles.map(part => part.revision) }

pub fn Layer.set(edit self, place: Place, number: u32) {
  claim @at(place) == number
  claim every other: Place { other == place or @at(other) == (old self).at(other) }
  claim @total == old @total - old @at(place) + number

  // A tile that isn't written to stays shared.
  there = @at(place)
  if there == number { return }
  @total += Int(number) - Int(there)
  @tiles[place.tile_index()].edit_value((edit part) => part.set(place.slot(), number))
}

pub fn Layer.has_same_numbers(self, other: Layer) -> Bool {
  claim result == every place: Place { @at(place) == other.at(place) }

  for index, part in @tiles {
    invariant every done in 0..index {
      every slot in 0..tile.area { @tiles[done].cells[slot] == other.tiles[done].cells[slot] }
    }

    // Most tiles are blank.
    if part.total == 0 and other.tiles[index].total == 0 { continue }
    for slot in 0..tile.area {
      if part.cells[slot] != other.tiles[index].cells[slot] {
        prove @at(place_in_tile(index, slot)) != other.at(place_in_tile(index, slot))
        return false
      }
    }
  }

  true
}
