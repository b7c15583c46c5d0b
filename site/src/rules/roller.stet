// The rollers in the rack, and how hard they can be pressed.
import ./share { Share, percent }

// Both sizes are in cells. A drum has a row for each cell of its circumference.
pub table Roller | label: Str | circumference: Size | lanes: Size {
  thimble        | "Thimble"  | 60                  | 50
  spool          | "Spool"    | 100                 | 84
  bottle         | "Bottle"   | 150                 | 130
  barrel         | "Barrel"   | 260                 | 210
}

// `gives` is how much of its paint a roller leaves each time round. A light touch gives little, so
// its copies are paler and there are more of them.
pub table Pressure | label: Str | gives: Share {
  light            | "Light"    | percent(8)
  firm             | "Firm"     | percent(18)
  heavy            | "Heavy"    | percent(40)
}

// How much of the wet paint under it a roller picks up.
pub const pickup: Share = percent(50)

// The smallest roller that can carry the whole of a square mark.
pub fn smallest_for(size: Int) -> Roller? {
  Roller.all.first_where(roller => size <= min(roller.lanes, roller.circumference))
}
