// The two ways to fold the sheet, and which cells meet in each.
import ./sheet { Place }

// `columns` and `rows` measure the half that's folded over, from the top left corner.
pub table Fold  | label: Str           | columns: Int    | rows: Int {
  left_to_right | "Fold left to right" | sheet.width / 2 | sheet.height
  top_to_bottom | "Fold top to bottom" | sheet.width     | sheet.height / 2
}

// The cell that this one meets.
pub fn Fold.opposite(self, place: Place) -> Place {
  claim match self {
    :left_to_right => result.x + place.x == 1199 and result.y == place.y
    :top_to_bottom => result.y + place.y == 799 and result.x == place.x
  }

  match self {
    :left_to_right => Place { ..place, x: sheet.width - 1 - place.x }
    :top_to_bottom => Place { ..place, y: sheet.height - 1 - place.y }
  }
}

// Whether a fold has dealt with a cell by the time that it gets to column x of row y.
pub spec fn Fold.has_passed(self, place: Place, x: Int, y: Int) -> Bool {
  near = if place.x < @columns and place.y < @rows { place } else { @opposite(place) }
  near.y < y or near.y == y and near.x < x
}
