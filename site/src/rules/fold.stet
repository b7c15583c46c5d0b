// The two ways to fold the sheet, and which cells meet in each.
import ./sheet { Place }

// `columns` and `rows` measure the half that's folded over, from the top left corner.
pub table Fold  | label: Str           | columns: Int    | rows: Int {
  left_to_right | "Fold left to right" | sheet.width / 2 | sheet.height
  top_to_bottom | "Fold top to bottom" | sheet.width     | sheet.height / 2
}

// The cell that this one meets.
pub fn Fold.opposite(self, place: Place) -> Place {
  match self {
    :left_to_right => Place { ..place, x: sheet.width - 1 - place.x }
    :top_to_bottom => Place { ..place, y: sheet.height - 1 - place.y }
  }
}

expect Fold.left_to_right.opposite(Place { x: 1, y: 5 }) == Place { x: 1198, y: 5 }
expect Fold.top_to_bottom.opposite(Place { x: 5, y: 799 }) == Place { x: 5, y: 0 }
