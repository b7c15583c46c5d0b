import ../rules/brush { Brush }
import ../rules/point { Point }
import ../rules/run { Setup }
import ../rules/studio { Command, Studio }

fn dab(x: F64, y: F64) -> Command {
  :begin(:brush(Brush { color: :marigold, radius: 3.0 }), Point { x, y })
}

test "drawing only the tiles that changed gives the same picture as drawing them afresh" {
  set_time_limit(120s)
  thimble = Setup { roller: :thimble, guide: :freehand, pressure: :heavy }

  // The dabs are where four tiles meet. The third frame changes a tile as often as the undone one.
  frames: List<List<Command>> = [
    [dab(43.0, 36.0), dab(36.0, 43.0), dab(43.0, 43.0)],
    [dab(36.0, 36.0)],
    [:undo, dab(20.0, 20.0)],
    [:air(100), :begin(:roller(thimble), Point { x: 10.0, y: 30.0 })],
    [:drag(Point { x: 150.0, y: 60.0 })],
    [:air(140)],
    [:dry_all],
    [:new_sheet],
    [:undo],
  ]
  var bench = Studio(), picture = SheetPicture(), canvas = Map<(Int, Int), Patch>()
  for frame, commands in frames {
    for command in commands { bench.perform(command) }
    for patch in picture.changes(bench.press, Look { edition: bench.edition }) {
      canvas[(patch.x, patch.y)] = patch
    }

    for row in 0..3 {
      for column in 0..4 {
        fresh = picture.patch(bench.press, row * tiles_across + column)
        if canvas.get((fresh.x, fresh.y)) != fresh {
          panic("tile {column}, {row} is stale in frame {frame}")
        }
      }
    }

    expect picture.changes(bench.press, Look { edition: bench.edition }).is_empty()
  }
}
