import ../rules/shorthand { at, brush_down }
import ../rules/studio { Command, Studio }
import ../rules/tape { Rectangle }

test "drawing only the tape that changed gives the same picture as drawing it afresh" {
  set_time_limit(120s)
  corner = Rectangle { left: 10, top: 10, right: 50, bottom: 30 }

  // The third frame changes a tile as often as the undone one.
  frames: List<List<Command>> = [
    [:retape(:tape, :within(corner))],
    [brush_down(at(20.0, 20.0), 3.0, color: :marigold)],
    [:undo, brush_down(at(30.0, 20.0), 3.0, color: :marigold)],
    [:retape(:tape, :margin), brush_down(at(40.0, 40.0), 3.0, color: :marigold)],
    [:retape(:peel, :within(corner))],
    [:new_sheet],
    [:undo],
    [:retape(:peel, :everywhere)],
  ]
  var bench = Studio(), picture = TapePicture(), canvas = Map<(Int, Int), List<u8>>()
  for frame, commands in frames {
    for command in commands { bench.perform(command) }
    for changed in picture.changes(bench.press, bench.edition, Look {}) {
      canvas[(changed.x, changed.y)] = changed.pixels
    }

    for index in [0, 1, 2, sheet.tiles_across, sheet.tiles_across + 1] {
      fresh = patch(bench.press, index, Look {})
      shown = canvas.get_or_insert((fresh.x, fresh.y), List.filled(4 * tile.area, u8(0)))
      if shown != fresh.pixels { panic("tile {index} is stale in frame {frame}") }
    }

    expect picture.changes(bench.press, bench.edition, Look {}).is_empty()
  }
}

test "a sheet with no tape has none to draw, even after an undo" {
  var picture = TapePicture()
  for edition in 0..2 { expect picture.changes(Press(), edition, Look {}).is_empty() }
}
