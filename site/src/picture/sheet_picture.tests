import ../rules/color { Color }
import ../rules/run { Setup }
import ../rules/share { percent }
import ../rules/sheet { open_ticks }
import ../rules/shorthand { at, brush_down }
import ../rules/studio { Command, Studio }
import ./shading { swatch }

test "drawing only the tiles that changed gives the same picture as drawing them afresh" {
  set_time_limit(120s)
  thimble = Setup { roller: :thimble, guide: :freehand, pressure: :heavy }

  // The dabs are where four tiles meet. The third frame changes a tile as often as the undone one.
  frames: List<List<Command>> = [
    [
      brush_down(at(43.0, 36.0), 3.0, color: :marigold),
      brush_down(at(36.0, 43.0), 3.0, color: :marigold),
      brush_down(at(43.0, 43.0), 3.0, color: :marigold),
    ],
    [brush_down(at(36.0, 36.0), 3.0, color: :marigold)],
    [:undo, brush_down(at(20.0, 20.0), 3.0, color: :marigold)],
    [:air(100), :begin(:roller(thimble), at(10.0, 30.0))],
    [:drag(at(150.0, 60.0))],
    [:air(140)],
    [:dry_all],
    [:new_sheet],
    [:undo],
  ]
  var bench = Studio(), picture = SheetPicture(), canvas = Map<(Int, Int), Patch>()
  for frame, commands in frames {
    for command in commands { bench.perform(command) }
    for patch in picture.changes(bench.press, bench.edition, Look {}) {
      canvas[(patch.x, patch.y)] = patch
    }

    for row in 0..3 {
      for column in 0..4 {
        fresh = picture.patch(bench.press, row * tiles_across + column, Look {})
        if canvas.get((fresh.x, fresh.y)) != fresh {
          panic("tile {column}, {row} is stale in frame {frame}")
        }
      }
    }

    expect picture.changes(bench.press, bench.edition, Look {}).is_empty()
  }
}

// The grain repeats every 256 cells. No glint reaches further than 4 cells into an even coat.
const grain_side = 256
const glint_reach = 4

// The red, green and blue of every cell of the grain, one after another.
fn levels(picture: SheetPicture, press: Press) -> List<u8> {
  var found = List<u8>()
  for y in glint_reach..glint_reach + grain_side {
    for x in glint_reach..glint_reach + grain_side {
      found.extend(picture.shade(press, Place { x, y }, Look {}).bytes()[..3])
    }
  }

  found
}

fn is_nowhere_lighter(now: [u8], before: [u8]) -> Bool {
  for index, level in now {
    if level > before[index] { return false }
  }

  true
}

// Each level has gone most of the way from the paper's to the color's.
fn is_covered(now: [u8], color: Color) -> Bool {
  (bare, solid) = (paper.bytes(), swatch(color).bytes())
  for index, level in now {
    if F64(level) > 0.7 * F64(solid[index % 3]) + 0.3 * F64(bare[index % 3]) + 4.0 { return false }
  }

  true
}

test "in every cell of the grain and every color, more paint is never lighter, and a coat covers" {
  set_time_limit(120s)
  color = Color.all[each(0..Color.all.size)]
  var press = Press(), picture = SheetPicture()
  var when_dry = levels(picture, press), when_wet = copy when_dry
  for thickness in [1, 4, 20, 100, 100, 100, 100] {
    for y in 0..glint_reach + grain_side {
      for x in 0..glint_reach + grain_side {
        press.paint(Place { x, y }, color, percent(thickness))
      }
    }

    wet = levels(picture, press)
    press.air(open_ticks)
    dry = levels(picture, press)
    expect is_nowhere_lighter(dry, when_dry)
    expect is_nowhere_lighter(wet, when_dry) and is_nowhere_lighter(wet, when_wet)
    if thickness == 100 { expect is_covered(wet, color) and is_covered(dry, color) }
    (when_wet, when_dry) = (wet, dry)
  }
}

test "the grain shows through thin paint, and one full coat covers its lowest cell" {
  var press = Press(), picture = SheetPicture()
  (pit, ridge) = (Place { x: 192, y: 86 }, Place { x: 194, y: 86 })
  for place in [pit, ridge] { press.paint(place, :soot, percent(10)) }
  expect picture.shade(press, pit, Look {}).r > 0.8 and picture.shade(press, ridge, Look {}).r < 0.3
  press.paint(pit, :soot, percent(100))
  press.air(open_ticks)
  expect picture.shade(press, pit, Look {}).r < 0.3
}
