// Draws the engine's pictures: the sheet, its tape, and each drum unwrapped.
import browser
import ./engine { Drum, Engine }
import ./picture/tiles { Look, Patch }
import ./rules/roller { Roller }

pub var look = Look {}

// What the pictures were last drawn for.
data Drawn { look: Look, drums: List<Drum> }
var drawn: Drawn? = none

pub live needs_new_look = @drawn?.look != @look

// Each drum, unwrapped. The rack shows these flat, and the overlay wraps them round its roller.
var surfaces = Roller.all.map(roller => OffscreenCanvas(roller.circumference, roller.lanes))

// How many times each surface has been drawn. They're all drawn again after a reset, so a canvas
// that follows these comes back from one too.
pub var surface_revisions = List.filled(Roller.all.size, 0)

pub fn surface_of(roller: Roller) -> OffscreenCanvas { @surfaces[Int(roller)] }

pub fn fade_dry_paint(is_on: Bool) { @look.fades_dry_paint = is_on }

// A browser that resets its graphics gives each canvas back blank, in its own time.
pub fn watch_for_resets() {
  document.on_contextrestored(_ => count_reset(), capture: true)
  for surface in @surfaces { surface.on_contextrestored(_ => count_reset()) }
}

fn count_reset() { @look.resets += 1 }

// Draws only what has changed since the last call.
pub fn draw(edit running: Engine, drums: [Drum]) {
  changes = engine.changes(edit running, @look)
  patch_up(document.element("canvas#sheet"), changes.sheet)
  patch_up(document.element("canvas#tape"), changes.tape)
  for index, roller in Roller.all {
    is_up_to_date = @drawn is some(last)
      and last.drums[index] == drums[index]
      and last.look.resets == @look.resets
    if not is_up_to_date { unwrap(running, roller) }
  }

  @drawn = Drawn { look: @look, drums }
}

fn patch_up(canvas: HTMLCanvasElement, patches: [Patch]) {
  pen = canvas.get_context("2d") else return
  for patch in patches { pen.put_image_data(image_of(patch), patch.x, patch.y) }
}

fn unwrap(running: Engine, roller: Roller) {
  @surface_revisions[Int(roller)] += 1
  pen = surface_of(roller).get_context("2d") else return
  pen.put_image_data(image_of(engine.unwrapped(running, roller)), 0, 0)
}

pub fn image_of(patch: Patch) -> ImageData {
  ImageData(Uint8ClampedArray(patch.pixels), patch.width)
}
