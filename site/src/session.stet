// Runs the engine. Handlers leave commands here, and each frame carries them out and draws them.
import browser
import ./engine { Engine, Report }
import ./keeping
import ./picture/tiles { Look, Patch }
import ./rules/roller { Roller }
import ./rules/studio { Command }

pub var report = Report {}

// The first is true once anything has been drawn, and the second while the pictures are up to date.
pub var is_ready = false
var is_drawn = false

// A browser that resets its graphics gives each canvas back blank, in its own time. This goes up
// whenever the pictures have been drawn again for that, and whatever else draws has to follow it.
pub var resets = 0
var has_blank_canvas = false

// While this is on, dry paint is drawn faintly, so that the wet paint stands out.
pub var fades_dry_paint = false
var commands: List<Command> = []

// The loop leaves the whole sheet here when it's been asked for.
var wants_sheet = false
var whole: List<Patch> = []

// Each drum, unwrapped. The rack shows these flat, and the overlay wraps them round its roller.
var surfaces = Roller.all.map(roller => OffscreenCanvas(roller.circumference, roller.lanes))

pub fn surface_of(roller: Roller) -> OffscreenCanvas { @surfaces[Int(roller)] }

pub fn send(command: Command) {
  @commands.push(command)
  @is_drawn = false
}

pub fn fade_dry_paint(is_on: Bool) {
  @fades_dry_paint = is_on
  @is_drawn = false
}

// Draws the paper afresh from its paint, whatever has become of the canvases.
pub fn whole_sheet() -> List<Patch> {
  @wants_sheet = true
  @is_drawn = false
  await until not @wants_sheet
  replace(edit @whole, [])
}

fn note_reset() {
  @has_blank_canvas = true
  @is_drawn = false
}

pub fn run(sheet: HTMLCanvasElement, tape: HTMLCanvasElement) {
  document.on_contextrestored(_ => note_reset(), capture: true)
  for surface in @surfaces { surface.on_contextrestored(_ => note_reset()) }
  var running = await keeping.load()
  loop {
    latest = engine.perform(edit running, replace(edit @commands, []))
    is_reset = replace(edit @has_blank_canvas, false)
    if is_reset { @resets += 1 }
    changes =
      engine.changes(edit running, Look { fades_dry_paint: @fades_dry_paint, resets: @resets })
    patch_up(sheet, changes.sheet)
    patch_up(tape, changes.tape)
    for roller in Roller.all {
      if not @is_ready or is_reset or latest.drum(roller) != @report.drum(roller) {
        unwrap(running, roller)
      }
    }

    if latest.draft != @report.draft { keeping.save(engine.pack(running)) }
    if replace(edit @wants_sheet, false) { @whole = engine.whole_sheet(running) }
    @report = latest
    @is_ready = true
    @is_drawn = true

    // It draws at most once a frame, and rests while there's nothing to do.
    await next_turn()
    await until not @is_drawn
  }
}

// A hidden tab gets no frames, and may be closed without being shown again. So it doesn't wait.
fn next_turn() {
  if not Window.is_visible() { return }
  await race(() => _ = await Window.next_frame(), () => await Window.wait_for(["visibilitychange"]))
}

fn patch_up(canvas: HTMLCanvasElement, patches: [Patch]) {
  pen = canvas.get_context("2d") else return
  for patch in patches { pen.put_image_data(image_of(patch), patch.x, patch.y) }
}

fn unwrap(running: Engine, roller: Roller) {
  pen = surface_of(roller).get_context("2d") else return
  pen.put_image_data(image_of(engine.unwrapped(running, roller)), 0, 0)
}

pub fn image_of(patch: Patch) -> ImageData {
  ImageData(Uint8ClampedArray(patch.pixels), patch.width)
}
