// Runs the engine. Handlers leave commands here, and each frame carries them out and draws them.
import browser
import ./engine { Engine, Report }
import ./picture/sheet_picture { Patch }
import ./rules/roller { Roller }
import ./rules/studio { Command }

pub var report = Report {}
pub var is_ready = false

// While this is on, dry paint is drawn faintly, so that the wet paint stands out.
pub var fades_dry_paint = false
var commands: List<Command> = []

// Each drum, unwrapped. The rack shows these flat, and the overlay wraps them round its roller.
var surfaces = Roller.all.map(roller => OffscreenCanvas(roller.circumference, roller.lanes))

pub fn surface_of(roller: Roller) -> OffscreenCanvas { @surfaces[Int(roller)] }

pub fn send(command: Command) { @commands.push(command) }

pub fn fade_dry_paint(is_on: Bool) { @fades_dry_paint = is_on }

pub fn run(canvas: HTMLCanvasElement) {
  pen = canvas.get_context("2d") else return
  var running = engine.start()
  loop {
    latest = engine.perform(edit running, replace(edit @commands, []))
    was_fading = @fades_dry_paint
    for patch in engine.sheet_changes(edit running, was_fading) {
      pen.put_image_data(image_of(patch), patch.x, patch.y)
    }

    for roller in Roller.all {
      if not @is_ready or latest.drum(roller) != @report.drum(roller) { unwrap(running, roller) }
    }

    @report = latest
    @is_ready = true
    await until not @commands.is_empty() or @fades_dry_paint != was_fading
    _ = await Window.next_frame()
  }
}

fn unwrap(running: Engine, roller: Roller) {
  pen = surface_of(roller).get_context("2d") else return
  pen.put_image_data(image_of(engine.unwrapped(running, roller)), 0, 0)
}

fn image_of(patch: Patch) -> ImageData { ImageData(Uint8ClampedArray(patch.pixels), patch.width) }
