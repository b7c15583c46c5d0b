// Runs the engine. Handlers leave commands here, and each frame carries them out and draws them.
import browser
import ./engine { Report }
import ./picture/sheet_picture { Patch }
import ./rules/studio { Command }

pub var report = Report {}
var commands: List<Command> = []

pub fn send(command: Command) { @commands.push(command) }

pub fn run(canvas: HTMLCanvasElement) {
  pen = canvas.get_context("2d") else return
  var running = engine.start()
  loop {
    @report = engine.perform(edit running, replace(edit @commands, []))
    for patch in engine.sheet_changes(edit running) { put(pen, patch) }
    loop {
      _ = await Window.next_frame()
      if not @commands.is_empty() { break }
    }
  }
}

fn put(pen: CanvasRenderingContext2D, patch: Patch) {
  pen.put_image_data(ImageData(Uint8ClampedArray(patch.pixels), patch.width), patch.x, patch.y)
}
