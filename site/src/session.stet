// Runs the engine. Handlers leave commands here, and each frame carries them out and draws them.
import browser
import ./engine
import ./picture/sheet_picture { Patch }
import ./rules/studio { Command }

var commands: List<Command> = []

pub fn send(command: Command) { @commands.push(command) }

pub fn run(canvas: HTMLCanvasElement) {
  pen = canvas.get_context("2d") else return
  var running = engine.start()
  loop {
    if not @commands.is_empty() { engine.perform(edit running, replace(edit @commands, [])) }
    for patch in engine.sheet_changes(edit running) { put(pen, patch) }
    _ = await Window.next_frame()
  }
}

fn put(pen: CanvasRenderingContext2D, patch: Patch) {
  pen.put_image_data(ImageData(Uint8ClampedArray(patch.pixels), patch.width), patch.x, patch.y)
}
