// Runs the engine. Handlers leave commands here, and each frame carries them out.
import ./download
import ./engine { Engine, Report }
import ./keeping
import ./rules/studio { Command }
import ./screen

var commands: List<Command> = []

pub var report = Report {}

// This is true from the first frame, when the kept sheet has been opened and drawn.
pub var is_ready = false

live has_work = not @commands.is_empty() or screen.needs_new_look or download.is_wanted

pub fn send(command: Command) { @commands.push(command) }

// A var can't hold the engine, so this loop does, and lends it to whatever needs it. It goes round
// at most once a frame, and rests while there's nothing to do.
pub fn run() {
  screen.watch_for_resets()
  var running = await keeping.load()
  loop {
    catch_up(edit running)
    await next_turn()
    await until @has_work
  }
}

fn catch_up(edit running: Engine) {
  latest = engine.perform(edit running, replace(edit @commands, []))
  screen.draw(edit running, latest.drums)
  if latest.draft != @report.draft { keeping.save(engine.pack(running)) }
  download.give_if_wanted(running)
  @report = latest
  @is_ready = true
}

// A hidden tab gets no frames, and may be closed without being shown again. So it doesn't wait.
fn next_turn() {
  if not Window.is_visible() { return }
  await race(() => _ = await Window.next_frame(), () => await Window.wait_for(["visibilitychange"]))
}
