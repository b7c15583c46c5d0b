// Plays an example on the sheet, until it ends or the person takes over.
import ./choices
import ./examples { Example, Step, stride }
import ./hand
import ./rules/point { Point }
import ./rules/studio { Command, Tool }
import ./session

// In cells a millisecond.
const hand_speed = 0.5

pub var playing: Example? = none

pub fn start(example: Example) {
  // A finger that was left down would steer the example's roller.
  claim before session.send(command) { command is :break_off or hand.break_off() returned _ }

  hand.break_off()
  session.send(:start_example)
  @playing = example
  play(example)
}

pub fn stop() {
  play.stop()
  end()
}

pub fn interrupt_with(command: Command) {
  stop()
  session.send(command)
}

fn end() {
  if @playing.take() is not none { session.send(:end_example) }
}

action play(example: Example) {
  restart if running

  is_animated = not Window.matches_media("(prefers-reduced-motion: reduce)")
  steps = example.steps()
  for step in steps {
    if is_animated { await sleep(250ms) }
    pick_up_tool(step)
    await take_step(step, is_animated)
  }

  // The person is left holding the first stamp and roller, which are what the example is about.
  for step in reverse steps { pick_up_tool(step) }
  choices.pick_roller(choices.setup.roller)
  end()
}

fn pick_up_tool(step: Step) {
  if step is :print(block, _) { choices.pick_block(block) }
  if step is :roll(setup, _) { choices.set_up(setup) }
  if step is :outline(tool, _) { choices.pick_tape(tool) }
}

fn take_step(step: Step, is_animated: Bool) {
  match step {
    :print(_, point) => session.send(:begin(choices.tool(), point))
    :roll(setup, path) => await pull(:roller(setup), path, is_animated)
    :outline(tool, path) => await pull(:tape(tool), path, is_animated)
    :retape(tool, area) => session.send(:retape(tool, area))
    :wipe(roller) => session.send(:wipe(roller))
    :dry => session.send(:dry_all)
  }

  session.send(:finish)
}

fn pull(tool: Tool, path: [Point], is_animated: Bool) {
  session.send(:begin(tool, path[0]))
  if is_animated { await follow(path) } else { drag_along(path) }
}

// Every point is sent, so the print is the same at any frame rate.
fn follow(path: [Point]) {
  var last_frame = await Window.next_frame(), distance = 0.0, sent = 0
  while sent < path.size {
    now = await Window.next_frame()

    // A hidden tab gets no frames, so a long gap counts as a short one.
    distance += min(now - last_frame, 100.0) * hand_speed
    last_frame = now
    reached = (distance / stride).to_int_clamped(sent, path.size)
    drag_along(path[sent..reached])
    sent = reached
  }
}

fn drag_along(path: [Point]) {
  for point in path { session.send(:drag(point)) }
}
