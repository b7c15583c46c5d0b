// Undo and Redo. Each of these is one step:
// - a piece of work, from the moment that work.stet says it is;
// - drying the sheet or wiping a roller, if there was anything to dry or wipe;
// - a new sheet, a whole example, or a choice between an example and the person's own sheet.
part of studio

// What Undo and Redo bring back.
data Version { press: Press, set_aside: Press? }

// An example is one step from its start, so that it can't crowd out the picture that it replaced.
fn Studio.add_step(edit self, take before: Press) {
  if @is_in_example { return }
  step = @step_for(before)
  @meter = Meter(step.version.press)
  @history.record(step)
}

fn Studio.undo(edit self) {
  proved require @gesture is :idle

  if @history.undo(@step_for(@press)) is some(step) { @bring_back(step) }
}

fn Studio.redo(edit self) {
  proved require @gesture is :idle

  if @history.redo(@step_for(@press)) is some(step) { @bring_back(step) }
}

fn Studio.bring_back(edit self, take step: Step<Version>) {
  proved require @gesture is :idle

  @meter = Meter(step.version.press, counted: step.bytes)
  @switch_to(take step.version)
}

// What's set aside was counted when it was on show.
fn Studio.step_for(self, take press: Press) -> Step<Version> {
  Step { bytes: @meter.bytes(press), version: Version { press, set_aside: @set_aside } }
}
