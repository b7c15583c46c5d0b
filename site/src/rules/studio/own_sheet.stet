// Which picture is the person's own, and when it's saved. There's unsaved work whenever that
// picture changes: by their work on it, by their taking over an example, or by a switch of sheets.
part of studio

// An example isn't the person's work, so their own sheet stays the one that's kept.
pub fn Studio.own_work(self) -> read Press {
  if @set_aside is some(own) { own } else { @press }
}

// The person has a picture of their own, and it isn't the one on show.
pub fn Studio.is_own_waiting(self) -> Bool { @set_aside is some(own) and own.has_picture() }

fn Studio.start_example(edit self) {
  proved require @gesture is :idle

  @change_sheet(Press(), set_aside: copy @own_work())
  @is_in_example = true
}

fn Studio.back_to_own(edit self) {
  proved require @gesture is :idle

  if @is_own_waiting() { @change_sheet(copy @own_work(), set_aside: none) }
}

fn Studio.keep_shown(edit self) {
  if not @is_own_waiting() { return }
  @add_step(copy @press)
  @adopt_shown()
}

// The person has worked on the sheet on show. That makes it theirs, unless theirs is waiting.
fn Studio.count_as_own(edit self, has_changed_picture: Bool) {
  if @is_own_waiting() { return }
  if @set_aside is not none { @adopt_shown() }
  if has_changed_picture { @has_unsaved_work = true }
}

fn Studio.adopt_shown(edit self) {
  @set_aside = none
  @has_unsaved_work = true
}

// This follows every command. Work is saved once no tool is down. A gesture that has paused is
// saved as far as it has got, and again when it ends.
fn Studio.offer_draft(edit self, has_paused: Bool) {
  is_tool_down = @gesture is not :idle
  if @has_unsaved_work and (has_paused or not is_tool_down) {
    @draft += 1
    @has_unsaved_work = is_tool_down
  }
}
