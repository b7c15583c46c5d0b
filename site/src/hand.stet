// Follows the pointer over the mat, and sends its gestures to the studio.
import ./choices
import ./demonstration
import ./rules/point { Point }
import ./rules/sheet
import ./session

// The mat shows this many cells all round the sheet, so that a run can begin off the paper.
pub const margin = 40
pub const mat_width = sheet.width + 2 * margin
pub const mat_height = sheet.height + 2 * margin

// Where the tool would come down.
pub var position: Point? = none

// Only one pointer works at a time, so a palm or a second finger doesn't spoil a run.
var pointer_id: Int? = none

pub fn press(event: PointerEvent) {
  if event.button != 0 or @pointer_id is not none { return }
  demonstration.stop()
  @pointer_id = event.id
  @position = point_of(event)
  session.send(:begin(choices.tool(), point_of(event)))
}

pub fn move(event: PointerEvent) {
  if @pointer_id is some(id) and id != event.id { return }
  @position = point_of(event)
  if @pointer_id is not none { session.send(:drag(point_of(event))) }
}

pub fn release(event: PointerEvent) {
  if @pointer_id == event.id { let_go() }
}

pub fn leave() {
  if @pointer_id is none { @position = none }
}

fn let_go() {
  @pointer_id = none
  session.send(:finish)
}

// A button that's let go in another window may never be reported.
task let_go_on_blur {
  loop {
    await Window.wait_for(["blur"])
    if @pointer_id is not none { let_go() }
  }
}

fn point_of(event: PointerEvent) -> Point {
  Point { x: event.x, y: event.y } * (F64(mat_width) / event.width) - F64(margin) - 0.5
}
