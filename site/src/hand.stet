// Follows the pointer or the arrow keys over the mat, and sends their gestures to the studio.
import ./choices
import ./demonstration
import ./rules/point { Point }
import ./rules/sheet
import ./rules/studio { Command }
import ./session

// The mat shows this many cells all round the sheet, so that a run can begin off the paper.
pub const mat_border = 40
pub const mat_width = sheet.width + 2 * mat_border
pub const mat_height = sheet.height + 2 * mat_border

// An arrow key moves the tool by this many cells, or by one with Shift.
const key_stride = 10.0
const keys_start_at = Point { x: 100.0, y: 400.0 }

// Where the tool would come down.
pub var position: Point? = none

// Only one thing holds the tool down at a time, so a palm or a second finger can't spoil a run.
type Holder = nobody | pointer(id: Int) | keyboard
var holder = Holder.nobody

pub fn press(event: PointerEvent) {
  if event.button != 0 or @holder is :pointer(id) and id != event.id { return }
  put_down(:pointer(event.id), point_of(event))
}

pub fn move(event: PointerEvent) {
  if @holder == :nobody or @holder == :pointer(event.id) { move_to(point_of(event)) }
}

pub fn release(event: PointerEvent) {
  if @holder == :pointer(event.id) { lift(:finish) }
}

pub fn cancel(event: PointerEvent) {
  if @holder == :pointer(event.id) { break_off() }
}

pub fn leave() {
  if @holder == :nobody { @position = none }
}

pub fn press_key(event: KeyEvent) {
  if @holder is :pointer(_) or event.ctrl or event.meta or event.alt { return }
  here = @position else keys_start_at
  stride = if event.shift { 1.0 } else { key_stride }
  match event.key {
    "ArrowLeft" => nudge(here, -stride, 0.0)
    "ArrowRight" => nudge(here, stride, 0.0)
    "ArrowUp" => nudge(here, 0.0, -stride)
    "ArrowDown" => nudge(here, 0.0, stride)
    " " | "Enter" => if not event.repeat { toggle(here) }
    else => return
  }

  event.prevent_default()
}

pub fn lose_focus() {
  if @holder == :keyboard { break_off() }
  leave()
}

fn nudge(from: Point, across: F64, down: F64) {
  edge = F64(mat_border)
  move_to(Point {
    x: (from.x + across).clamp(-edge, F64(sheet.width) + edge),
    y: (from.y + down).clamp(-edge, F64(sheet.height) + edge),
  })
}

fn toggle(here: Point) {
  if @holder == :keyboard { return lift(:finish) }
  put_down(:keyboard, here)

  // A stamp has done its work as soon as it lands.
  if choices.held is :block(_) { lift(:finish) }
}

fn put_down(by: Holder, point: Point) {
  @holder = by
  @position = point
  demonstration.interrupt_with(:begin(choices.tool(), point))
}

fn move_to(point: Point) {
  @position = point
  if @holder != :nobody { session.send(:drag(point)) }
}

// Takes the tool out of a hand that hasn't lifted it, so a rectangle of tape has no effect.
pub fn break_off() { lift(:break_off) }

fn lift(ending: Command) {
  proved require ending is (:finish | :break_off)

  if replace(edit @holder, :nobody) != :nobody { session.send(ending) }
}

// A key can leave the tool down for good, so keeping the sheet can't wait until it's lifted.
task report_pause {
  run while @holder != :nobody
  restart on @position

  await sleep(500ms)
  session.send(:pause)
}

// A button that's let go in another window or tab may never be reported.
task lift_on_leaving {
  loop {
    await Window.wait_for(["blur", "visibilitychange"])
    break_off()
  }
}

fn point_of(event: PointerEvent) -> Point {
  Point { x: event.x, y: event.y } * (F64(mat_width) / event.width) - F64(mat_border) - 0.5
}
