// Steps that the page tests share. Their positions are cells of the sheet.
import test_tabs { BrowserTab, TestColor, TestFile, becomes_true, css, open_tab, wait }
import ./rules/keepsake
import ./rules/press { Ledger, Press }

pub fn open_page() -> BrowserTab {
  tab = open_tab("/")
  tab.resize(1440, 900)
  tab.set_frame_rate(10)
  tab
}

pub fn open_blank_sheet() -> BrowserTab {
  tab = open_page()
  undo_opening_example(tab)
  tab
}

pub fn open_wet_sheet() -> BrowserTab {
  tab = open_blank_sheet()
  tab.click("Always")
  tab
}

pub fn open_with_fine_brush() -> BrowserTab {
  tab = open_wet_sheet()
  tab.type("Brush size", "2")
  tab
}

// This is before it has begun.
pub fn undo_opening_example(tab: BrowserTab) {
  expect becomes_true(200ms, () => not tab.is_disabled("Undo"))
  tab.press("ctrl+z")
  next_frame()
}

pub fn next_frame() { wait(150ms) }

pub fn come_back(tab: BrowserTab) {
  wait(500ms)
  tab.reload()
  wait(1s)
}

// What the browser holds at this moment. It's none if that's nothing, or isn't a sheet.
pub fn stored_sheet(tab: BrowserTab) -> Press? {
  keepsake.unpack((try tab.stored_file("sheet")).body)
}

// The same, once the page has had time to save.
pub fn kept(tab: BrowserTab) -> Press {
  wait(500ms)
  stored_sheet(tab) else panic("no sheet was kept")
}

// With reduced motion, an example is printed at once.
pub fn play_to_end(tab: BrowserTab, example: Str) {
  tab.set_reduced_motion(true)
  tab.click("Show me")
  tab.click(example)
  next_frame()
}

// The screen pixels that one cell takes up.
fn zoom(tab: BrowserTab) -> F64 { tab.bounding_box(css("#sheet")).width / 1200.0 }

// The cells of mat that show all round the sheet.
const mat_border = 40.0

// Where the middle of a cell is, in screen pixels from the corner of the mat.
fn on_mat(tab: BrowserTab, x: F64, y: F64) -> (F64, F64) {
  scale = zoom(tab)
  ((mat_border + x + 0.5) * scale, (mat_border + y + 0.5) * scale)
}

pub fn point_at(tab: BrowserTab, x: F64, y: F64) {
  (across, down) = on_mat(tab, x, y)
  tab.point_at(css("#mat"), across, down)
}

pub fn touch_at(tab: BrowserTab, x: F64, y: F64, finger: Int = 1) {
  (across, down) = on_mat(tab, x, y)
  tab.finger_down(css("#mat"), across, down, finger: finger)
}

pub fn slide_to(tab: BrowserTab, x: F64, y: F64, finger: Int = 1) {
  (across, down) = on_mat(tab, x, y)
  tab.finger_move(css("#mat"), across, down, finger: finger)
}

pub fn drag_through(tab: BrowserTab, points: [(F64, F64)]) {
  point_at(tab, points[0].0, points[0].1)
  tab.pointer_down()
  for (x, y) in points[1..] { point_at(tab, x, y) }
  tab.pointer_up()
  next_frame()
}

pub fn drag_with(tab: BrowserTab, tool: Str, from: (F64, F64), to: (F64, F64)) {
  tab.click(tool)
  drag_through(tab, [from, to])
}

pub fn press_times(tab: BrowserTab, key: Str, times: Int) {
  for _ in 0..times { tab.press(key) }
}

pub fn walk(tab: BrowserTab, cells: Int, back: Str, on: Str) {
  arrow = if cells < 0 { back } else { on }
  press_times(tab, arrow, cells.abs() / 10)
  press_times(tab, "shift+{arrow}", cells.abs() % 10)
}

// After a button has been pressed, the keys start from (100, 400).
pub fn walk_to(tab: BrowserTab, x: Int, y: Int) {
  tab.focus(css("#mat"))
  walk(tab, x - 100, "left", "right")
  walk(tab, y - 400, "up", "down")
}

// Presses the pointer and lifts it, with whichever tool is in hand.
pub fn dab(tab: BrowserTab, x: F64, y: F64) { drag_through(tab, [(x, y)]) }

// The keys put the brush exactly on the middle of its cell.
pub fn dab_by_keys(tab: BrowserTab, color: Str, x: Int, y: Int) {
  tab.click("Brush")
  tab.click(color)
  walk_to(tab, x, y)
  press_times(tab, "space", 2)
  next_frame()
}

pub fn run_by_keys(tab: BrowserTab, roller: Str, from: (Int, Int), to: (Int, Int)) {
  tab.click(roller)
  tab.click("Straight")
  walk_to(tab, from.0, from.1)
  tab.press("space")
  walk(tab, to.0 - from.0, "left", "right")
  walk(tab, to.1 - from.1, "up", "down")
  tab.press("space")
  next_frame()
}

// The units in a dab of the page's first brush and color, on bare paper. The pointer's place comes
// from screen pixels, so it lands a hair off the cell's middle, and the dab's rim rounds one lower.
pub const one_dab = 1_029_303
pub const keyed_dab = 1_029_304

// The units in a dab of the 2 mm brush by the keys, in Soot or Raspberry.
pub const fine_dab = 96_472

pub fn color_at(tab: BrowserTab, x: F64, y: F64) -> TestColor {
  scale = zoom(tab)
  tab.color_at(css("#sheet"), (x + 0.5) * scale, (y + 0.5) * scale)
}

// The figures under the sheet. views/rack.tests checks that their labels are in this order.
pub fn ledger(tab: BrowserTab) -> Ledger {
  figures = tab.texts(css(".ledger dd"))
    .map(text => text.replace(",", "").to_int() else panic("not a number"))
  [wet, dry, on_rollers, on_tape, on_rag, supplied] = figures else panic("there are six figures")
  Ledger { wet, dry, on_rollers, on_tape, on_rag, supplied }
}

pub const example_note = "The sheet on show isn't being kept."

pub fn notices(tab: BrowserTab) -> List<Text> { tab.texts(css(".notices p")) }

// This is true of any clear mark in a color that isn't yellow.
pub fn is_inked(tab: BrowserTab, x: F64, y: F64) -> Bool { color_at(tab, x, y).g < 215 }

// Tape has a clear canvas of its own, over the sheet's.
pub fn tape_at(tab: BrowserTab, x: F64, y: F64) -> TestColor {
  scale = zoom(tab)
  tab.color_at(css("#tape"), (x + 0.5) * scale, (y + 0.5) * scale)
}

pub fn is_taped(tab: BrowserTab, x: F64, y: F64) -> Bool { tape_at(tab, x, y).a > 0 }

// The tool in hand and its guide lines are on a canvas that covers the whole mat.
pub fn overlay_at(tab: BrowserTab, x: F64, y: F64) -> TestColor {
  (across, down) = on_mat(tab, x, y)
  tab.color_at(css("#overlay"), across, down)
}

pub fn press_and_read(tab: BrowserTab, button: Str) -> Ledger {
  tab.click(button)
  next_frame()
  ledger(tab)
}

pub fn save_picture(tab: BrowserTab) -> TestFile {
  earlier = tab.downloads().size
  tab.click("Save picture")

  // Chromium encodes the picture in real time, which a wait skips. Reading a pixel takes some.
  for _ in 0..5000 {
    if tab.downloads().size > earlier { break }
    _ = color_at(tab, 0.0, 0.0)
    next_frame()
  }

  expect tab.downloads().size == earlier + 1
  tab.downloads()[earlier]
}
