// The page fits any window that's at least 320 wide and 288 high, and every control can be seen and
// reached there.
import random
import test_tabs { BoundingBox, BrowserTab, css, open_blank_tab, role, wait }
import ./helpers {
  color_at, dab, is_inked, ledger, next_frame, notices, one_dab, open_blank_sheet, open_page,
  open_wet_sheet, play_to_end, touch_at, undo_opening_example,
}

with test_tabs

test "the page fits a phone, a tablet and a laptop" {
  set_time_limit(120s)
  (width, height) = each((360, 740), (820, 1100), (1280, 720))
  tab = open_blank_sheet()
  tab.resize(width, height)
  mat = tab.bounding_box(css("#mat"))
  expect not tab.overflows_horizontally(css("html")) and mat.y + mat.height <= F64(height)
  dab(tab, 1100.0, 700.0)
  expect is_inked(tab, 1100.0, 700.0)
}

test "the fold buttons fit a phone, and are in view on a laptop" {
  set_time_limit(120s)
  (width, height) = each((320, 740), (390, 740), (1280, 720))
  tab = open_blank_sheet()
  tab.resize(width, height)
  expect not tab.overflows_horizontally(css(".folding"))
  for label in ["Fold left to right", "Fold top to bottom"] {
    box = tab.bounding_box(label)
    expect not tab.overflows_horizontally(label) and box.height >= 24.0
    expect box.x + box.width <= F64(width) and (width < 1280 or box.y + box.height <= F64(height))
  }
}

test "the tape's controls and the six figures fit a phone" {
  tab = open_blank_sheet()
  tab.resize(each(320, 390), 740)
  for label in ["Tape", "Peel", "Tape the margin", "Mask the paint", "Peel it all"] {
    expect not tab.overflows_horizontally(label) and tab.bounding_box(label).height >= 24.0
  }

  for part in [".masking", ".ledger"] { expect not tab.overflows_horizontally(css(part)) }
}

test "the note about an example is in view, and neither covers the paper nor moves it" {
  set_time_limit(120s)
  (width, height) = each((360, 740), (740, 360), (820, 1100), (1280, 720))
  tab = open_blank_sheet()
  tab.resize(width, height)
  dab(tab, 30.0, 30.0)

  // The dab may have scrolled the page, and this scrolls it back.
  tab.hover("Show me")
  paper = tab.bounding_box(css("#sheet"))
  play_to_end(tab, "A wreath")
  note = tab.bounding_box(css(".notices .alert"))
  expect tab.bounding_box(css("#sheet")) == paper
  expect note.y >= paper.y + paper.height or note.x >= paper.x + paper.width
  expect note.y + note.height <= F64(height) and note.x + note.width <= F64(width)
  expect not tab.overflows_horizontally(css(".notices .alert"))
}

// A tab, and the size of its window.
data Screen { tab: BrowserTab, width: F64, height: F64 }

fn resized(tab: BrowserTab, width: Int, height: Int) -> Screen {
  tab.resize(width, height)
  next_frame()
  Screen { tab, width: F64(width), height: F64(height) }
}

fn bottom_of(box: BoundingBox) -> F64 { box.y + box.height }

// The page scrolls by whole pixels, so a box may be over the edge by a part of one.
fn Screen.holds(self, box: BoundingBox) -> Bool {
  box.x > -1.0
    and box.y > -1.0
    and box.x + box.width < @width + 1.0
    and bottom_of(box) < @height + 1.0
}

// The sheet, its notices and its hint are all that can lie over a control.
fn Screen.shows(self, box: BoundingBox, is_on_table: Bool) -> Bool {
  @holds(box) and (is_on_table or not box.overlaps(@tab.bounding_box(css(".table"))))
}

fn Screen.scroll_by(self, down: F64) { @tab.scroll_by(css("html"), 0.0, down) }

const panel_controls = "header button, .controls button, .controls input"

// Scrolls from the top until each match is at the foot of the window, furthest from the sheet.
fn Screen.expect_to_reach(self, selector: Str, is_on_table: Bool) {
  @scroll_by(-10_000.0)
  var boxes = @tab.bounding_boxes(css(selector))
  order =
    List.filled_by(boxes.size, at => at).sorted_by(at => bottom_of(boxes[at]).to_int_clamped())
  for index in order {
    if bottom_of(boxes[index]) > @height {
      @scroll_by((bottom_of(boxes[index]) - @height).ceil())
      boxes = @tab.bounding_boxes(css(selector))
    }

    if not @shows(boxes[index], is_on_table) {
      panic("at {@width} by {@height}, number {index} of `{selector}` can't be scrolled into view")
    }
  }
}

fn Screen.expect_to_reach_everything(self) {
  @expect_to_reach(panel_controls, is_on_table: false)
  @expect_to_reach("#sheet, .notices button", is_on_table: true)
}

test "in a small window, every control and the whole paper can be scrolled into view" {
  set_time_limit(120s)
  tab = open_wet_sheet()
  dab(tab, 100.0, 300.0)
  for (width, height) in [(568, 320), (600, 400), (630, 360), (639, 480), (512, 288), (320, 288)] {
    resized(tab, width, height).expect_to_reach_everything()
  }
}

// Slides a finger up or down the window's left edge, until the target is in view.
fn Screen.swipe_to(self, target: Str) {
  for _ in 0..10 {
    box = @tab.bounding_box(target)
    if @holds(box) { return }
    distance = ((@height - box.height) / 2.0 - box.y).clamp(-120.0, 120.0)
    middle = @height / 2.0 - @tab.bounding_box(css("html")).y
    @tab.finger_down(css("html"), 20.0, middle)
    @tab.finger_move(css("html"), 20.0, middle + distance + 15.0 * distance / distance.abs())
    @tab.finger_up()
    next_frame()
  }

  panic("a finger couldn't scroll to it")
}

test "on a small phone on its side, a finger can fetch a color and come back without painting" {
  set_time_limit(120s)
  tab = open_blank_tab()
  tab.add_touch_screen()
  tab.visit("/")
  undo_opening_example(tab)
  screen = resized(tab, 568, 320)
  screen.swipe_to(css("[aria-label=Raspberry]"))
  tab.tap("Raspberry")
  screen.swipe_to(css("#sheet"))
  expect ledger(tab).supplied == 0

  touch_at(tab, 600.0, 400.0)
  tab.finger_up()
  next_frame()
  ink = color_at(tab, 600.0, 400.0)
  expect ink.r > 200 and ink.g < 90 and (ledger(tab).supplied - one_dab).abs() < 10_000
}

// This has the note about an example, and the warning about another tab.
fn open_with_two_notices() -> BrowserTab {
  tab = open_wet_sheet()
  dab(tab, 100.0, 300.0)
  other = open_page()
  wait(500ms)
  dab(other, 200.0, 300.0)
  wait(500ms)
  dab(tab, 300.0, 300.0)
  play_to_end(tab, "A wreath")
  expect notices(tab).size == 2
  tab
}

test "on a small phone with two notices up, every control can be reached" {
  set_time_limit(120s)
  tab = open_with_two_notices()
  resized(tab, 320, 454).expect_to_reach_everything()
  for label in ["Barrel", "Replace it", "Keep this one", "Undo", "Back to my sheet"] {
    tab.click(label)
    wait(500ms)
  }

  expect notices(tab) == [] and tab.attribute("Barrel", "aria-pressed") == "true"
}

test "on a larger phone, the whole paper stays in view above the panels" {
  set_time_limit(120s)
  tab = if each(false, true) { open_with_two_notices() } else { open_wet_sheet() }
  screen = resized(tab, 390, 750)
  screen.scroll_by(bottom_of(tab.bounding_box("Barrel")) - 740.0)
  tab.click("Barrel")
  next_frame()
  expect screen.holds(tab.bounding_box(css("#sheet")))
  expect screen.shows(tab.bounding_box("Barrel"), is_on_table: false)
  screen.scroll_by(10_000.0)
  expect screen.holds(tab.bounding_box(css(".table")))
}

type Notices = no_notice | example | two | longest

fn open_with(shown: Notices) -> BrowserTab {
  if shown == :two { return open_with_two_notices() }
  tab = open_wet_sheet()
  if shown == :longest {
    tab.store_file("sheet", "not a sheet".bytes)
    tab.reload()
    undo_opening_example(tab)
    tab.click("Always")
    tab.click("Brush")
  }

  dab(tab, 100.0, 300.0)
  if shown != :no_notice { play_to_end(tab, "A wreath") }
  expect notices(tab).size == min(Int(shown), 2)
  tab
}

// The corners of the range, each side of the widths at which the layout changes, and some at
// random.
fn windows(seed: Int, others: Int = 0) -> List<(Int, Int)> {
  var rng = random.new(u64(seed))
  var sizes: List<(Int, Int)> = [(320, 288), (320, 900), (1920, 288)]
  for width in [639, 640, 1055, 1056] { sizes.push((width, 288 + rng.below(500))) }
  for _ in 0..others { sizes.push((320 + rng.below(400), 288 + rng.below(500))) }
  sizes
}

const fingertip = 44.0

test "in any window, with any notices, all can be reached and a finger has somewhere to scroll" {
  set_time_limit(5m)
  shown = Notices.all[each(0..Notices.all.size)]
  tab = open_with(shown)
  for (width, height) in windows(Int(shown), others: 5) {
    screen = resized(tab, width, height)
    screen.expect_to_reach_everything()
    expect not tab.overflows_horizontally(css("html"))

    // Wherever the mat has been scrolled to, there's then a fingertip's room on some side of it.
    mat = tab.bounding_box(css("#mat"))
    expect max(screen.width - mat.width, screen.height - mat.height) >= 2.0 * fingertip
    expect mat.width >= 270.0
  }
}

test "a notice that leaves no room for the panels is in view, and doesn't move the paper" {
  tab = open_wet_sheet()
  screen = resized(tab, 320, 454)
  screen.scroll_by(600.0)
  paper = tab.bounding_box(css("#sheet"))
  tab.set_storage_full(true)
  dab(tab, 100.0, 300.0)
  wait(500ms)
  expect (tab.bounding_box(css("#sheet")).y - paper.y).abs() < 1.0
  expect screen.holds(tab.bounding_box(css(".notices .alert")))
  screen.expect_to_reach_everything()
}

// Presses a key until the focus is on `last`, and expects all of each stop to be in view.
fn Screen.expect_to_see_stops(self, key: Str, last: Str) {
  for stop in 0..60 {
    @tab.press(key)
    is_on_table = @tab.count(css(".table :focus")) > 0
    if not @shows(@tab.bounding_box(css(":focus")), is_on_table) {
      panic("at {@width} by {@height}, {key} hides stop {stop}, {@tab.name_of(css(":focus"))}")
    }

    if @tab.name_of(css(":focus")) == last { return }
  }

  panic("the focus never got there")
}

test "the control that has the focus is in view, going through the panels either way" {
  set_time_limit(120s)
  tab = open_with(each(:no_notice, :example))
  for (width, height) in [(600, 800), (390, 750), (568, 320)] {
    screen = resized(tab, width, height)
    tab.focus(css("#mat"))
    screen.expect_to_see_stops("tab", "Mask the paint")
    screen.expect_to_see_stops("shift+tab", "Midnight")
  }
}

test "in any window, with any notices, the keys never give the focus to something out of view" {
  set_time_limit(5m)
  shown = Notices.all[each(0..Notices.all.size)]
  tab = open_with(shown)
  tab.click("Tape the margin")
  var rng = random.new(7)

  // Keys are slow to test, so each set of notices takes a share of the windows.
  for (width, height) in windows(10, others: 5).chunks(3).list()[Int(shown)] {
    screen = resized(tab, width, height)
    tab.focus(role(:button, "How it works"))

    // Each way begins wherever the person happens to have scrolled to.
    for (key, last) in [("tab", "Peel it all"), ("shift+tab", "How it works")] {
      screen.scroll_by(F64(rng.below(1600) - 800))
      screen.expect_to_see_stops(key, last)
    }
  }
}

test "a notice that a key brings up doesn't cover the control that has the focus" {
  tab = open_wet_sheet()
  dab(tab, 100.0, 300.0)
  screen = resized(tab, 390, 750)
  screen.expect_to_see_stops("tab", "Barrel")
  screen.scroll_by(tab.bounding_box("Barrel").y - bottom_of(tab.bounding_box(css(".table"))) - 10.0)
  tab.set_storage_full(true)
  tab.press("f")
  wait(500ms)
  expect notices(tab).size == 1 and screen.shows(tab.bounding_box("Barrel"), is_on_table: false)
}
