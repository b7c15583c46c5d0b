// Whole sessions with masking tape.
import test_tabs { BrowserTab, wait }
import ./helpers {
  color_at, come_back, dab_by_keys, drag_through, drag_with, example_note, is_inked, is_taped, kept,
  keyed_dab, ledger, notices, open_blank_sheet, open_page, open_wet_sheet, play_to_end,
  press_and_read, press_times, save_picture, slide_to, tape_at, touch_at, walk_to,
}
import ./rules/press { Ledger, Press }
import ./rules/sheet { Place }

with test_tabs

fn make_the_run(tab: BrowserTab) { drag_with(tab, "Straight", (50.0, 300.0), (700.0, 300.0)) }

// What the paper holds in each pigment, in each cell of a square about a point of row 300.
fn cells_around(on: Press, middle: Int) -> List<Int> {
  on.separations.flat_map(pigment => {
    List.filled_by(
      21 * 21,
      at => pigment.sheet.cell(Place { x: middle - 10 + at % 21, y: 290 + at / 21 }).units(),
    )
  })
}

fn run_over_tape(tab: BrowserTab) {
  drag_with(tab, "Tape", (200.0, 250.0), (300.0, 350.0))
  dab_by_keys(tab, "Midnight", 100, 300)
  make_the_run(tab)
}

test "a copy lands on tape, and the copies beyond are just as they'd have been" {
  set_time_limit(120s)
  tab = open_wet_sheet()
  run_over_tape(tab)
  figures = Ledger { wet: 653_242, on_rollers: 283_358, on_tape: 92_704, supplied: keyed_dab }
  expect ledger(tab) == figures
  expect press_and_read(tab, "Peel it all")
    == Ledger { wet: 653_242, on_rollers: 283_358, on_rag: 92_704, supplied: keyed_dab }
  taped = kept(tab)
  expect cells_around(taped, 250).sum() == 0 and not is_inked(tab, 250.0, 300.0)
  expect press_and_read(tab, "Undo") == figures

  tab.click("New sheet")
  dab_by_keys(tab, "Midnight", 100, 300)
  make_the_run(tab)
  untaped = kept(tab)
  for x in [400, 550] {
    expect cells_around(taped, x) == cells_around(untaped, x)
      and taped.units_at(Place { x, y: 300 }) > 0
  }
}

test "a brush tops up the tape and the paper beside it, and peeling part moves just that paint" {
  set_time_limit(120s)
  tab = open_wet_sheet()
  drag_with(tab, "Tape", (198.0, 354.0), (103.0, 246.0))
  mask = kept(tab).mask
  expect mask.layer.total == 100 * 100
  expect mask.covers(Place { x: 100, y: 250 }) and mask.covers(Place { x: 199, y: 349 })
  for _ in 0..2 {
    dab_by_keys(tab, "Midnight", 100, 300)
    expect ledger(tab) == Ledger { wet: 458_402, on_tape: 570_902, supplied: keyed_dab }
  }

  drag_with(tab, "Peel", (100.0, 300.0), (200.0, 350.0))
  dab_by_keys(tab, "Midnight", 100, 300)
  expect ledger(tab)
    == Ledger { wet: 774_478, on_tape: 254_826, on_rag: 316_076, supplied: 1_345_380 }
}

test "a run passes behind a wet mark that has been masked" {
  set_time_limit(120s)
  tab = open_wet_sheet()
  dab_by_keys(tab, "Raspberry", 250, 300)
  expect press_and_read(tab, "Mask the paint") == Ledger { wet: 1_029_264, supplied: 1_029_264 }
  before = kept(tab)
  dab_by_keys(tab, "Midnight", 100, 300)
  make_the_run(tab)
  expect ledger(tab)
    == Ledger { wet: 1_682_506, on_rollers: 283_382, on_tape: 92_680, supplied: 2_058_568 }

  after = kept(tab)
  var rim = List<Int>()
  for y in 290..=310 {
    for x in 240..=260 {
      place = Place { x, y }
      if before.mask.covers(place) {
        expect after.separations.map(it => it.sheet.cell(place))
          == before.separations.map(it => it.sheet.cell(place))
      } else if before.units_at(place) > 0 {
        rim.push(before.units_at(place))
      }
    }
  }

  expect rim == List.filled(8, 10)
}

test "a roller lifts nothing from under tape, until it's peeled" {
  set_time_limit(120s)
  tab = open_wet_sheet()
  dab_by_keys(tab, "Midnight", 100, 300)
  drag_with(tab, "Tape", (50.0, 250.0), (150.0, 350.0))
  make_the_run(tab)
  expect ledger(tab) == Ledger { wet: keyed_dab, supplied: keyed_dab }
  tab.click("Peel it all")
  make_the_run(tab)
  expect ledger(tab) == Ledger { wet: 745_946, on_rollers: 283_358, supplied: keyed_dab }
}

test "painting on tape doesn't restart the drying of the paint under it" {
  set_time_limit(120s)
  tab = open_blank_sheet()
  tab.click("10 s")
  dab_by_keys(tab, "Midnight", 100, 300)
  drag_with(tab, "Tape", (50.0, 250.0), (150.0, 350.0))
  wait(5700ms)
  dab_by_keys(tab, "Midnight", 100, 300)
  expect ledger(tab) == Ledger { wet: keyed_dab, on_tape: keyed_dab, supplied: 2_058_608 }
  wait(5s)
  expect ledger(tab) == Ledger { dry: keyed_dab, on_tape: keyed_dab, supplied: 2_058_608 }
}

// A page test can't decode the file, so test/graphics.py compares its pixels with the sheet's.
test "the saved picture is the paper as it looks peeled, and the tape comes back clean" {
  set_time_limit(120s)
  tab = open_wet_sheet()
  run_over_tape(tab)
  saved = save_picture(tab).body
  expect ledger(tab).on_tape == 92_704
    and tape_at(tab, 250.0, 300.0).a > tape_at(tab, 210.0, 300.0).a > 0
  tab.click("Peel it all")
  is_as_peeled = save_picture(tab).body == saved
  expect is_as_peeled and not is_inked(tab, 250.0, 300.0) and is_inked(tab, 400.0, 300.0)
  tab.click("Undo")

  come_back(tab)
  expect ledger(tab) == Ledger { dry: 653_242, supplied: 653_242 }
  expect [199.0, 200.0, 299.0, 300.0].map(x => is_taped(tab, x, 300.0))
    == [false, true, true, false]
  expect tape_at(tab, 250.0, 300.0) == tape_at(tab, 210.0, 300.0)
  dab_by_keys(tab, "Midnight", 250, 300)
  expect ledger(tab) == Ledger { dry: 653_242, on_tape: keyed_dab, supplied: 653_242 + keyed_dab }
}

test "a sheet with only tape on it is one step, waits behind an example, and can be replaced" {
  set_time_limit(120s)
  tab = open_wet_sheet()
  for _ in 0..2 { tab.click("Tape the margin") }
  tab.click("Tape")
  drag_through(tab, [(600.0, 400.0)])
  _ = press_and_read(tab, "Undo")
  expect not is_taped(tab, 20.0, 400.0) and tab.is_disabled("Peel it all")
  _ = press_and_read(tab, "Redo")
  expect is_taped(tab, 20.0, 400.0) and tab.is_enabled("New sheet")

  play_to_end(tab, "A wreath")
  expect notices(tab) == [example_note] and ledger(tab).wet == 76_374_095
  expect not is_taped(tab, 20.0, 400.0) and tab.is_disabled("Peel it all")
  tab.click("Back to my sheet")
  dab_by_keys(tab, "Midnight", 20, 400)
  expect ledger(tab) == Ledger { on_tape: keyed_dab, supplied: keyed_dab }
  tab.click("New sheet")
  dab_by_keys(tab, "Midnight", 20, 400)
  expect ledger(tab) == Ledger { wet: keyed_dab, supplied: keyed_dab }
}

test "a sheet with only tape on it is reopened with no example, and another tab leaves it alone" {
  set_time_limit(120s)
  (first, second) = (open_wet_sheet(), open_wet_sheet())
  first.click("Tape the margin")
  wait(500ms)
  dab_by_keys(second, "Midnight", 100, 400)
  expect kept(first).ledger().supplied == 0 and notices(second).size == 1
  third = open_page()
  wait(2s)
  expect is_taped(third, 20.0, 400.0) and ledger(third) == Ledger {} and notices(third) == []
}

test "the Barrel gets right across a taped margin, by keys and on a phone" {
  set_time_limit(120s)
  is_on_phone = each(false, true)
  tab = open_wet_sheet()
  tab.click("Tape the margin")
  tab.type("Brush size", "24")
  drag_through(tab, [(600.0, 400.0), (1000.0, 400.0)])
  bare = color_at(tab, 1160.0, 400.0)
  tab.click("Barrel")
  tab.click("Straight")
  if is_on_phone {
    tab.resize(390, 800)
    touch_at(tab, 550.0, 400.0)

    // This is about 4 pixels short of the mat's edge.
    slide_to(tab, 1226.0, 400.0)
    tab.finger_up()
    tab.resize(1440, 900)
  } else {
    walk_to(tab, 550, 400)
    tab.press("space")
    press_times(tab, "right", 70)
    tab.press("space")
  }

  printed = kept(tab)
  expect tape_at(tab, 1199.0, 400.0).a > tape_at(tab, 1199.0, 100.0).a + 50
  expect is_inked(tab, 1159.0, 400.0) and color_at(tab, 1160.0, 400.0) == bare
  for y in 0..800 {
    for x in 1160..1200 { expect printed.units_at(Place { x, y }) == 0 }
  }
}
