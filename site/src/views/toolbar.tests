import test_tabs
import ../helpers {
  color_at, come_back, dab, dab_by_keys, drag_through, example_note, fine_dab, is_inked, ledger,
  next_frame, notices, open_blank_sheet, open_with_fine_brush, play_to_end, press_and_read,
  save_picture,
}
import ../rules/press { Ledger }

with test_tabs

test "undo and redo take a run off the sheet and put it back" {
  tab = open_blank_sheet()
  dab(tab, 100.0, 300.0)
  painted = ledger(tab)
  tab.click("Straight")
  drag_through(tab, [(50.0, 300.0), (500.0, 300.0)])
  expect tab.is_disabled("Redo")
  tab.click("Undo")
  next_frame()
  expect is_inked(tab, 100.0, 300.0) and not is_inked(tab, 250.0, 300.0)
  expect ledger(tab) == painted and tab.is_visible("Clean")
  tab.click("Redo")
  next_frame()
  expect is_inked(tab, 250.0, 300.0) and not tab.is_visible("Clean")
}

test "20 light steps can all be undone" {
  set_time_limit(120s)
  tab = open_blank_sheet()
  tab.click("Always")
  tab.click("Goose")
  dab(tab, 100.0, 400.0)
  tab.click("Straight")
  for _ in 0..19 { drag_through(tab, [(30.0, 400.0), (1200.0, 400.0)]) }
  for _ in 0..19 { tab.click("Undo") }
  expect press_and_read(tab, "Undo") == Ledger {}
}

test "a new sheet is blank, and can be undone from the keyboard" {
  tab = open_blank_sheet()
  expect tab.is_disabled("New sheet") and tab.is_disabled("Save picture")
  dab(tab, 100.0, 300.0)
  tab.click("New sheet")
  next_frame()
  expect not is_inked(tab, 100.0, 300.0) and ledger(tab) == Ledger {}
  tab.press("ctrl+z")
  next_frame()
  expect is_inked(tab, 100.0, 300.0)
  tab.press("ctrl+shift+z")
  next_frame()
  expect not is_inked(tab, 100.0, 300.0)
}

test "the saved picture is the whole sheet, in its true colors" {
  tab = open_blank_sheet()
  dab(tab, 100.0, 300.0)
  tab.click("Dry it now")
  tab.click("Show what's wet")
  file = save_picture(tab)
  expect file.name == "wet-paint-roller.png"

  // A PNG has its name at the start, and then its width and height.
  expect file.body[1..4] == "PNG".bytes
  expect file.body.be32(16) == 1200 and file.body.be32(20) == 800
  expect color_at(tab, 100.0, 300.0).r < 100 and not tab.is_checked("Show what's wet")
}

test "Save picture gives the example that's on show, and doesn't keep it" {
  set_time_limit(120s)
  tab = open_with_fine_brush()
  dab_by_keys(tab, "Soot", 30, 30)
  play_to_end(tab, "A wreath")
  while_waiting = save_picture(tab).body
  expect notices(tab) == [example_note]
  come_back(tab)
  expect ledger(tab) == Ledger { dry: fine_dab, supplied: fine_dab } and is_inked(tab, 30.0, 30.0)

  tab.click("Always")
  play_to_end(tab, "A wreath")
  tab.click("Keep this one")
  is_the_same = save_picture(tab).body == while_waiting
  expect is_the_same
}
