import test_tabs
import ./helpers {
  dab_by_keys, fine_dab, ledger, next_frame, open_with_fine_brush, press_and_read, run_by_keys,
}
import ./rules/press { Ledger }

with test_tabs

test "W wipes the roller that was picked last, even with the brush in hand" {
  set_time_limit(120s)
  tab = open_with_fine_brush()
  dab_by_keys(tab, "Soot", 100, 400)
  run_by_keys(tab, "Thimble", (80, 400), (170, 400))
  loaded = Ledger { wet: 48_236, on_rollers: 48_236, supplied: fine_dab }
  expect ledger(tab) == loaded

  // The Barrel is clean.
  for key in ["4", "w"] { tab.press(key) }
  next_frame()
  expect ledger(tab) == loaded

  for key in ["1", "b", "w"] { tab.press(key) }
  next_frame()
  expect ledger(tab) == Ledger { wet: 48_236, on_rag: 48_236, supplied: fine_dab }
  expect tab.attribute("Brush", "aria-pressed") == "true"
  tab.click("Undo")
  expect press_and_read(tab, "Undo") == Ledger { wet: fine_dab, supplied: fine_dab }
}
