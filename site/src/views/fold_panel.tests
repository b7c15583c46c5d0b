import test_tabs { css, wait }
import ../helpers {
  come_back, dab, example_note, is_inked, ledger, next_frame, notices, open_blank_sheet, open_page,
  play_to_end, press_and_read,
}
import ../rules/press { Ledger }

with test_tabs

test "each fold works by its button, by Enter on that and by its shortcut" {
  set_time_limit(120s)
  (label, shortcut, mirrored) = each(
    ("Fold left to right", "f", [true, false]),
    ("Fold top to bottom", "shift+f", [false, true]),
  )
  tab = open_blank_sheet()
  expect tab.is_disabled(label)
  dab(tab, 100.0, 300.0)
  match each("click", "enter", "shortcut") {
    "click" => tab.click(label)
    "enter" => tab.press_in(label, "enter")
    else => tab.press(shortcut)
  }

  next_frame()
  expect [is_inked(tab, 1099.0, 300.0), is_inked(tab, 100.0, 499.0)] == mirrored
  expect is_inked(tab, 100.0, 300.0) and not is_inked(tab, 1099.0, 499.0)
}

// Each fold would give the tape more, and take a step of Undo's.
test "a shortcut that's held down folds once" {
  tab = open_blank_sheet()
  dab(tab, 100.0, 300.0)
  tab.click("Mask the paint")
  dab(tab, 1099.0, 300.0)
  tab.key_down("f")
  next_frame()
  once = ledger(tab)
  for _ in 0..3 { tab.key_repeat("f") }
  wait(1s)
  tab.key_up("f")
  expect ledger(tab) == once and once.on_tape > 0
}

test "a fold stops an example, and makes it the work of someone who has none" {
  set_time_limit(120s)
  tab = open_page()
  wait(1s)
  expect tab.has_text(css(".hint"), "Watch the roller")
  folded = press_and_read(tab, each("Fold left to right", "Fold top to bottom"))
  wait(3s)
  expect ledger(tab) == folded and not tab.has_text(css(".hint"), "Watch the roller")
  come_back(tab)
  expect ledger(tab) == Ledger { dry: folded.wet, supplied: folded.wet }
}

test "folding an example leaves a sheet that's waiting as it was, and still the kept one" {
  set_time_limit(120s)
  tab = open_blank_sheet()
  dab(tab, 100.0, 300.0)
  units = ledger(tab).wet
  play_to_end(tab, "A wreath")
  _ = press_and_read(tab, "Fold left to right")
  expect notices(tab) == [example_note]
  come_back(tab)
  expect ledger(tab) == Ledger { dry: units, supplied: units } and not is_inked(tab, 1099.0, 300.0)
}
