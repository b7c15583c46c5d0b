import test_tabs { css }
import ./helpers {
  dab, is_inked, kept, ledger, next_frame, open_blank_sheet, open_with_fine_brush, point_at,
  press_times, walk,
}
import ./rules/press { Ledger }
import ./rules/shorthand { pigments_at }

with test_tabs

test "a print can be made with the keyboard alone" {
  tab = open_blank_sheet()
  tab.focus(css("#mat"))
  press_times(tab, "space", 2)
  tab.press("1")
  press_times(tab, "left", 2)
  tab.press("space")
  press_times(tab, "right", 14)
  tab.press("space")
  press_times(tab, "right", 8)
  next_frame()
  expect [100.0, 130.0, 160.0, 220.0].map(x => is_inked(tab, x, 400.0))
    == [true, false, true, false]

  Ledger { wet, on_rollers: carried, supplied: total, .. } = ledger(tab)
  tab.press("w")
  tab.press("d")
  next_frame()
  expect ledger(tab) == Ledger { dry: wet, on_rag: carried, supplied: total } and carried > 0
}

test "the keys can draw a slanting line with the finest brush" {
  tab = open_blank_sheet()
  tab.type("Brush size", "2")
  tab.press_in(css("#mat"), "space")
  for _ in 0..10 {
    tab.press("shift+right")
    tab.press("shift+down")
  }

  next_frame()
  expect is_inked(tab, 105.0, 405.0) and not is_inked(tab, 108.0, 400.0)
}

test "the keys can put a mark on any cell, in every direction" {
  set_time_limit(120s)
  (across, down) = each((13, -1), (-7, 22))
  tab = open_blank_sheet()
  tab.type("Brush size", "2")
  tab.focus(css("#mat"))
  walk(tab, across, "left", "right")
  walk(tab, down, "up", "down")
  press_times(tab, "space", 2)
  next_frame()
  (x, y) = (100.0 + F64(across), 400.0 + F64(down))
  for (off, is_covered) in [(-3.0, false), (-2.0, true), (2.0, true), (3.0, false)] {
    expect is_inked(tab, x + off, y) == is_covered and is_inked(tab, x, y + off) == is_covered
  }
}

test "the keys stop at the mat's edge" {
  set_time_limit(120s)
  tab = open_with_fine_brush()
  tab.click("Soot")
  tab.focus(css("#mat"))
  for (key, times) in [("left", 20), ("right", 4), ("up", 50), ("down", 4), ("space", 2)] {
    press_times(tab, key, times)
  }

  corner = kept(tab)
  expect ledger(tab) == Ledger { wet: 42_868, supplied: 42_868 }
  expect [(1, 1), (2, 0), (2, 1), (3, 0)].map(((x, y)) => pigments_at(corner, x, y).black)
    == [10_000, 1250, 184, 0]
}

test "leaving the sheet by the keyboard lifts the brush" {
  tab = open_blank_sheet()
  tab.focus(css("#mat"))
  tab.press("space")
  tab.press("tab")
  tab.focus(css("#mat"))
  press_times(tab, "down", 3)
  next_frame()
  expect is_inked(tab, 100.0, 400.0) and not is_inked(tab, 100.0, 425.0)
}

test "the pointer takes over a tool that a key put down" {
  tab = open_blank_sheet()
  tab.focus(css("#mat"))
  tab.press("space")
  dab(tab, 300.0, 400.0)
  expect is_inked(tab, 300.0, 400.0) and not is_inked(tab, 200.0, 400.0)
}

test "changing tools in the middle of a stroke ends it" {
  tab = open_blank_sheet()
  point_at(tab, 100.0, 100.0)
  tab.pointer_down()
  tab.press("2")
  point_at(tab, 300.0, 100.0)
  tab.pointer_up()
  next_frame()
  expect is_inked(tab, 100.0, 100.0) and not is_inked(tab, 150.0, 100.0)
}

test "a right click doesn't paint" {
  tab = open_blank_sheet()
  tab.right_click(css("#mat"))
  next_frame()
  expect ledger(tab).supplied == 0
}
