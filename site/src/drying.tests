import test_tabs { wait }
import ./helpers {
  color_at, dab, dab_by_keys, drag_through, fine_dab, is_inked, ledger, next_frame,
  open_blank_sheet,
}
import ./rules/press { Ledger }

with test_tabs

test "paint stays wet for as long as the button says" {
  set_time_limit(120s)
  (label, time) = each(("10 s", 10s), ("1 min", 1m))
  tab = open_blank_sheet()
  tab.click(label)
  dab(tab, 100.0, 100.0)
  total = ledger(tab).supplied
  wait(time - 1s)
  expect ledger(tab) == Ledger { wet: total, supplied: total }
  wait(2s)
  expect ledger(tab) == Ledger { dry: total, supplied: total }
}

test "paint keeps the share of its time that's left when the drying time is changed" {
  set_time_limit(120s)
  tab = open_blank_sheet()
  tab.type("Brush size", "2")
  dab_by_keys(tab, "Soot", 100, 400)
  wait(30s)
  tab.click("10 s")
  wait(4s)
  expect ledger(tab) == Ledger { wet: fine_dab, supplied: fine_dab }
  wait(2s)
  expect ledger(tab) == Ledger { dry: fine_dab, supplied: fine_dab }
}

test "paint can be kept wet, and doesn't dry in a hidden tab" {
  tab = open_blank_sheet()
  tab.click("Always")
  dab(tab, 100.0, 100.0)
  wait(2m)
  tab.click("10 s")
  tab.hide()
  wait(20s)
  tab.show()
  wait(1s)
  expect ledger(tab).wet > 0 and ledger(tab).dry == 0
}

test "a roller passes over a dry mark, and copies the wet one beside it" {
  tab = open_blank_sheet()
  dab(tab, 100.0, 280.0)
  tab.click("Dry it now")
  next_frame()
  expect tab.is_disabled("Dry it now")
  dab(tab, 100.0, 320.0)
  tab.click("Straight")
  drag_through(tab, [(50.0, 300.0), (500.0, 300.0)])
  expect is_inked(tab, 250.0, 320.0) and not is_inked(tab, 250.0, 280.0)
  expect is_inked(tab, 100.0, 280.0)
}

test "dry paint looks paler, and can be faded to show what's wet" {
  tab = open_blank_sheet()
  tab.type("Brush size", "20")
  dab(tab, 100.0, 100.0)
  when_wet = color_at(tab, 100.0, 100.0)
  tab.click("Dry it now")
  dab(tab, 200.0, 100.0)
  when_dry = color_at(tab, 100.0, 100.0)
  expect when_wet.g < when_dry.g < 130

  tab.click("Show what's wet")
  next_frame()
  expect color_at(tab, 100.0, 100.0).g > 190 and color_at(tab, 200.0, 100.0) == when_wet
  tab.click("Show what's wet")
  next_frame()
  expect color_at(tab, 100.0, 100.0) == when_dry
}
