import test_tabs { wait }
import ../helpers {
  come_back, dab, example_note, is_inked, ledger, next_frame, notices, one_dab, open_blank_sheet,
  play_to_end,
}
import ../rules/press { Ledger }

with test_tabs

test "Back to my sheet brings it back as it was left, and can be undone" {
  set_time_limit(120s)
  tab = open_blank_sheet()
  tab.click("Always")
  dab(tab, 30.0, 30.0)
  play_to_end(tab, "A wreath")
  play_to_end(tab, "A border")
  tab.click("Brush")
  for count in 0..25 { dab(tab, 200.0 + 30.0 * F64(count), 660.0) }
  border = ledger(tab)
  tab.click("Back to my sheet")
  next_frame()
  expect ledger(tab) == Ledger { wet: one_dab, supplied: one_dab } and notices(tab) == []
  expect is_inked(tab, 30.0, 30.0) and not is_inked(tab, 200.0, 660.0)
  tab.click("Undo")
  next_frame()
  expect ledger(tab) == border and notices(tab) == [example_note]
  expect is_inked(tab, 80.0, 70.0) and is_inked(tab, 200.0, 660.0)
}

test "Keep this one keeps the sheet on show at once, unless it's undone" {
  set_time_limit(120s)
  is_undone = each(false, true)
  tab = open_blank_sheet()
  dab(tab, 30.0, 30.0)
  play_to_end(tab, "A wreath")
  tab.click("Keep this one")
  next_frame()
  expect notices(tab) == []
  if is_undone {
    tab.click("Undo")
    next_frame()
    expect notices(tab) == [example_note]
  }

  come_back(tab)
  expect is_inked(tab, 30.0, 30.0) == is_undone
  expect ledger(tab).dry == if is_undone { one_dab } else { 76_374_095 }
}

test "either button stops an example that's playing" {
  set_time_limit(120s)
  tab = open_blank_sheet()
  tab.click("Always")
  dab(tab, 30.0, 30.0)
  tab.click("Show me")
  tab.click("A wreath")
  wait(1s)
  expect notices(tab) == [example_note]
  tab.click(each("Back to my sheet", "Keep this one"))
  next_frame()
  stopped_at = ledger(tab)
  wait(3s)
  expect ledger(tab) == stopped_at and notices(tab) == []
  come_back(tab)
  expect ledger(tab).dry == stopped_at.wet
}
