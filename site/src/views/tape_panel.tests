import test_tabs
import ../helpers {
  dab, is_inked, is_taped, ledger, next_frame, one_dab, open_blank_sheet, press_and_read, tape_at,
}

with test_tabs

test "tape shows, with the paint that lands on it, and never hides the picture" {
  tab = open_blank_sheet()
  expect tab.is_disabled("Peel it all")
  tab.click("Tape the margin")
  next_frame()
  clean = tape_at(tab, 20.0, 400.0)
  expect 80 < clean.a < 130 and clean.b > clean.r and not is_taped(tab, 45.0, 400.0)

  tab.click("Raspberry")
  dab(tab, 20.0, 400.0)
  coated = tape_at(tab, 20.0, 400.0)
  expect clean.a < coated.a < 220 and coated.r > coated.b and not is_inked(tab, 20.0, 400.0)
  tab.click("Show what's wet")
  next_frame()
  expect clean.a < tape_at(tab, 20.0, 400.0).a < clean.a + 20
}

test "masking the paint protects it, and peeling it all takes the tape's paint to the rag" {
  tab = open_blank_sheet()
  dab(tab, 100.0, 300.0)
  expect press_and_read(tab, "Mask the paint") == [one_dab, 0, 0, 0, 0, one_dab]
  expect is_taped(tab, 100.0, 300.0) and not is_taped(tab, 110.0, 300.0)
  tab.type("Brush size", "2")
  tab.click("Sunflower")
  dab(tab, 100.0, 300.0)
  added = ledger(tab)[5] - one_dab
  expect added > 0 and ledger(tab) == [one_dab, 0, 0, added, 0, one_dab + added]
  expect press_and_read(tab, "Peel it all") == [one_dab, 0, 0, 0, added, one_dab + added]
  expect not is_taped(tab, 100.0, 300.0) and is_inked(tab, 100.0, 300.0)
}
