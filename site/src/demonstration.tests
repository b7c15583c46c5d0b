import test_tabs { BrowserTab, css, open_blank_tab, wait }
import ./helpers {
  color_at, dab, is_inked, is_taped, ledger, next_frame, open_blank_sheet, open_page, play_to_end,
  touch_at,
}
import ./rules/press { Ledger }

with test_tabs

fn show(tab: BrowserTab, label: Str) {
  tab.click("Show me")
  tab.click(label)
}

test "the page opens by printing a procession, and leaves its roller in hand" {
  set_time_limit(120s)
  tab = open_page()
  wait(1s)
  expect is_inked(tab, 135.0, 485.0) and not is_inked(tab, 90.0, 132.0)
  wait(8s)
  expect is_inked(tab, 90.0, 132.0) and ledger(tab).on_rollers > 0
  expect tab.texts(css(".roller[aria-pressed=true] strong")) == ["Bottle"]
  expect tab.texts(css(".slider output")) == ["52 mm, fits the Bottle"]
}

test "an example stops as soon as the person does something" {
  set_time_limit(120s)
  deed = each("sheet", "Teal", "Barrel")
  tab = open_page()
  wait(1500ms)
  if deed == "sheet" { dab(tab, 600.0, 30.0) } else { tab.click(deed) }
  next_frame()
  stopped_at = ledger(tab)
  wait(5s)
  expect ledger(tab) == stopped_at
  expect deed == "sheet" or tab.attribute(deed, "aria-pressed") == "true"
}

test "a finger that was down before an example doesn't lift the example's roller" {
  tab = open_blank_sheet()
  touch_at(tab, 200.0, 300.0)
  show(tab, "A wreath")
  wait(1s)
  expect tab.count(css(".hint output")) == 1
  tab.finger_up()
  next_frame()
  expect tab.count(css(".hint output")) == 1
}

test "undo takes back Dry it now, and not the example that it stopped" {
  tab = open_page()
  wait(1500ms)
  tab.click("Dry it now")
  next_frame()
  tab.click("Undo")
  next_frame()
  expect ledger(tab).wet > 0 and ledger(tab).dry == 0
}

test "one undo brings back the picture that examples replaced" {
  set_time_limit(120s)
  tab = open_blank_sheet()
  dab(tab, 30.0, 30.0)
  mine = ledger(tab)
  show(tab, "A wreath")
  wait(1s)
  show(tab, "A border")
  wait(5s)
  expect not is_inked(tab, 30.0, 30.0) and is_inked(tab, 80.0, 70.0)
  tab.click("Undo")
  wait(2s)
  expect is_inked(tab, 30.0, 30.0) and ledger(tab) == mine
}

test "with reduced motion, an example is printed at once" {
  tab = open_blank_tab()
  tab.set_reduced_motion(true)
  tab.resize(1440, 900)
  tab.visit("/")
  show(tab, "A wreath")
  next_frame()

  // This is the head of the seventh flower, which is upside down below the first.
  expect is_inked(tab, 600.0, 192.0) and is_inked(tab, 600.0, 608.0)
}

// These are the figures from before a roller could catch up with a hand that's off the paper.
test "the first three examples print as they always have" {
  set_time_limit(120s)
  tab = open_blank_sheet()
  tab.click("Always")
  play_to_end(tab, "A procession")
  expect ledger(tab) == Ledger { wet: 34_569_795, on_rollers: 4_329_697, supplied: 38_899_492 }
  play_to_end(tab, "A border")
  expect ledger(tab) == Ledger {
    wet: 122_781_679,
    dry: 32_026_378,
    on_rollers: 32_412_413,
    on_rag: 3_413_836,
    supplied: 190_634_306,
  }

  play_to_end(tab, "A wreath")
  expect ledger(tab) == Ledger { wet: 76_374_095, on_rollers: 7_130_039, supplied: 83_504_134 }
}

test "the window is printed through tape, which is peeled at the end, all in one step" {
  set_time_limit(120s)
  tab = open_blank_sheet()
  tab.click("Always")
  show(tab, "A window")
  wait(10s)
  expect is_taped(tab, 100.0, 400.0) and not is_taped(tab, 300.0, 300.0) and ledger(tab).on_tape > 0
  wait(12s)
  expect tab.is_disabled("Peel it all") and ledger(tab).on_tape == 0 and ledger(tab).on_rag > 0

  // The last goose is cut off by the window's side, and the boat's red sail has no goose on it.
  expect is_inked(tab, 1015.0, 408.0) and not is_inked(tab, 1025.0, 408.0)
  expect color_at(tab, 600.0, 415.0).r > 200
  expect tab.texts(css(".roller[aria-pressed=true] strong")) == ["Bottle"]
  tab.click("Undo")
  next_frame()
  expect tab.is_disabled("Undo") and tab.is_disabled("New sheet")
}
