import test_tabs { BrowserTab, css }
import ../helpers {
  dab, is_inked, is_taped, ledger, next_frame, one_dab, open_blank_sheet, overlay_at, point_at,
  press_and_read, slide_to, tape_at, touch_at,
}
import ../rules/press { Ledger }

with test_tabs

test "tape shows, with the paint that lands on it, and never hides the picture" {
  tab = open_blank_sheet()
  expect tab.is_disabled("Peel it all")
  tab.click("Tape the margin")
  next_frame()
  clean = tape_at(tab, 20.0, 400.0)
  expect 80 < clean.a < 130 and clean.b > clean.r and not is_taped(tab, 45.0, 400.0)

  tab.click("Raspberry")
  dab(tab, 20.0, 400.0)
  coated = tape_at(tab, 20.0, 400.0)
  expect clean.a < coated.a < 220 and coated.r > coated.b and not is_inked(tab, 20.0, 400.0)
  tab.click("Show what's wet")
  next_frame()
  expect clean.a < tape_at(tab, 20.0, 400.0).a < clean.a + 20
}

test "masking the paint protects it, and peeling it all takes the tape's paint to the rag" {
  tab = open_blank_sheet()
  dab(tab, 100.0, 300.0)
  expect press_and_read(tab, "Mask the paint") == Ledger { wet: one_dab, supplied: one_dab }
  expect is_taped(tab, 100.0, 300.0) and not is_taped(tab, 110.0, 300.0)
  tab.type("Brush size", "2")
  tab.click("Sunflower")
  dab(tab, 100.0, 300.0)
  added = ledger(tab).supplied - one_dab
  expect added > 0
    and ledger(tab) == Ledger { wet: one_dab, on_tape: added, supplied: one_dab + added }
  expect press_and_read(tab, "Peel it all")
    == Ledger { wet: one_dab, on_rag: added, supplied: one_dab + added }
  expect not is_taped(tab, 100.0, 300.0) and is_inked(tab, 100.0, 300.0)
}

// Whether the overlay has the left side of a rectangle that starts at column 100.
fn shows_outline(tab: BrowserTab) -> Bool {
  next_frame()
  overlay_at(tab, 100.0, 420.0).a > 0
}

test "a rectangle is outlined while a pointer, a finger or the keys drag it, and laid on lifting" {
  set_time_limit(120s)
  holder = each("pointer", "finger", "keys")
  tab = open_blank_sheet()
  tab.press("t")
  expect tab.attribute("Tape", "aria-pressed") == "true"
    and tab.attribute("Brush", "aria-pressed") == "false"
  if holder == "pointer" {
    point_at(tab, 97.0, 403.0)
    tab.pointer_down()
    point_at(tab, 132.0, 438.0)
  } else if holder == "finger" {
    touch_at(tab, 97.0, 403.0)
    slide_to(tab, 132.0, 438.0)
  } else {
    tab.press_in(css("#mat"), "space")
    for _ in 0..3 { tab.press("right") }
    for _ in 0..4 { tab.press("down") }
  }

  expect shows_outline(tab) and not is_taped(tab, 110.0, 420.0)
  match holder {
    "pointer" => tab.pointer_up()
    "finger" => tab.finger_up()
    else => tab.press("space")
  }

  expect not shows_outline(tab)
  expect [99.0, 100.0, 129.0, 130.0].map(x => is_taped(tab, x, 420.0)) == [false, true, true, false]
  expect [399.0, 400.0, 439.0, 440.0].map(y => is_taped(tab, 110.0, y))
    == [false, true, true, false]
}

test "a rectangle is dropped if the touch is canceled, or a key changes the tool" {
  tab = open_blank_sheet()
  tab.click("Tape")
  touch_at(tab, 100.0, 400.0)
  slide_to(tab, 300.0, 500.0)
  expect shows_outline(tab)
  if each(true, false) {
    tab.cancel_touch()
  } else {
    tab.press("b")
    tab.finger_up()
  }

  expect not shows_outline(tab) and not is_taped(tab, 110.0, 420.0) and tab.is_disabled("Undo")
}
