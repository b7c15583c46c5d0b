// What becomes of the person's work when another tab comes to the front, and they never go back.
// Here each step is followed by a frame, so test/hiding.py tries it without them.
import test_tabs { BrowserTab, css, wait }
import ./helpers {
  dab, is_inked, kept, ledger, one_dab, open_blank_sheet, open_page, open_wet_sheet, point_at,
  press_times, slide_to, touch_at,
}
import ./rules/color { Pigment }
import ./rules/sheet { Place }

with test_tabs

// Closes a tab two seconds after it was hidden, and opens the page again.
fn reopen(hidden: BrowserTab) -> BrowserTab {
  wait(2s)
  hidden.close()
  tab = open_page()
  wait(500ms)
  tab
}

test "a stroke is kept if the tab is hidden with the brush down, or just lifted" {
  set_time_limit(120s)
  is_lifted = each(false, true)
  first = open_blank_sheet()
  first.click("Soot")
  dab(first, 50.0, 50.0)
  point_at(first, 100.0, 300.0)
  first.pointer_down()
  point_at(first, 1000.0, 300.0)
  if is_lifted { first.pointer_up() }
  first.hide()

  tab = reopen(first)
  expect is_inked(tab, 50.0, 50.0) and is_inked(tab, 1000.0, 300.0) and ledger(tab).wet == 0
  black = kept(tab).separations[Int(Pigment.black)].sheet
  for x in 100..=1000 { expect black.cell(Place { x, y: 300 }).dry == 10_000 }
}

type Holder = mouse | finger | keys

// Puts the tool down at (100, 400), and leaves it down at (200, 420).
fn begin_a_drag(tab: BrowserTab, holder: Holder) {
  match holder {
    :mouse => {
      point_at(tab, 100.0, 400.0)
      tab.pointer_down()
      point_at(tab, 200.0, 420.0)
    }
    :finger => {
      touch_at(tab, 100.0, 400.0)
      slide_to(tab, 200.0, 420.0)
    }
    :keys => {
      tab.press_in(css("#mat"), "space")
      press_times(tab, "right", 10)
      press_times(tab, "down", 2)
    }
  }
}

test "hiding the tab keeps the work at once, whichever tool is down and whatever holds it" {
  set_time_limit(120s)
  (tool, holder) = (each("Brush", "Thimble", "Tape"), Holder.all[each(0..Holder.all.size)])
  first = open_wet_sheet()
  dab(first, 120.0, 400.0)
  first.click(tool)
  begin_a_drag(first, holder)
  on_paper = ledger(first).wet
  first.hide()
  wait(100ms)
  first.close()

  saved = kept(open_page())
  expect saved.ledger().dry == on_paper and saved.mask.is_empty()
  expect (on_paper == one_dab) == (tool == "Tape")
}
