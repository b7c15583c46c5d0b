// What becomes of the person's work when another tab comes to the front, and they never go back.
import test_tabs { BrowserTab, wait }
import ./helpers { dab, is_inked, kept, ledger, open_blank_sheet, open_page, point_at }
import ./rules/color { Pigment }
import ./rules/sheet { Place }

with test_tabs

// Closes a tab two seconds after it was hidden, and opens the page again.
fn reopen(hidden: BrowserTab) -> BrowserTab {
  wait(2s)
  hidden.close()
  tab = open_page()
  wait(500ms)
  tab
}

test "a stroke is kept if the tab is hidden before the next frame, with the brush down or just lifted" {
  set_time_limit(120s)
  is_lifted = each(false, true)
  first = open_blank_sheet()
  first.click("Soot")
  dab(first, 50.0, 50.0)
  point_at(first, 100.0, 300.0)
  first.pointer_down()
  point_at(first, 1000.0, 300.0)
  if is_lifted { first.pointer_up() }
  first.hide()

  tab = reopen(first)
  expect is_inked(tab, 50.0, 50.0) and is_inked(tab, 1000.0, 300.0) and ledger(tab)[0] == 0
  black = kept(tab).separations[Int(Pigment.black)].sheet
  for x in 100..=1000 { expect black.cell(Place { x, y: 300 }).dry == 10_000 }
}
