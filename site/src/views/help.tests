import test_tabs { css }
import ../helpers { next_frame, open_blank_sheet }

with test_tabs

test "the help lists the keys, and closes" {
  tab = open_blank_sheet()
  tab.click("How it works")
  expect tab.is_visible("Wipe the roller")
  expect tab.has_text(css(".help"), "A roller lifts about half of the wet paint")
  expect tab.has_text(css(".help"), "Masking tape keeps paint off the paper")
  expect tab.has_text(css(".help"), "a mark gets a mirror image")
  tab.press("escape")
  expect not tab.is_visible("Wipe the roller")
}

test "on a phone, the help has its words, and opens at the first of them" {
  tab = open_blank_sheet()
  tab.resize(360, 640)
  tab.click("How it works")
  next_frame()
  title = tab.bounding_box(css("#help-title"))
  expect tab.bounding_box(css(".help p:first-of-type")).y >= title.y + title.height
}
