// A full coat covers every cell, even those that lie lowest in the paper's grain.
import test_tabs { BrowserTab, TestColor }
import ./helpers { color_at, dab, open_wet_sheet, press_and_read }

with test_tabs

// Gives the color of the pit once the coat has dried.
fn coat_the_pit(tab: BrowserTab) -> TestColor {
  dab(tab, 192.0, 86.0)
  _ = press_and_read(tab, "Dry it now")
  color_at(tab, 192.0, 86.0)
}

test "a dry coat of Cobalt covers a pit in the grain, and more coats never lighten it" {
  tab = open_wet_sheet()
  tab.click("Cobalt")
  var last = coat_the_pit(tab)
  expect last.r <= 99 and last.g <= 130 and 150 < last.b <= 200

  // This is a ridge beside the pit.
  expect color_at(tab, 194.0, 86.0) == TestColor { r: 21, g: 106, b: 184, a: 255 }

  for _ in 0..2 {
    pit = coat_the_pit(tab)
    expect pit.r <= last.r and pit.g <= last.g and 150 < pit.b <= last.b
    last = pit
  }
}
