// A full coat covers every cell, even those that lie lowest in the paper's grain.
import test_tabs { TestColor }
import ./helpers { color_at, dab, open_wet_sheet, press_and_read }

with test_tabs

test "a dry coat of Cobalt covers a pit in the grain, and more coats never lighten it" {
  tab = open_wet_sheet()
  tab.click("Cobalt")

  // The first coat has to be at least this dark.
  var last = TestColor { r: 99, g: 130, b: 200 }
  for _ in 0..3 {
    dab(tab, 192.0, 86.0)
    _ = press_and_read(tab, "Dry it now")
    pit = color_at(tab, 192.0, 86.0)
    expect pit.r <= last.r and pit.g <= last.g and 150 < pit.b <= last.b
    if last.r == 99 {
      expect color_at(tab, 194.0, 86.0) == TestColor { r: 21, g: 106, b: 184, a: 255 }
    }

    last = pit
  }
}
