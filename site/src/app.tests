import test_tabs { css }
import ./helpers {
  color_at, dab, dab_by_keys, drag_through, fine_dab, is_inked, kept, ledger, next_frame,
  open_blank_sheet, open_with_fine_brush, overlay_at, point_at, run_by_keys, slide_to, touch_at,
}
import ./rules/press { Ledger }
import ./rules/shorthand { Pigments, pigments_at }

with test_tabs

test "the brush paints a line in the chosen color and size" {
  tab = open_blank_sheet()
  tab.click("Raspberry")
  tab.type("Brush size", "20")
  drag_through(tab, [(100.0, 100.0), (300.0, 100.0)])
  ink = color_at(tab, 200.0, 100.0)
  expect ink.r > 200 and ink.g < 50 and 70 < ink.b < 120
  expect is_inked(tab, 200.0, 117.0) and not is_inked(tab, 200.0, 124.0)
}

test "each roller prints copies as far apart as its label says" {
  set_time_limit(120s)
  (name, millimeters) = each(("Thimble", 30), ("Spool", 50), ("Bottle", 75), ("Barrel", 130))
  tab = open_blank_sheet()
  dab(tab, 100.0, 300.0)
  tab.click(name)
  expect tab.has_text(css(".roller[aria-pressed=true]"), "{millimeters} mm round")
  tab.click("Straight")
  drag_through(tab, [(60.0, 300.0), (1100.0, 310.0)])
  for turn in 1..=3 {
    x = 100.0 + F64(turn * millimeters * 2)
    expect [-10.0, -3.0, 3.0, 10.0].map(off => is_inked(tab, x + off, 300.0))
      == [false, true, true, false]
  }
}

test "a heavy hand prints a darker first copy, and runs out sooner" {
  tab = open_blank_sheet()
  dab(tab, 100.0, 200.0)
  dab(tab, 100.0, 500.0)
  tab.click("Spool")
  tab.click("Light")
  drag_through(tab, [(60.0, 200.0), (1190.0, 200.0)])
  tab.click("Thimble")
  tab.click("Heavy")
  drag_through(tab, [(60.0, 500.0), (1190.0, 500.0)])
  expect color_at(tab, 160.0, 500.0).g < color_at(tab, 200.0, 200.0).g
  expect is_inked(tab, 1100.0, 200.0) and not is_inked(tab, 700.0, 500.0)
}

test "a roller that's loaded on a run straight down prints upside down on a run straight up" {
  set_time_limit(120s)
  tab = open_with_fine_brush()
  dab_by_keys(tab, "Soot", 280, 100)
  dab_by_keys(tab, "Raspberry", 300, 130)
  run_by_keys(tab, "Bottle", (300, 50), (300, 270))
  run_by_keys(tab, "Bottle", (600, 700), (600, 500))
  printed = kept(tab)
  expect pigments_at(printed, 620, 643) == Pigments { black: 900 }
  expect pigments_at(printed, 600, 613) == Pigments { rose: 900 }
  expect pigments_at(printed, 580, 643) == Pigments {}
  expect ledger(tab) == Ledger { wet: 113_848, on_rollers: 79_096, supplied: 2 * fine_dab }
}

test "a ring carries a mark round the middle of the sheet" {
  tab = open_blank_sheet()
  dab(tab, 600.0, 209.0)
  tab.click("Ring")

  // This ring is eight turns of the Bottle, so there's a copy at each point of the compass.
  drag_through(tab, [(560.0, 213.0), (800.0, 400.0), (600.0, 600.0), (400.0, 400.0)])
  expect is_inked(tab, 791.0, 400.0) and is_inked(tab, 600.0, 591.0)
  expect not is_inked(tab, 776.0, 473.0)
}

test "choosing a color after rolling goes back to painting" {
  tab = open_blank_sheet()
  tab.click("Spool")
  tab.click("Teal")
  dab(tab, 100.0, 100.0)
  expect is_inked(tab, 100.0, 100.0) and tab.count(css(".roller[aria-pressed=true]")) == 0
}

test "the roller is drawn where it is, and goes when the pointer leaves" {
  tab = open_blank_sheet()
  tab.click("Bottle")
  point_at(tab, 100.0, 300.0)
  tab.pointer_down()
  point_at(tab, 477.0, 300.0)
  next_frame()
  expect overlay_at(tab, 400.0, 350.0).a == 255
  tab.pointer_up()
  tab.hover("Spool")
  next_frame()
  expect overlay_at(tab, 400.0, 350.0).a == 0
}

test "a second finger doesn't disturb a stroke" {
  tab = open_blank_sheet()
  touch_at(tab, 100.0, 100.0)
  touch_at(tab, 100.0, 500.0, finger: 2)
  slide_to(tab, 300.0, 500.0, finger: 2)
  tab.finger_up(finger: 2)
  slide_to(tab, 300.0, 100.0)
  tab.finger_up()
  next_frame()
  expect is_inked(tab, 200.0, 100.0)
  expect not is_inked(tab, 200.0, 500.0) and not is_inked(tab, 100.0, 300.0)
}

test "the page survives a muddle of clicks, keys and reloads" {
  set_time_limit(120s)
  tab = open_blank_sheet()
  dab(tab, 600.0, 400.0)
  tab.run_random_steps(30)
}

test "a ring's guide lines mark the two edges of the roller's track" {
  tab = open_blank_sheet()
  tab.click("Ring")
  point_at(tab, 600.0, 213.0)
  next_frame()

  // The Bottle is 130 cells wide, on a radius of 191. The lines are dashed, so this tries a few
  // points.
  has_line = [126.0, 191.0, 256.0, 275.0].map(radius => {
    [-4.0, 0.0, 4.0].any(off => overlay_at(tab, 600.0 + off, 400.0 + radius).a > 0)
  })

  expect has_line == [true, false, true, false]
}
