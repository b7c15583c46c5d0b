import test_tabs { BrowserTab, TestColor, css }
import ../helpers {
  dab, drag_through, is_inked, ledger, next_frame, open_blank_sheet, overlay_at, point_at,
}
import ../rules/press { Ledger }

with test_tabs

// The position is a share of the picture's width and height.
fn color_on(tab: BrowserTab, id: Str, across: F64, down: F64) -> TestColor {
  box = tab.bounding_box(css("#{id}"))
  tab.color_at(css("#{id}"), across * box.width, down * box.height)
}

// The percentage of the bar under the sheet that each of its parts takes up.
fn bar_shares(tab: BrowserTab) -> List<Int> {
  whole = tab.bounding_box(css(".bar")).width
  ["wet", "dry", "carried", "taped", "wiped"].map(part => {
    (100.0 * tab.bounding_box(css(".bar .{part}")).width / whole).round().to_int_clamped()
  })
}

// Leaves a dot that's half picked up by the Bottle, a quarter of the way down its drum.
fn pick_up_a_dot(tab: BrowserTab) {
  tab.click("Soot")
  dab(tab, 100.0, 300.0)
  tab.click("Straight")
  drag_through(tab, [(55.0, 332.0), (227.0, 332.0)])
}

test "the unwrapped views show a mark on the roller that took it, and on no other" {
  tab = open_blank_sheet()
  expect tab.texts(css(".unwrapped small")) == ["Clean"] and tab.is_disabled("Wipe")
  expect color_on(tab, "drum-bottle", 0.5, 0.25).g > 215
    and color_on(tab, "unwrapped", 0.5, 0.25).g > 215
  pick_up_a_dot(tab)
  for id in ["unwrapped", "drum-bottle"] {
    expect color_on(tab, id, 0.5, 0.25).g < 60
    expect color_on(tab, id, 0.5, 0.75).g > 215 and color_on(tab, id, 0.3, 0.25).g > 215
  }

  // The roller stopped 50 cells past the dot, which is a third of the way round.
  (nip, drum) = (tab.bounding_box(css(".nip")), tab.bounding_box(css("#unwrapped")))
  expect ((nip.x - drum.x) / drum.width).is_near(0.5 + 1.0 / 3.0, 0.02)

  tab.click("Spool")
  next_frame()
  expect tab.texts(css(".unwrapped small")) == ["Clean"]
  expect color_on(tab, "unwrapped", 0.5, 0.25).g > 215
    and color_on(tab, "drum-bottle", 0.5, 0.25).g < 60
}

test "the figures follow the paint from the sheet to the roller and the rag" {
  tab = open_blank_sheet()
  expect ledger(tab) == Ledger {}
  pick_up_a_dot(tab)
  Ledger { wet, dry, on_rollers: carried, on_tape, on_rag, supplied: total } = ledger(tab)

  // A dot of radius 6 is about 104 full coats, and the roller takes half, rounded up in each cell.
  expect 1_000_000 < total < 1_080_000
  expect wet + carried == total and 0 <= carried - wet < 140
  expect dry == 0 and on_tape == 0 and on_rag == 0
  expect tab.texts(css(".unwrapped small")) == ["{carried.with_commas()} units"]

  expect bar_shares(tab) == [50, 0, 50, 0, 0]

  tab.click("Wipe")
  next_frame()
  expect ledger(tab) == Ledger { wet, on_rag: carried, supplied: total }
  expect color_on(tab, "unwrapped", 0.5, 0.25).g > 215 and tab.is_disabled("Wipe")
  tab.click("Dry it now")
  next_frame()
  expect bar_shares(tab) == [0, 50, 0, 0, 50]
}

test "paint on tape has a figure of its own, and its part of the bar" {
  tab = open_blank_sheet()
  tab.click("Tape the margin")
  for x in [20.0, 100.0, 200.0, 300.0] { dab(tab, x, 300.0) }
  expect tab.texts(css(".ledger dt"))
    == ["Wet", "Dry", "On rollers", "On tape", "On the rag", "Units in all"]
  expect bar_shares(tab) == [75, 0, 0, 25, 0]
}

test "a roller keeps its paint when it's lifted, and prints it elsewhere" {
  tab = open_blank_sheet()
  pick_up_a_dot(tab)
  drag_through(tab, [(500.0, 632.0), (800.0, 632.0)])
  expect is_inked(tab, 600.0, 600.0) and not is_inked(tab, 550.0, 600.0)
}

test "a mark shows on top of the roller half a turn after it's picked up" {
  tab = open_blank_sheet()
  tab.click("Soot")
  tab.type("Brush size", "12")
  dab(tab, 100.0, 260.0)
  tab.click("Straight")
  point_at(tab, 50.0, 300.0)
  tab.pointer_down()

  // The Bottle trails the hand by 77 cells, and half a turn is 75.
  point_at(tab, 252.0, 300.0)
  next_frame()
  expect overlay_at(tab, 177.0, 260.0).g < 100
  expect overlay_at(tab, 177.0, 340.0).g > 180
}

test "a drum is unwrapped the way round that it will print" {
  tab = open_blank_sheet()
  dab(tab, 100.0, 268.0)
  dab(tab, 130.0, 332.0)
  tab.click("Straight")
  drag_through(tab, [(60.0, 300.0), (240.0, 300.0)])
  expect color_on(tab, "unwrapped", 0.4, 0.25).g < 100
    and color_on(tab, "unwrapped", 0.6, 0.75).g < 100
}
