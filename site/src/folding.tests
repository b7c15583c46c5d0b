// Whole sessions with folds.
import test_tabs { wait }
import ./helpers {
  color_at, come_back, dab_by_keys, drag_through, fine_dab, is_inked, kept, ledger, next_frame,
  open_with_fine_brush, press_and_read, tape_at,
}
import ./rules/color { Pigment }
import ./rules/press { Ledger, Press }
import ./rules/sheet { Place }

with test_tabs

// The units of a pigment in some cells of one row.
fn units_in(on: Press, columns: [Int], row: Int = 300, pigment: Pigment = :rose) -> List<Int> {
  paper = on.separations[Int(pigment)].sheet
  columns.map(x => paper.cell(Place { x, y: row }).units())
}

test "a fold mirrors a mark at half its thickness, is one step however often it's made, and is kept" {
  set_time_limit(120s)
  tab = open_with_fine_brush()
  dab_by_keys(tab, "Raspberry", 100, 300)
  for _ in 0..2 {
    expect press_and_read(tab, "Fold left to right") == Ledger { wet: fine_dab, supplied: fine_dab }
    expect units_in(kept(tab), [100, 1099, 102, 1097]) == [5000, 5000, 625, 625]
  }

  tab.click("Undo")
  expect units_in(kept(tab), [100, 1099]) == [10_000, 0] and not is_inked(tab, 1099.0, 300.0)
  tab.click("Redo")
  come_back(tab)
  expect is_inked(tab, 100.0, 300.0) and is_inked(tab, 1099.0, 300.0)
  expect ledger(tab) == Ledger { dry: fine_dab, supplied: fine_dab }
}

test "a fold from top to bottom mirrors a mark down the sheet, and not across it" {
  set_time_limit(120s)
  tab = open_with_fine_brush()
  dab_by_keys(tab, "Raspberry", 100, 300)
  tab.click("Fold top to bottom")
  for row in [300, 499] {
    expect units_in(kept(tab), [100, 1099], row: row) == [5000, 0]
  }
}

test "both folds make four marks, which come back dry and with nothing to undo" {
  set_time_limit(120s)
  tab = open_with_fine_brush()
  dab_by_keys(tab, "Raspberry", 100, 300)
  tab.click("Fold left to right")
  tab.click("Fold top to bottom")
  come_back(tab)
  expect units_in(kept(tab), [100, 1099, 102, 1097]) == [2500, 2500, 313, 313]
  expect units_in(kept(tab), [100, 1099, 102, 1097], row: 499) == [2500, 2500, 312, 312]
  expect ledger(tab) == Ledger { dry: fine_dab, supplied: fine_dab }
  expect tab.is_disabled("Undo") and tab.is_disabled("Redo")
}

test "marks that meet mix their colors" {
  set_time_limit(120s)
  tab = open_with_fine_brush()
  dab_by_keys(tab, "Raspberry", 100, 300)
  dab_by_keys(tab, "Soot", 1099, 300)
  tab.click("Fold left to right")
  for pigment in [Pigment.rose, :black] {
    expect units_in(kept(tab), [100, 1099], pigment: pigment) == [5000, 5000]
  }
}

test "a mark on the crease meets itself" {
  set_time_limit(120s)
  tab = open_with_fine_brush()
  dab_by_keys(tab, "Raspberry", 600, 300)
  tab.click("Fold left to right")
  expect units_in(kept(tab), List.filled_by(8, at => 596 + at))
    == [0, 625, 5625, 10_000, 10_000, 5625, 625, 0]
}

test "dry paint can't be folded, and stays put when wet paint is folded onto it" {
  set_time_limit(120s)
  tab = open_with_fine_brush()
  dab_by_keys(tab, "Raspberry", 100, 300)
  _ = press_and_read(tab, "Dry it now")
  expect tab.is_disabled("Fold left to right") and tab.is_disabled("Fold top to bottom")
  dab_by_keys(tab, "Soot", 1099, 300)
  expect press_and_read(tab, "Fold left to right")
    == Ledger { wet: fine_dab, dry: fine_dab, supplied: 2 * fine_dab }
  expect units_in(kept(tab), [100, 1099]) == [10_000, 0]
  expect units_in(kept(tab), [100, 1099], pigment: :black) == [5000, 5000]
}

test "a mark keeps its drying time, and its mirror image starts afresh" {
  set_time_limit(120s)
  tab = open_with_fine_brush()
  tab.click("10 s")
  dab_by_keys(tab, "Raspberry", 100, 300)
  wait(6s)
  tab.click("Fold left to right")
  wait(5s)
  expect ledger(tab) == Ledger { wet: 48_236, dry: 48_236, supplied: fine_dab }
  tab.click("Show what's wet")
  next_frame()
  expect color_at(tab, 1099.0, 300.0).g < 60 and color_at(tab, 100.0, 300.0).g > 190
  wait(6s)
  expect ledger(tab) == Ledger { dry: fine_dab, supplied: fine_dab }
}

test "a roller picks up a mirror image" {
  set_time_limit(120s)
  tab = open_with_fine_brush()
  dab_by_keys(tab, "Raspberry", 100, 300)
  tab.click("Fold left to right")
  tab.click("Straight")
  drag_through(tab, [(1150.0, 300.0), (500.0, 300.0)])
  expect units_in(kept(tab), [1099, 949, 799, 649]) == [2500, 450, 369, 303]
  expect ledger(tab) == Ledger { wet: 83_194, on_rollers: 13_278, supplied: fine_dab }
}

test "a mirror image lands on tape, and a mark under tape has none" {
  set_time_limit(120s)
  tab = open_with_fine_brush()
  dab_by_keys(tab, "Raspberry", 100, 300)
  tab.click("Mask the paint")
  clean = tape_at(tab, 100.0, 300.0)
  dab_by_keys(tab, "Soot", 1099, 300)
  expect press_and_read(tab, "Fold left to right")
    == Ledger { wet: fine_dab + 48_236, on_tape: 48_236, supplied: 2 * fine_dab }
  expect tape_at(tab, 100.0, 300.0).a > clean.a
  expect units_in(kept(tab), [100, 1099]) == [10_000, 0]
  expect units_in(kept(tab), [100, 1099], pigment: :black) == [0, 5000]
}
