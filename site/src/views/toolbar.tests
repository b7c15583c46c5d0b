import test_tabs { BrowserTab, wait }
import ../helpers { color_at, cover_sheet, dab, drag_through, is_inked, ledger, next_frame, open_blank_sheet, play_to_end, press_and_read, save_picture, zigzag }
import ../rules/press { Ledger }

with test_tabs

test "undo and redo take a run off the sheet and put it back" {
  tab = open_blank_sheet()
  dab(tab, 100.0, 300.0)
  painted = ledger(tab)
  tab.click("Straight")
  drag_through(tab, [(50.0, 300.0), (500.0, 300.0)])
  expect tab.is_disabled("Redo")
  tab.click("Undo")
  next_frame()
  expect is_inked(tab, 100.0, 300.0) and not is_inked(tab, 250.0, 300.0)
  expect ledger(tab) == painted and tab.is_visible("Clean")
  tab.click("Redo")
  next_frame()
  expect is_inked(tab, 250.0, 300.0) and not tab.is_visible("Clean")
}

test "20 runs over a sheet that's covered in every pigment fit in 500 MB, and three can be undone" {
  set_time_limit(10m)
  tab = open_blank_sheet()
  tab.click("Always")
  cover_sheet(tab)
  expect ledger(tab).wet >= 1200 * 800 * 19_990
  tab.click("Barrel")
  var after: List<Ledger> = [ledger(tab)]
  for _ in 0..20 {
    drag_through(tab, zigzag(4))
    after.push(ledger(tab))
  }

  expect tab.memory() < 500_000_000
  for run in [19, 18, 17] { expect press_and_read(tab, "Undo") == after[run] }
  for run in [18, 19, 20] { expect press_and_read(tab, "Redo") == after[run] }
}

// These two strokes reach every tile, and between them have every pigment.
fn hatch(tab: BrowserTab) {
  tab.click("Brush")
  for color in ["Midnight", "Marigold"] {
    tab.click(color)
    drag_through(tab, List.filled_by(21, row => (1200.0 * F64(row % 2), 40.0 * F64(row))))
  }
}

type Work = painting_on_an_example | undoing_while_it_dries | swapping_sheets

test "the page stays under 500 MB, whatever it is that makes the steps large" {
  set_time_limit(10m)
  tab = open_blank_sheet()
  tab.click("Always")
  hatch(tab)
  mine = ledger(tab)
  work = Work.all[each(0..Work.all.size)]
  match work {
    :painting_on_an_example => {
      play_to_end(tab, "A wreath")
      for _ in 0..5 {
        hatch(tab)
        tab.click("Dry it now")
      }
    }
    :undoing_while_it_dries => {
      for count in 0..12 { dab(tab, 20.0 + 40.0 * F64(count), 40.0) }
      tab.click("10 s")
      for _ in 0..12 {
        if tab.is_enabled("Undo") { tab.click("Undo") }
        wait(11s)
      }
    }
    :swapping_sheets => for _ in 0..5 {
      play_to_end(tab, "A wreath")
      hatch(tab)
      tab.click("Keep this one")
    }
  }

  expect tab.memory() < 500_000_000

  // A sheet that's waiting isn't forgotten with the step that set it aside.
  if work == :painting_on_an_example { expect press_and_read(tab, "Back to my sheet") == mine }
}

// Each tile then has all four pigments on its paper and on its tape, which is as large as it gets.
fn cover_over_tape(tab: BrowserTab) {
  tab.click("Brush")
  tab.type("Brush size", "6")
  hatch(tab)
  tab.click("Mask the paint")
  cover_sheet(tab)
}

test "the page stays under 500 MB with tape in every tile, and another such sheet waiting" {
  set_time_limit(10m)
  tab = open_blank_sheet()
  tab.click("Always")
  cover_over_tape(tab)
  play_to_end(tab, "A wreath")
  cover_over_tape(tab)

  // The small steps let the history hold as many steps, and as many bytes, as it ever can.
  for count in 0..15 {
    tab.click(if count % 2 == 0 { "Soot" } else { "Cobalt" })
    dab(tab, 40.0 + 60.0 * F64(count), 400.0)
  }

  tab.click("Barrel")
  tab.click("Freehand")
  for path in [zigzag(4), zigzag(4), zigzag(4), zigzag(1)[..1] + [(1000.0, 400.0)], zigzag(4)] {
    drag_through(tab, path)
  }

  for button in ["Peel it all", "Keep this one", "Undo", "Undo", "Undo", "Redo"] {
    _ = press_and_read(tab, button)
  }

  expect tab.memory() < 500_000_000
}

test "the page stays under 500 MB when a full history meets a fold that changes every tile" {
  set_time_limit(10m)
  tab = open_blank_sheet()
  tab.click("Always")
  cover_over_tape(tab)
  play_to_end(tab, "A wreath")
  cover_over_tape(tab)
  for count in 0..15 {
    tab.click(if count % 2 == 0 { "Soot" } else { "Cobalt" })
    dab(tab, 40.0 + 60.0 * F64(count), 400.0)
  }

  tab.click("Barrel")
  tab.click("Freehand")
  for path in [zigzag(1)[..1] + [(1000.0, 400.0)], zigzag(4), zigzag(4)] { drag_through(tab, path) }

  // Each fold gives the tape more, so each is a step.
  var after: List<Ledger> = [ledger(tab)]
  for count in 0..4 {
    after.push(
      press_and_read(tab, if count % 2 == 0 { "Fold top to bottom" } else { "Fold left to right" })
    )
    expect after[count + 1].on_tape > after[count].on_tape
  }

  tab.click("Keep this one")
  for fold in [4, 3, 2] { expect press_and_read(tab, "Undo") == after[fold] }
  expect tab.memory() < 500_000_000
}

test "20 light steps can all be undone" {
  set_time_limit(120s)
  tab = open_blank_sheet()
  tab.click("Always")
  tab.click("Goose")
  dab(tab, 100.0, 400.0)
  tab.click("Straight")
  for _ in 0..19 { drag_through(tab, [(30.0, 400.0), (1200.0, 400.0)]) }
  for _ in 0..19 { tab.click("Undo") }
  expect press_and_read(tab, "Undo") == Ledger {}
}

test "a new sheet is blank, and can be undone from the keyboard" {
  tab = open_blank_sheet()
  expect tab.is_disabled("New sheet") and tab.is_disabled("Save picture")
  dab(tab, 100.0, 300.0)
  tab.click("New sheet")
  next_frame()
  expect not is_inked(tab, 100.0, 300.0) and ledger(tab) == Ledger {}
  tab.press("ctrl+z")
  next_frame()
  expect is_inked(tab, 100.0, 300.0)
  tab.press("ctrl+shift+z")
  next_frame()
  expect not is_inked(tab, 100.0, 300.0)
}

test "the saved picture is the whole sheet, in its true colors" {
  tab = open_blank_sheet()
  dab(tab, 100.0, 300.0)
  tab.click("Dry it now")
  tab.click("Show what's wet")
  file = save_picture(tab)
  expect file.name == "wet-paint-roller.png"

  // A PNG has its name at the start, and then its width and height.
  expect file.body[1..4] == "PNG".bytes
  expect file.body.be32(16) == 1200 and file.body.be32(20) == 800
  expect color_at(tab, 100.0, 300.0).r < 100 and not tab.is_checked("Show what's wet")
}
