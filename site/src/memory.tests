// The page stays under 500 MB, however large the steps that Undo keeps.
import test_tabs { BrowserTab, wait }
import ./helpers {
  dab, drag_through, drag_with, kept, ledger, open_blank_sheet, open_wet_sheet, play_to_end,
  press_and_read,
}
import ./rules/press { Ledger }
import ./rules/sheet { Place }

with test_tabs

// To and fro across the whole sheet, at this many levels.
fn zigzag(passes: Int) -> List<(F64, F64)> {
  List.filled_by(2 * passes, corner => {
    (
      if corner % 4 is (0 | 3) { -35.0 } else { 1235.0 },
      (F64(corner / 2) + 0.5) * 800.0 / F64(passes),
    )
  })
}

// These two colors have every pigment between them.
fn cover_sheet(tab: BrowserTab) {
  tab.type("Brush size", "24")
  for color in ["Midnight", "Sunflower"] {
    tab.click(color)
    drag_through(tab, zigzag(18))
  }
}

test "20 runs over a sheet that's covered in every pigment fit in 500 MB, and three can be undone" {
  set_time_limit(10m)
  tab = open_blank_sheet()
  tab.click("Always")
  cover_sheet(tab)
  expect ledger(tab).wet >= 1200 * 800 * 19_990
  tab.click("Barrel")
  var after: List<Ledger> = [ledger(tab)]
  for _ in 0..20 {
    drag_through(tab, zigzag(4))
    after.push(ledger(tab))
  }

  expect tab.memory() < 500_000_000
  for run in [19, 18, 17] { expect press_and_read(tab, "Undo") == after[run] }
  for run in [18, 19, 20] { expect press_and_read(tab, "Redo") == after[run] }
}

// These two strokes reach every tile, and between them have every pigment.
fn hatch(tab: BrowserTab) {
  tab.click("Brush")
  for color in ["Midnight", "Marigold"] {
    tab.click(color)
    drag_through(tab, List.filled_by(21, row => (1200.0 * F64(row % 2), 40.0 * F64(row))))
  }
}

type Work = painting_on_an_example | undoing_while_it_dries | swapping_sheets

test "the page stays under 500 MB, whatever it is that makes the steps large" {
  set_time_limit(10m)
  tab = open_blank_sheet()
  tab.click("Always")
  hatch(tab)
  mine = ledger(tab)
  work = Work.all[each(0..Work.all.size)]
  match work {
    :painting_on_an_example => {
      play_to_end(tab, "A wreath")
      for _ in 0..5 {
        hatch(tab)
        tab.click("Dry it now")
      }
    }
    :undoing_while_it_dries => {
      for count in 0..12 { dab(tab, 20.0 + 40.0 * F64(count), 40.0) }
      tab.click("10 s")
      for _ in 0..12 {
        if tab.is_enabled("Undo") { tab.click("Undo") }
        wait(11s)
      }
    }
    :swapping_sheets => for _ in 0..5 {
      play_to_end(tab, "A wreath")
      hatch(tab)
      tab.click("Keep this one")
    }
  }

  expect tab.memory() < 500_000_000

  // A sheet that's waiting isn't forgotten with the step that set it aside.
  if work == :painting_on_an_example { expect press_and_read(tab, "Back to my sheet") == mine }
}

// Each tile then has all four pigments on its paper and on its tape, which is as large as it gets.
fn cover_over_tape(tab: BrowserTab) {
  tab.click("Brush")
  tab.type("Brush size", "6")
  hatch(tab)
  tab.click("Mask the paint")
  cover_sheet(tab)
}

test "the page stays under 500 MB with tape in every tile, and another such sheet waiting" {
  set_time_limit(10m)
  tab = open_blank_sheet()
  tab.click("Always")
  cover_over_tape(tab)
  play_to_end(tab, "A wreath")
  cover_over_tape(tab)

  // The small steps let the history hold as many steps, and as many bytes, as it ever can.
  for count in 0..15 {
    tab.click(if count % 2 == 0 { "Soot" } else { "Cobalt" })
    dab(tab, 40.0 + 60.0 * F64(count), 400.0)
  }

  tab.click("Barrel")
  tab.click("Freehand")
  for path in [zigzag(4), zigzag(4), zigzag(4), zigzag(1)[..1] + [(1000.0, 400.0)], zigzag(4)] {
    drag_through(tab, path)
  }

  for button in ["Peel it all", "Keep this one", "Undo", "Undo", "Undo", "Redo"] {
    _ = press_and_read(tab, button)
  }

  expect tab.memory() < 500_000_000
}

test "the page stays under 500 MB when a full history meets a fold that changes every tile" {
  set_time_limit(10m)
  tab = open_blank_sheet()
  tab.click("Always")
  cover_over_tape(tab)
  play_to_end(tab, "A wreath")
  cover_over_tape(tab)
  for count in 0..15 {
    tab.click(if count % 2 == 0 { "Soot" } else { "Cobalt" })
    dab(tab, 40.0 + 60.0 * F64(count), 400.0)
  }

  tab.click("Barrel")
  tab.click("Freehand")
  for path in [zigzag(1)[..1] + [(1000.0, 400.0)], zigzag(4), zigzag(4)] { drag_through(tab, path) }

  // Each fold gives the tape more, so each is a step.
  var after: List<Ledger> = [ledger(tab)]
  for count in 0..4 {
    after.push(
      press_and_read(tab, if count % 2 == 0 { "Fold top to bottom" } else { "Fold left to right" })
    )
    expect after[count + 1].on_tape > after[count].on_tape
  }

  tab.click("Keep this one")
  for fold in [4, 3, 2] { expect press_and_read(tab, "Undo") == after[fold] }
  expect tab.memory() < 500_000_000
}

test "20 runs on every path keep to a window in the tape, and fit in 500 MB" {
  set_time_limit(10m)
  tab = open_wet_sheet()
  drag_with(tab, "Tape", (-20.0, -20.0), (1220.0, 820.0))
  drag_with(tab, "Peel", (400.0, 200.0), (800.0, 600.0))
  cover_sheet(tab)
  expect ledger(tab).on_tape >= (1200 * 800 - 400 * 400) * 19_990
  lap: List<(F64, F64)> = [(600.0, 190.0), (810.0, 400.0), (600.0, 610.0), (390.0, 400.0)]
  runs: List<(Str, List<(F64, F64)>)> = [
    ("Straight", [(-30.0, 230.0), (1235.0, 569.0)]),
    ("Straight", [(170.0, -30.0), (1035.0, 835.0)]),
    ("Freehand", zigzag(4)),
    ("Ring", lap + lap),
  ]
  tab.click("Barrel")
  for run in 0..20 {
    (guide, path) = runs[run % 4]
    before = ledger(tab).on_tape
    tab.click(guide)
    drag_through(tab, path)
    expect ledger(tab).on_tape > before
  }

  expect tab.memory() < 500_000_000
  expect press_and_read(tab, "Peel it all").on_tape == 0
  printed = kept(tab)
  in_window = List.filled_by(400 * 400, at => printed.units_at(Place {
    x: 400 + at % 400,
    y: 200 + at / 400,
  }))

  expect in_window.sum() == printed.ledger().dry == ledger(tab).wet and ledger(tab).wet > 0
}
