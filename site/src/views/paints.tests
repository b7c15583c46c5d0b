import test_tabs { css }
import ../helpers {
  color_at, dab, drag_through, is_inked, kept, ledger, open_blank_sheet, open_wet_sheet, walk_to,
}
import ../rules/shorthand { Pigments, pigments_at }

with test_tabs

test "a goose has a body in the chosen color, an orange beak and a bare wing" {
  tab = open_blank_sheet()
  tab.click("Goose")
  tab.click("Cobalt")
  tab.type("Stamp size", "100")
  dab(tab, 300.0, 300.0)
  (body, beak) = (color_at(tab, 348.0, 320.0), color_at(tab, 380.0, 225.0))
  expect body.r < 40 and body.b > 150
  expect beak.r > 230 and 100 < beak.g < 170
  expect not is_inked(tab, 287.0, 346.0) and not is_inked(tab, 240.0, 240.0)
}

test "a stamp's trimmings depend on its color" {
  set_time_limit(120s)
  tab = open_wet_sheet()
  for (shape, color, x) in [
    ("Flower", "Raspberry", 300), ("Flower", "Leaf", 600), ("Goose", "Marigold", 900),
  ] {
    tab.click(shape)
    tab.type("Stamp size", "100")
    tab.click(color)
    walk_to(tab, x, 300)
    tab.press("space")
  }

  // These are Leaf, Midnight and Teal.
  printed = kept(tab)
  expect pigments_at(printed, 340, 352) == Pigments { blue: 3200, yellow: 6800 }
  expect pigments_at(printed, 640, 352) == Pigments { blue: 6200, rose: 1000, black: 2800 }
  expect pigments_at(printed, 980, 225) == Pigments { blue: 6800, yellow: 3200 }
}

test "every stamp prints once, where it's pressed, even if the pointer then slides" {
  tab = open_blank_sheet()
  for index, name in ["Goose", "Fish", "Boat", "Flower", "Sprig", "Star"] {
    before = ledger(tab).wet
    tab.click(name)
    x = 100.0 + 150.0 * F64(index)
    drag_through(tab, [(x, 100.0), (x, 500.0)])
    expect 15_000_000 < ledger(tab).wet - before < 50_000_000
    expect not is_inked(tab, x, 500.0) and not is_inked(tab, x, 520.0)
  }
}

test "the slider says which roller a stamp fits" {
  tab = open_blank_sheet()
  tab.click("Star")
  for (millimeters, name) in [(25, "Thimble"), (26, "Spool"), (65, "Bottle"), (100, "Barrel")] {
    tab.type("Stamp size", "{millimeters}")
    expect tab.texts(css(".slider output")) == ["{millimeters} mm, fits the {name}"]
  }
}

test "choosing a color after rolling goes back to the last stamp" {
  tab = open_blank_sheet()
  tab.click("Fish")
  tab.click("Spool")
  expect tab.attribute("Fish", "aria-pressed") == "false"
  tab.click("Teal")
  expect tab.attribute("Fish", "aria-pressed") == "true"
}
