// Follows the steps of README.md's first print, so keep the two alike.
import test_tabs { css, wait }
import ./helpers { color_at, dab, drag_through, is_inked, kept, ledger, open_page }
import ./rules/shorthand { pigments_at }

with test_tabs

test "the first print in README.md is a row of eight geese, each paler than the last" {
  set_time_limit(120s)

  // These leave its tail just clear of the edge, or 25 mm in.
  x = each(60.0, 100.0)
  tab = open_page()
  wait(10s)
  for button in ["New sheet", "Always", "Goose"] { tab.click(button) }
  dab(tab, x, 400.0)
  (body, beak) = (color_at(tab, x + 25.0, 410.0), color_at(tab, x + 41.0, 361.0))
  expect body.r < 60 and body.b > body.g and beak.r > 230 and 100 < beak.g < 170
  stamped = ledger(tab)

  for button in ["Bottle", "Straight"] { tab.click(button) }
  drag_through(tab, [(-20.0, 404.0), (1230.0, 390.0)])

  // The roller lifts half of the goose, and gives back 18% of what it has at each turn.
  printed = kept(tab)
  bodies = List.filled_by(8, goose => x + 25.0 + 150.0 * F64(goose))
  expect bodies.map(across => pigments_at(printed, across.to_int_clamped(), 410).blue)
    == [3100, 558, 458, 376, 308, 252, 207, 170]
  for across in bodies {
    expect is_inked(tab, across, 410.0) and not is_inked(tab, across - 80.0, 410.0)
  }

  rolled = ledger(tab)
  expect rolled.supplied == stamped.supplied and rolled.wet + rolled.on_rollers == stamped.wet
  expect tab.texts(css(".unwrapped small")) == ["{rolled.on_rollers.with_commas()} units"]
}
