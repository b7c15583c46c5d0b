#!/usr/bin/env -S python3 -B
"""Covers the whole sheet in Soot, and looks at every cell of it and of its saved picture."""
from helpers.chromium import Chromium, expect

PALE_LEVELS = "pixelsOf(sheet).filter((level, at) => at % 4 < 3 && level > 100).length"

with Chromium() as chromium:
    tab = chromium.open_wet_sheet()
    tab.click("Soot")
    tab.settle()
    tab.set_size(24)
    tab.drag(*[(-35 if corner % 4 in (0, 3) else 1235, corner // 2 * 40) for corner in range(42)])
    tab.settle()
    expect(tab.figures().wet, 9_600_000_000, "every cell has a full coat")
    for state in ["wet", "dry"]:
        expect(tab.run(PALE_LEVELS), 0, f"no red, green or blue is over 100 when it's {state}")
        expect(tab.save_picture(), tab.pictures()["sheet"], "the saved picture is the same")
        tab.click("Dry it now")
        tab.settle()
